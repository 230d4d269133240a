// The moment of the shift that's on show. It stays put when the draft changes, so that the same
// moment can be seen under each.
import ../rules/queue { queue_at }
import ./figures

// The page opens in the thick of the morning, where there's something to see.
pub const opening_time = 5250

// `rate` is how many seconds of the shift pass in each real one.
pub table Speed | rate: Int {
  slow          | 10
  medium        | 60
  fast          | 300
}

pub var time = opening_time
pub var is_playing = false
pub var speed = Speed.slow
var picked: Size? = none

// How often a call has been picked, so that picking the same one again can be noticed.
pub var picks = 0

pub live queue = queue_at(figures.played, @time)

// The call that's explained is the one that was picked, for as long as it's waiting.
pub live explained = @queue.first_where(call => @picked == call) else @queue.first()

task advance {
  run while @is_playing

  var last_frame = await Window.next_frame()
  var due = 0.0
  while @time < figures.played.last_second() {
    frame = await Window.next_frame()

    // A hidden tab gets no frames, and shouldn't leap ahead when it's shown again.
    due += min(frame - last_frame, 250.0) / 1000.0 * F64(@speed.rate)
    last_frame = frame
    seconds = due.floor().to_int_clamped(0, figures.shift.length)
    due -= F64(seconds)
    @time = min(@time + seconds, figures.played.last_second())
  }

  @is_playing = false
}

pub fn play_or_pause() {
  if @time == figures.played.last_second() { @time = 0 }
  @is_playing = not @is_playing
}

pub fn pause() { @is_playing = false }

pub fn set_speed(wanted: Speed) { @speed = wanted }

pub fn seek(wanted: Int) {
  @is_playing = false
  @time = wanted.clamp(0, figures.played.last_second())
}

pub fn inspect(call: Size, moment: Int) {
  seek(moment)
  @picked = call
  @picks += 1
}
