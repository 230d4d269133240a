// Which of the results is on show.
import ../rules/reasons
import ./plan
import ./playback

pub table Screen | label: Str {
  replay         | "Replay"
  pool           | "Who may answer"
  waits          | "Who waits"
  load           | "Who's overworked"
  compare        | "Compare drafts"
  team           | "Team"
}

pub var shown = Screen.replay

pub fn show(wanted: Screen) {
  playback.pause()
  @shown = wanted
}

// Opens the replay where this call was first held up, or else where it arrived.
pub fn watch(call: Size) {
  playback.inspect(
    call,
    reasons.first_holdup(plan.played, call)?.time else plan.shift.calls[call].arrives,
  )
  @shown = :replay
  Window.focus("play")
}
