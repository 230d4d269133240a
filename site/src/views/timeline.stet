// A chart of the queue through the shift, which is also the slider that moves the clock.
import ../rules/queue { queue_at }
import ../state/figures
import ../state/playback
import ./words

// A very short queue shouldn't fill the chart.
const least_scale = 5

pub view Timeline() {
  live length = figures.shift.length
  live queues = List.filled_by(@length / 60, minute => queue_at(figures.played, minute * 60).size)
  live scale = max(least_scale, @queues.max() else 0)
  live hang_ups = figures.played.tickets.filter_map(it => it.hung_up_at(@length - 1))

  <div class="timeline">
    <div class="chart">
      <div class="legend">
        <span><i class="queued"></i>"Queue each minute, 0 to {@scale}"</span>
        <span><i class="gone"></i>"A caller hangs up"</span>
      </div>
      <svg viewBox="0 0 {@queues.size} {@scale}" preserveAspectRatio="none" aria-hidden="true">
        for minute, size in @queues key minute {
          <rect x="{minute}" y="{@scale - size}" width="0.8" height="{size}"/>
        }
      </svg>
      for place, time in @hang_ups key place {
        <span class="hang-up" style.left="{words.percent(time, @length).round_to(2)}%"></span>
      }
      <input
        type="range"
        aria-label="Time in the shift"
        aria-valuetext={words.exact_clock(playback.time)}
        min="0"
        max="{@length - 1}"
        value={playback.time}
        on.input={playback.seek(value)}
      />
      <span class="needle" style.left="{words.percent(playback.time, @length).round_to(2)}%"></span>
    </div>
    <div class="axis">
      for time in 0..=@length by 1800 { <span>{words.clock(time)}</span> }
    </div>
  </div>
}
