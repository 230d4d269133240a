// The replay's clock, and the controls that move it.
import icons { Icon }
import ../state/commands
import ../state/plan
import ../state/playback { Speed }
import ./words

pub view Transport() {
  <div class="row controls">
    <button id="play" class="play" on.click={playback.play_or_pause()}>
      if playback.is_playing {
        <Icon name={icons.pause}/>"Pause"
      } else {
        <Icon name={icons.play}/>"Play"
      }
    </button>
    <span class="clock">{words.exact_clock(playback.time)}</span>
    <div class="segmented" role="group" aria-label="Speed">
      for speed in Speed.all {
        <button
          class="small"
          aria-pressed={speed == playback.speed}
          on.click={playback.set_speed(speed)}
        >
          "{speed.rate}×"
        </button>
      }
    </div>
    <button
      class="small end"
      data-tip="Skip to the next caller who waits while an agent is idle"
      on.click={commands.perform(:next_holdup)}
    >
      "Next holdup"<Icon name={icons.skip_forward}/>
    </button>
  </div>
}
