// The switch and the slider for the chosen draft's last resort.
import ../rules/drafts { last_resort_step }
import ../state/edits
import ../state/plan
import ./wait_slider { WaitSlider }
import ./words

pub view LastResortCard() {
  <div class="last-resort">
    <div class="setting">
      <label>
        <input
          type="checkbox"
          role="switch"
          checked={plan.last_resort is not none}
          on.change={edits.switch_last_resort(checked)}
        />
        "Last resort"
      </label>
      if plan.last_resort is some(wait) {
        <WaitSlider
          step="{last_resort_step}"
          aria-label="Wait before the last resort"
          aria-valuetext="{wait} seconds"
          value={wait}
          on.input={edits.slide_last_resort(value)}
        />
        <b class="resort-wait">"At {words.minutes(wait)}"</b>
      } else {
        <b class="resort-wait">"Off"</b>
      }
    </div>
    <p class="hint">"One wait at which all but essential clauses relax."</p>
  </div>
}
