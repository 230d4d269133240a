// The editor of targets, in which each reads as a sentence.
import icons { Icon }
import widgets/menus
import widgets/shortcuts
import ../rules/targets { CallTarget, Mornings, Target, Wait, mornings_judged, most_targets }
import ../state/commands
import ../state/edits
import ../state/plan
import ./call_fields { CallFields }
import ./words

pub view AddTarget() {
  <menus.Menu class="small primary" disabled={plan.targets.size == most_targets}>
    view label() { <Icon name={icons.plus}/>"Add target" }
    <menus.MenuItem on.click={add(:calls(CallTarget { counted: :in_time(120), percent: 70 }))}>
      "Calls answered in time"
    </menus.MenuItem>
    <menus.MenuItem on.click={add(:calls(CallTarget { counted: :hang_ups, percent: 10 }))}>
      "Calls that hang up"
    </menus.MenuItem>
    <menus.MenuItem on.click={add(:overwork(10))}>"Mornings of overwork"</menus.MenuItem>
  </menus.Menu>
}

fn add(target: Target) {
  edits.add_target(target)
  Window.focus("target-{plan.targets.size}")
}

pub view TargetSentence(place: Size) {
  target = plan.targets.get(place) else return

  <div class="target" role="group" aria-label="Target {place + 1}">
    <span class="token">"{place + 1}"</span>
    // If another tab moves a target into this row, a half-typed number mustn't go to that one.
    <Phrase key={plan.targets.size}>
      match target {
        :calls(about) => <CallWords place={place} target={about}/>
        :overwork(most) => <OverworkWords place={place} most={most}/>
      }
    </Phrase>
    // By the second half of a double click, the next target has moved up into this row.
    <button
      class="ghost icon small"
      aria-label="Remove target {place + 1}"
      on.click={if event.click_count <= 1 { edits.remove_target(place) }}
    >
      <Icon name={icons.x}/>
    </button>
  </div>
}

// Once a number has been entered, the browser's own undo would put the old one back in its field,
// above figures that are still for the new one. So from then on those keys are the page's.
view Phrase(children: view()) {
  var listener = shortcuts.Listener()
  var is_typing = false

  <div
    class="phrase"
    on.input={@is_typing = true}
    on.change={@is_typing = false}
    on.focusout={@is_typing = false}
    on.keydown={
      if @is_typing or not event.in_text_field or not (event.ctrl or event.meta) { return }
      outside = KeyEvent { ..event, in_text_field: false }
      if @listener.press(outside, commands.all) is some(id) { commands.perform(id) }
    }
  >
    children()
  </div>
}

view CallWords(place: Size, target: CallTarget) {
  fn set(changed: CallTarget) { edits.set_target(place, :calls(changed)) }

  if target.counted == :hang_ups { "At most" } else { "At least" }
  <span>
    <input
      id="target-{place + 1}"
      type="number"
      min="0"
      max="100"
      aria-label="Percentage of target {place + 1}"
      value={target.percent}
      on.change={set(CallTarget { ..target, percent: value })}
    />
    "% of"
  </span>
  <CallFields
    owner="target {place + 1}"
    language={target.language}
    topic={target.topic}
    on.language={set(CallTarget { ..target, language: value })}
    on.topic={set(CallTarget { ..target, topic: value })}
  />
  if target.counted is :in_time(limit) {
    "are answered within"
    <select
      aria-label="Wait of target {place + 1}"
      value={limit}
      on.change={set(CallTarget { ..target, counted: :in_time(value) })}
    >
      for wait in 0..=targets.longest_wait by targets.wait_step {
        <option value="{wait}">{words.minutes(wait)}</option>
      }
    </select>
  } else {
    "hang up"
  }
}

view OverworkWords(place: Size, most: Mornings) {
  "No agent is overworked on more than"
  <input
    id="target-{place + 1}"
    type="number"
    min="0"
    max="{mornings_judged}"
    aria-label="Mornings of target {place + 1}"
    value={most}
    on.change={edits.set_target(place, :overwork(value))}
  />
  "of the {mornings_judged} mornings"
}
