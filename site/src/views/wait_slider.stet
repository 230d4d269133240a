// A slider for a wait, on which one drag or one press of a key is one step to undo.
import ../rules/clauses { longest_hold }
import ../state/history

const moving_keys: List<Text> = [
  "ArrowLeft", "ArrowRight", "ArrowUp", "ArrowDown", "PageUp", "PageDown", "Home", "End",
]

// What is making the step that's under way. The sliders share it, as they do that step.
type Grip = nothing | pointer | key(Text)

var grip = Grip.nothing

fn change_grip(take next: Grip) {
  history.end_step()
  @grip = next
}

fn let_go(released: Grip) {
  if @grip == released { change_grip(:nothing) }
}

// A repeat only takes hold if nothing else has, as when its key went down somewhere else.
fn press(event: KeyEvent) {
  if event.repeat and @grip != :nothing { return }
  if moving_keys.has(event.key) { change_grip(:key(event.key)) }
}

// A drag goes on, since one slider's blur may be heard after a drag of the next has begun.
fn leave() {
  if @grip != :pointer { change_grip(:nothing) }
}

pub view WaitSlider(...input) {
  // The browser sends a change at every notch of a held key, so a change only ends a step that no
  // key or pointer is making, such as a screen reader's.
  <input
    type="range"
    min="0"
    max="{longest_hold}"
    on.keydown={press(event)}
    on.keyup={let_go(:key(event.key))}
    on.pointerdown={change_grip(:pointer)}
    on.pointerup={let_go(:pointer)}
    on.pointercancel={let_go(:pointer)}
    on.change={let_go(:nothing)}
    on.blur={leave()}
    ...
  />
}
