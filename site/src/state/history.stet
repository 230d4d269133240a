// Undo and Redo. Every edit is made through here, as a whole step or as part of one.
import extra/undo
import ../rules/workspace { Workspace }
import ./saving

var steps = undo.History<Workspace>.new(max_steps: 1000)

// The version before the step that's under way. On a slider, that's a whole drag or press of a key.
var step_start: Workspace? = none

// Once another tab has made an edit, going back to any version from before it would erase it.
var outside_edits_known = 0
live is_stale = @outside_edits_known != saving.outside_edits

live has_step_changed_work = @step_start is some(start) and not saving.current.has_same_work(start)

pub live can_undo = not @is_stale and (@steps.can_undo() or @has_step_changed_work)
pub live can_redo = not @is_stale and @steps.can_redo()

// Makes an edit as a step of its own. Returns whether it was made, as `saving.try_change` does.
pub fn make_step(make_edit: pure fn(edit Workspace)) -> ignorable Bool {
  end_step()
  was_made = add_to_step(make_edit)
  end_step()
  was_made
}

// Makes an edit as part of the step that's under way, or begins one.
pub fn add_to_step(make_edit: pure fn(edit Workspace)) -> ignorable Bool {
  forget_if_stale()
  before = saving.current
  was_made = saving.try_change(make_edit)
  if was_made and @step_start is none { @step_start = before }
  was_made
}

// A step that has changed nothing isn't kept.
pub fn end_step() {
  forget_if_stale()
  start = @step_start.take() else return
  if not saving.current.has_same_work(start) { @steps.record(start) }
}

pub fn undo_step() { travel((it, version) => it.undo(edit version)) }

pub fn redo_step() { travel((it, version) => it.redo(edit version)) }

// If the tab has to catch up instead, the step isn't used up.
fn travel(take_step: pure fn(edit undo.History<Workspace>, edit Workspace) -> Bool) {
  end_step()
  var moved = copy @steps, restored = copy saving.current
  if not take_step(edit moved, edit restored) { return }
  if saving.try_change(it => it.restore(restored)) { @steps = moved }
}

fn forget_if_stale() {
  if not @is_stale { return }
  @steps.clear()
  @step_start = none
  @outside_edits_known = saving.outside_edits
}
