// The workspace, which is saved in the browser.
import storage
import tab
import extra/undo
import widgets/toasts
import ../rules/clauses { Clause, Need }
import ../rules/drafts { Draft, LastResort }
import ../rules/mornings { Morning }
import ../rules/people { Agent }
import ../rules/targets { Target }
import ../rules/team { usual_team }
import ../rules/workspace { Workspace }

// A slot whose save has failed stops hearing other tabs, so the one that reads never writes.
live saved = storage.slot("workspace", Workspace {}, on.outside_change: hear_other_tab())
live writer = storage.slot("workspace", Workspace {}, shows_notice: false)

// What was saved when this tab last looked. The history and any unsaved edits rest on it.
var last_seen = @saved.value

// The version on show. It's the last one seen, with any changes that couldn't be saved.
var current = @saved.value

live has_unsaved_edits = not @current.has_same_work(@last_seen)

var history = undo.History<Workspace>.new(max_steps: 1000)

// The version before the step that's under way. On a slider, that's a whole drag or press of a key.
var step_start: Workspace? = none

// A place only stands for a draft while the drafts are as they were when it was picked.
data Pick { place: Size, drafts: List<Draft> }

// The draft that a dialog is asking about.
var picked: Pick? = none

pub live is_unreadable = @saved.is_unreadable
pub live is_unsaved = @current != @last_seen

pub live can_undo =
  @history.can_undo() or (@step_start is some(start) and not @current.has_same_work(start))

pub live can_redo = @history.can_redo()

pub live drafts = @current.drafts
pub live chosen = @current.chosen
pub live chosen_draft = @current.draft()
pub live name = @current.draft().name
pub live clauses = @current.draft().clauses
pub live last_resort = @current.draft().last_resort
pub live applied_clauses = @current.draft().applied_clauses()
pub live morning = @current.morning
pub live seed = @current.seed
pub live team = @current.team
pub live targets = @current.targets

// Another tab's edit wins over unsaved ones, and clears the history, since Undo would erase it.
// Choosing a draft isn't an edit.
fn hear_other_tab() {
  if @saved.value == @last_seen { return }
  had_edits = @has_unsaved_edits
  is_edited = not @saved.value.has_same_work(@last_seen)
  @last_seen = @saved.value

  // If the storage has been cleared, there's no saved work to give way to.
  if had_edits and (not is_edited or @saved.found is none) { return }
  if had_edits { say_edits_were_dropped() }
  @current = @saved.value
  drop_stale_pick()
  if is_edited {
    @history.clear()
    @step_start = none
  }
}

// It stays until it's dismissed, since the person is probably looking at the other tab.
fn say_edits_were_dropped() {
  toasts.show(
    "Your unsaved edits were dropped because another tab changed the workspace. Undo can't bring them back.",
    kind: :warning,
    duration: 0s,
  )
}

fn catch_up() {
  @saved.read_again()
  hear_other_tab()
}

// A hidden tab may be frozen and miss a save, and would then come back with figures from before it.
task catch_up_when_shown {
  run while tab.visible

  catch_up()
}

// Every save goes through here. A tab that was frozen may have missed another's save, and then what
// the person picked could be another draft or clause. So it catches up instead, and returns false.
fn save(make_change: pure fn(edit Workspace)) -> ignorable Bool {
  (shown, had_edits) = (@current, @has_unsaved_edits)
  catch_up()
  if @current != shown or @has_unsaved_edits != had_edits {
    ask_to_try_again()
    return false
  }

  make_change(edit @current)
  if @is_unsaved {
    @writer.set(@current)
    if not @writer.has_failed { @last_seen = @current }
  }

  true
}

fn ask_to_try_again() {
  toasts.show("Another tab has changed the workspace. Please try that again.", kind: :warning)
}

fn add_to_step(make_change: pure fn(edit Workspace)) -> ignorable Bool {
  before = @current
  is_saved = save(make_change)
  if is_saved and @step_start is none { @step_start = before }
  is_saved
}

// A step that has changed nothing isn't kept.
pub fn end_step() {
  start = @step_start.take() else return
  if not @current.has_same_work(start) { @history.record(start) }
}

fn change(make_change: pure fn(edit Workspace)) -> ignorable Bool {
  end_step()
  is_saved = add_to_step(make_change)
  end_step()
  is_saved
}

pub fn undo_change() { travel((steps, version) => steps.undo(edit version)) }

pub fn redo_change() { travel((steps, version) => steps.redo(edit version)) }

// The step is only used up if it's saved.
fn travel(take_step: pure fn(edit undo.History<Workspace>, edit Workspace) -> Bool) {
  end_step()
  var steps = copy @history, restored = copy @current
  if take_step(edit steps, edit restored) and save(it => it.restore(restored)) { @history = steps }
}

// Looking at another draft isn't a step to undo.
pub fn choose(place: Size) {
  end_step()
  save(it => it.choose(place))
}

pub fn set_morning(kind: Morning) { change(it => it.morning = kind) }

pub fn deal_new_calls() { change(it => it.seed = it.seed +% 1) }

// It's only a step to undo if the morning changes. Returns false if the tab had to catch up
// instead.
pub fn go_to_morning(draft: Size, number: Int) -> Bool {
  change(it => {
    it.choose(draft)
    it.seed = number
  })
}

pub fn add_clause(need: Need) { change(it => it.draft().add_clause(need)) }

pub fn set_clause(place: Size, clause: Clause) {
  change(it => it.draft().set_clause(place, clause))
}

pub fn slide_clause(place: Size, clause: Clause) {
  add_to_step(it => it.draft().set_clause(place, clause))
}

pub fn remove_clause(place: Size) { change(it => it.draft().remove_clause(place)) }

pub fn switch_last_resort(is_on: Bool) { change(it => it.draft().switch_last_resort(is_on)) }

pub fn slide_last_resort(wait: LastResort) { add_to_step(it => it.draft().last_resort = wait) }

pub fn add_target(target: Target) { change(it => it.add_target(target)) }

pub fn set_target(place: Size, target: Target) { change(it => it.set_target(place, target)) }

pub fn remove_target(place: Size) { change(it => it.remove_target(place)) }

pub fn copy_draft() { change(it => it.copy_draft()) }

// Call this as a dialog about the chosen draft opens.
pub fn pick_draft() { @picked = Pick { place: @chosen, drafts: @drafts } }

fn drop_stale_pick() {
  if @picked?.drafts != @drafts { @picked = none }
}

// Only a change to the drafts stops this, so it first catches up with any save that it has missed.
fn change_picked(make_change: pure fn(edit Workspace, Size)) {
  catch_up()
  drop_stale_pick()
  match @picked.take() {
    some(pick) => change(it => make_change(edit it, pick.place))
    none => ask_to_try_again()
  }
}

pub fn rename_picked(new_name: Str) {
  change_picked((it, place) => it.rename_draft(place, new_name))
}

pub fn delete_picked() { change_picked((it, place) => it.delete_draft(place)) }

pub fn set_agent(place: Size, agent: Agent) { change(it => it.team[place] = agent) }

pub fn reset_team() { change(it => it.team = usual_team) }
