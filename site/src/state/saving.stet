// The workspace on show, which is saved in the browser and shared with its other tabs.
//
// A change is anything that's saved. An edit is a change to the work itself, which is any change
// but choosing a draft.
import storage
import tab
import widgets/toasts
import ../rules/workspace { Workspace }

// A slot whose save has failed stops hearing other tabs, so the one that reads never writes.
live reader = storage.slot("workspace", Workspace {}, on.outside_change: hear_other_tab())
live writer = storage.slot("workspace", Workspace {}, shows_notice: false)

// What was saved when this tab last looked.
var last_seen = @reader.value

// The version on show. It's the last one seen, with any changes that the storage has refused.
pub var current = @reader.value

pub live is_unreadable = @reader.is_unreadable

// The page gives notice of any unsaved change. Only an unsaved edit is work to lose, so only that
// outlasts another tab's choice of draft, or is reported when it's dropped.
pub live has_unsaved_changes = @current != @last_seen
live has_unsaved_edits = not @current.has_same_work(@last_seen)

// How often another tab's edit has replaced the version on show, and how many of those changed its
// drafts. Whatever rests on an earlier version can tell from these that it's out of date.
pub var outside_edits = 0
pub var outside_draft_edits = 0

// Returns whether the change was made, which it is even if the storage refuses to save it.
//
// A tab that was frozen may have missed another's save, and then what the person picked could be
// another draft or clause. So it catches up instead, and asks them to try again.
pub fn try_change(make_change: pure fn(edit Workspace)) -> ignorable Bool {
  (shown, had_edits) = (@current, @has_unsaved_edits)
  catch_up()
  if @current != shown or @has_unsaved_edits != had_edits {
    ask_to_try_again()
    return false
  }

  make_change(edit @current)
  if @has_unsaved_changes { save() }
  true
}

fn save() {
  @writer.set(@current)
  if not @writer.has_failed { @last_seen = @current }
}

pub fn catch_up() {
  @reader.read_again()
  hear_other_tab()
}

// A hidden tab may be frozen and miss a save, and would then come back with figures from before it.
task catch_up_when_shown {
  run while tab.visible

  catch_up()
}

// Another tab's saved edit wins over this tab's unsaved ones.
fn hear_other_tab() {
  if @reader.value == @last_seen { return }
  had_edits = @has_unsaved_edits
  is_edited = not @reader.value.has_same_work(@last_seen)
  @last_seen = @reader.value

  // If the storage has been cleared or damaged, there's no saved work to give way to.
  if had_edits and (not is_edited or @reader.found is none) { return }
  if had_edits { say_edits_were_dropped() }
  if is_edited { @outside_edits += 1 }
  if @last_seen.drafts != @current.drafts { @outside_draft_edits += 1 }
  @current = @last_seen
}

pub fn ask_to_try_again() {
  toasts.show("Another tab has changed the workspace. Please try that again.", kind: :warning)
}

// It stays until it's dismissed, since the person is probably looking at the other tab.
fn say_edits_were_dropped() {
  toasts.show(
    "Your unsaved edits were dropped because another tab changed the workspace. Undo can't bring them back.",
    kind: :warning,
    duration: 0s,
  )
}
