// Rename and Delete, which ask first. Another tab may change the drafts while their dialog is open.
import ../rules/drafts { Draft }
import ../rules/workspace { Workspace }
import ./history
import ./saving

// The draft that a dialog asks about. Its place only stands for it until the drafts change, and
// another tab's change counts even if it has since been undone.
pub type Pick { place: Size, drafts: List<Draft>, outside_draft_edits: Int }

pub fn pick_chosen() -> Pick {
  Pick {
    place: saving.current.chosen,
    drafts: saving.current.drafts,
    outside_draft_edits: saving.outside_draft_edits,
  }
}

pub fn rename(pick: Pick, name: Str) { edit_picked(pick, it => it.rename_draft(pick.place, name)) }

pub fn delete(pick: Pick) { edit_picked(pick, it => it.delete_draft(pick.place)) }

// Only a change to the drafts stops this, so it first catches up with any save that it has missed.
fn edit_picked(pick: Pick, make_edit: pure fn(edit Workspace)) {
  saving.catch_up()
  if pick.drafts == saving.current.drafts
      and pick.outside_draft_edits == saving.outside_draft_edits {
    history.make_step(make_edit)
  } else {
    saving.ask_to_try_again()
  }
}
