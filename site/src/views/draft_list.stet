import icons { Icon }
import unicode
import widgets/dialog
import ../rules/workspace { most_drafts }
import ../state/edits
import ../state/picking { Pick }
import ../state/plan
import ../state/saving
import ./words

pub view DraftList() {
  <section class="stack" aria-label="Drafts">
    <header class="row"><h2>"Drafts"</h2><DraftButtons/></header>
    if saving.is_unreadable {
      <p class="alert warning" role="status">
        "Your saved drafts couldn't be read, so these are the examples. "
        "Choosing or changing one saves them in place of yours."
      </p>
    }
    <div class="drafts">
      for place, draft in plan.drafts key place {
        <button
          class="plain draft"
          aria-label="Draft {words.letter(place)}: {draft.name}"
          aria-pressed={place == plan.chosen}
          on.click={edits.choose(place)}
        >
          <span class="token">{words.letter(place)}</span>
          <span class="draft-name">{draft.name}</span>
          <small>{draft.clauses.size.with_noun("clause", "clauses")}</small>
        </button>
      }
    </div>
  </section>
}

view DraftButtons() {
  var renaming: Pick? = none

  <div class="row end buttons">
    <button
      class="ghost small"
      disabled={plan.drafts.size == most_drafts}
      data-tip="Start a new draft from this one. You can have {most_drafts}."
      on.click={edits.copy_draft()}
    >
      <Icon name={icons.copy_plus}/>"Duplicate"
    </button>
    <button
      class="ghost small icon"
      aria-label="Rename draft"
      data-tip="Rename"
      on.click={@renaming = picking.pick_chosen()}
    >
      <Icon name={icons.pencil}/>
    </button>
    <button
      class="ghost small icon"
      aria-label="Delete draft"
      data-tip="Delete"
      disabled={plan.drafts.size == 1}
      on.click={ask_to_delete()}
    >
      <Icon name={icons.trash}/>
    </button>
  </div>
  if @renaming is some(pick) { <RenameDialog pick={pick} on.close={@renaming = none}/> }
}

action ask_to_delete() {
  skip if running

  pick = picking.pick_chosen()
  question = "Delete draft {words.letter(plan.chosen)}, “{plan.name}”?"
  if await dialog.confirm(question, accept: "Delete", is_destructive: true) { picking.delete(pick) }
}

view RenameDialog(pick: Pick, on.close) {
  var typed = plan.name
  live name = unicode.trim(@typed)

  fn rename() {
    picking.rename(pick, @name)
    on.close()
  }

  <dialog.Dialog aria-label="Rename this draft" on.close={on.close()}>
    <form on.submit={rename()}>
      <label>"Name of the draft" <input autofocus value={edit @typed}/></label>
      <footer>
        <button type="button" on.click={on.close()}>"Cancel"</button>
        <button class="primary" disabled={@name.is_empty()}>"Rename"</button>
      </footer>
    </form>
  </dialog.Dialog>
}
