import test_tabs { BrowserTab, becomes_true, css, open_tab }
import ../helpers {
  Control, Elsewhere, delete_chosen, open_with_every_control, store, stored, try_again, use,
  version_after,
}

with test_tabs

table Question | button: Str {
  rename       | "Rename"
  delete       | "Delete"
}

fn ask(tab: BrowserTab, question: Question) {
  tab.click("{question.button} draft")
  if question == :rename { tab.type("Name of the draft", "Hiver") }
}

// Confirms what was asked about draft A, which has to change just that draft, or nothing.
fn confirm(tab: BrowserTab, question: Question, is_refused: Bool) {
  var wanted = stored(tab)
  match question {
    _ if is_refused => {}
    :rename => wanted.drafts[0].name = "Hiver"
    :delete => {
      wanted.chosen = max(0, wanted.chosen - 1)
      wanted.drafts.remove(0)
    }
  }

  tab.click(question.button)
  expect stored(tab) == wanted
  expect tab.texts(css(".draft-name")) == wanted.drafts.map(draft => draft.name)
  expect tab.is_visible(try_again) == is_refused
  expect becomes_true(1m, () => not tab.is_visible(try_again))
}

test "whatever another tab does meanwhile, a dialog is refused just if that changed the drafts" {
  set_time_limit(120s)
  other = open_with_every_control()
  tab = open_tab("/")
  question = each(Question.rename, :delete)
  ask(tab, question)
  control = Control.all[each(0..Control.all.size)]
  use(other, control)

  // The steps to undo and redo are new calls.
  confirm(tab, question, is_refused: control is not :choose | :team | :target | :undo | :redo)
}

test "a dialog goes by the same rule if its tab missed the save, and can then be tried again" {
  set_time_limit(120s)
  tab = open_with_every_control()
  question = each(Question.rename, :delete)
  ask(tab, question)
  elsewhere = Elsewhere.all[each(0..Elsewhere.all.size)]
  store(tab, version_after(elsewhere), is_heard: false)
  if elsewhere is :deleted | :removed {
    confirm(tab, question, is_refused: true)
    ask(tab, question)
  }

  confirm(tab, question, is_refused: false)

  // Undo stops at the other tab's version.
  tab.click("Undo")
  expect stored(tab).has_same_work(version_after(elsewhere)) and tab.is_disabled("Undo")
}

test "a dialog is refused after a change that was undone, but not one from before it opened" {
  other = open_with_every_control()
  tab = open_tab("/")
  question = each(Question.rename, :delete)
  ask(tab, question)
  delete_chosen(other)
  use(other, :undo)
  confirm(tab, question, is_refused: true)

  use(other, :remove)
  ask(tab, question)
  use(other, :choose)
  confirm(tab, question, is_refused: false)
}
