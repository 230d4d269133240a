import json
import test_tabs { BrowserTab, becomes_true, css, open_tab }
import ../helpers {
  chosen_name, delete_chosen, enter, open_on, open_on_text, slider, small, store, store_text,
  stored, stored_text, try_again,
}
import ../rules/drafts { Draft }
import ../rules/workspace { Workspace }

with test_tabs

test "the drafts and the morning outlast a reload" {
  tab = open_tab("/")
  tab.click("Duplicate")
  tab.type(slider, "200")
  tab.type("Morning", "Quiet Sunday")
  tab.click("New calls")
  figures = tab.texts(css(".figure"))
  tab.reload()
  expect tab.value(slider) == "200" and tab.count(css(".draft")) == 4
  expect tab.texts(css(".figure")) == figures
}

test "undo goes back to the draft that was changed, and redo goes forward" {
  tab = open_tab("/")
  expect tab.is_disabled("Undo")
  tab.click("Remove clause 2")
  tab.click("Draft C: Anyone who's free")
  delete_chosen(tab)
  tab.click("Undo")
  expect chosen_name(tab) == "Anyone who's free"
  tab.click("Undo")
  expect tab.count(css(".clause")) == 4 and tab.is_disabled("Undo")
  tab.click("Redo")
  expect tab.count(css(".clause")) == 3
}

test "undoing a deletion shows that draft, and undoing new calls stays on the one that's shown" {
  tab = open_tab("/")
  tab.click("New calls")
  delete_chosen(tab)
  tab.click("Undo")
  expect chosen_name(tab) == "Widen in steps"
  tab.click("Draft C: Anyone who's free")
  tab.click("Undo")
  expect chosen_name(tab) == "Anyone who's free"
}

type Edit = morning | calls | team | essential | duplicate | rename

test "each kind of edit is one step to undo and redo" {
  tab = open_tab("/")
  tab.click("Team")
  shown = css(".figure, .figure-note, .draft-name")
  before = tab.texts(shown)
  match Edit.all[each(0..Edit.all.size)] {
    :morning => tab.type("Morning", "Quiet Sunday")
    :calls => tab.click("New calls")
    :team => tab.click("Dale speaks French")
    :essential => tab.click("Clause 2 is essential")
    :duplicate => tab.click("Duplicate")
    :rename => {
      tab.click("Rename draft")
      enter(tab, "Name of the draft", "Hiver")
    }
  }

  after = tab.texts(shown)
  expect after != before
  tab.click("Undo")
  expect tab.texts(shown) == before and tab.is_disabled("Undo")
  tab.click("Redo")
  expect tab.texts(shown) == after
}

test "an edit that changes nothing isn't a step to undo" {
  tab = open_tab("/")
  tab.click("Rename draft")
  tab.click("Rename")
  expect tab.is_disabled("Undo")
}

fn drag_slider(tab: BrowserTab, path: [F64]) {
  tab.point_at(slider, path[0], 8)
  tab.pointer_down()
  for x in path[1..] { tab.point_at(slider, x, 8) }
  tab.pointer_up()
}

test "each drag of a slider is one step to undo" {
  tab = open_tab("/")
  tab.type(slider, "45")
  drag_slider(tab, [20.0, 40.0, 60.0, 80.0])
  expect tab.value(slider) != "45"
  tab.click("Undo")
  expect tab.value(slider) == "45"
  tab.click("Undo")
  expect tab.value(slider) == "30"
}

test "a drag that ends where it began isn't a step, and leaves what there was to redo" {
  tab = open_tab("/")
  drag_slider(tab, [60.0])
  tab.reload()
  tab.click("Duplicate")
  tab.click("Undo")
  drag_slider(tab, [60.0, 90.0, 60.0])
  expect tab.is_disabled("Undo") and tab.is_enabled("Redo")
}

test "undo goes back through just the waits that a slider's drags changed it from" {
  set_time_limit(120s)
  tab = open_tab("/")
  var waits: List<Text> = [tab.value(slider)]
  for end in [30.0, each(30.0, 60.0), each(30.0, 60.0)] {
    drag_slider(tab, [90.0, end])
    if waits.last() != tab.value(slider) { waits.push(tab.value(slider)) }
  }

  for wait in waits.reversed()[1..] {
    tab.click("Undo")
    expect tab.value(slider) == wait
  }

  expect tab.is_disabled("Undo")
}

test "two tabs keep each other's edits, and neither can undo the other's" {
  first = open_tab("/")
  second = open_tab("/")
  first.type(slider, "200")
  second.click("Remove clause 4")
  expect first.count(css(".clause")) == 3 and second.value(slider) == "200"
  expect first.is_disabled("Undo")
}

test "a deleted draft can still be brought back after a look at another in a second tab" {
  first = open_tab("/")
  delete_chosen(first)
  open_tab("/").click("Draft B: Anyone who's free")
  expect first.is_enabled("Undo")
  first.click("Undo")
  expect chosen_name(first) == "Widen in steps"
}

test "a tab that missed another's choice of draft doesn't relax that draft's essential clause" {
  tab = open_tab("/")
  store_text(tab, `{"chosen":1}`, is_heard: false)
  tab.type(slider, "45")
  expect chosen_name(tab) == "Hold out for the best"
  expect tab.texts(css(".when")) == ["Never relaxes", "Never relaxes", "Relaxes at 2:00"]
}

test "a tab that missed another's edit can't undo it" {
  tab = open_tab("/")
  tab.click("New calls")
  store_text(tab, `{"seed":2,"morning":"storm"}`, is_heard: false)
  tab.click("Undo")
  expect tab.value("Morning") == "storm" and tab.is_disabled("Redo")
}

type Control =
  | slide
  | essential
  | last_resort
  | remove
  | add
  | duplicate
  | delete
  | choose
  | team
  | target
  | undo
  | redo

// It shows draft A of three, with a step to undo and one to redo.
fn open_with_every_control() -> BrowserTab {
  tab = open_on(small)
  tab.click("Team")
  for _ in 0..2 { tab.click("New calls") }
  tab.click("Undo")
  tab
}

fn use(tab: BrowserTab, control: Control) {
  match control {
    :slide => tab.press_in(slider, "right")
    :essential => tab.click("Clause 1 is essential")
    :last_resort => tab.click("Last resort")
    :remove => tab.click("Remove clause 2")
    :add => {
      tab.click("Add clause")
      tab.click("Must be on fibre")
    }
    :duplicate => tab.click("Duplicate")
    :delete => delete_chosen(tab)
    :choose => tab.click("Draft B: Hold out for the best")
    :team => tab.click("Hazel speaks French")
    :target => {
      tab.click("Targets")
      tab.click("Remove target 2")
    }
    :undo => tab.click("Undo")
    :redo => tab.click("Redo")
  }
}

// Switching the last resort of a draft with no clauses is a quick edit, since nothing is replayed.
test "just the last 1,000 steps can be undone" {
  set_time_limit(5m)
  tab = open_on(Workspace { ..small, drafts: [Draft { name: "Bare", clauses: [] }] })
  tab.click("Team")
  for _ in 0..2 { tab.click("New calls") }
  tab.focus("Last resort")
  for _ in 0..999 { tab.press("space") }
  for _ in 0..999 { tab.press("control+z") }
  expect tab.is_visible("Morning 3") and not tab.is_checked("Last resort")
  tab.click("Undo")
  expect tab.is_visible("Morning 2") and tab.is_disabled("Undo")
}

type Elsewhere = chose | deleted | removed | upgraded | retargeted

fn version_after(elsewhere: Elsewhere) -> Workspace {
  var newer = small
  match elsewhere {
    :chose => newer.choose(2)
    :deleted => newer.delete_draft(0)
    :removed => newer.draft().remove_clause(0)
    :upgraded => newer.team[0].line = :fibre
    :retargeted => newer.remove_target(0)
  }

  newer
}

test "no control saves over a version that its tab hasn't shown" {
  set_time_limit(120s)
  tab = open_with_every_control()
  newer = version_after(Elsewhere.all[each(0..Elsewhere.all.size)])
  store(tab, newer, is_heard: false)

  // Delete has a dialog, and those are tried below.
  controls = Control.all.filter(control => control != :delete)
  use(tab, controls[each(0..controls.size)])
  expect stored_text(tab) == json.encode(newer)
  expect chosen_name(tab) == newer.draft().name
  expect tab.is_visible(try_again)
}

test "a step stays there to undo just as long as no other tab edits anything" {
  set_time_limit(120s)
  tab = open_with_every_control()
  other = open_tab("/")
  other.click("Team")
  control = each(
    Control.slide, :essential, :last_resort, :remove, :add, :duplicate, :delete, :choose, :team,
    :target,
  )
  use(other, control)
  expect tab.is_enabled("Undo") == (control == :choose)
  expect tab.is_enabled("Redo") == (control == :choose)
}

test "an undo that's refused over a missed choice of draft can be tried again" {
  tab = open_tab("/")
  tab.type("Morning", "Quiet Sunday")
  store_text(tab, `{"morning":"quiet","chosen":1}`, is_heard: false)
  tab.click("Undo")
  expect tab.value("Morning") == "quiet" and tab.is_enabled("Undo")
  tab.click("Undo")
  expect tab.value("Morning") == "ordinary"
}

table Question | button: Str {
  rename       | "Rename"
  delete       | "Delete"
}

fn ask(tab: BrowserTab, question: Question) {
  tab.click("{question.button} draft")
  if question == :rename { tab.type("Name of the draft", "Hiver") }
}

// Confirms what was asked about draft A, which has to change just that draft, or nothing.
fn confirm(tab: BrowserTab, question: Question, is_refused: Bool) {
  var wanted = stored(tab)
  match question {
    _ if is_refused => {}
    :rename => wanted.drafts[0].name = "Hiver"
    :delete => {
      wanted.chosen = max(0, wanted.chosen - 1)
      wanted.drafts.remove(0)
    }
  }

  tab.click(question.button)
  expect stored(tab) == wanted
  expect tab.texts(css(".draft-name")) == wanted.drafts.map(draft => draft.name)
  expect tab.is_visible(try_again) == is_refused
  expect becomes_true(1m, () => not tab.is_visible(try_again))
}

test "whatever another tab does meanwhile, a dialog is refused just if that changed the drafts" {
  set_time_limit(120s)
  other = open_with_every_control()
  tab = open_tab("/")
  question = each(Question.rename, :delete)
  ask(tab, question)
  control = Control.all[each(0..Control.all.size)]
  use(other, control)

  // The steps to undo and redo are new calls.
  confirm(tab, question, is_refused: control is not :choose | :team | :target | :undo | :redo)
}

test "a dialog goes by the same rule if its tab missed the save, and can then be tried again" {
  set_time_limit(120s)
  tab = open_with_every_control()
  question = each(Question.rename, :delete)
  ask(tab, question)
  elsewhere = Elsewhere.all[each(0..Elsewhere.all.size)]
  store(tab, version_after(elsewhere), is_heard: false)
  if elsewhere is :deleted | :removed {
    confirm(tab, question, is_refused: true)
    ask(tab, question)
  }

  confirm(tab, question, is_refused: false)

  // Undo stops at the other tab's version.
  tab.click("Undo")
  expect stored(tab).has_same_work(version_after(elsewhere)) and tab.is_disabled("Undo")
}

test "a dialog is refused after a change that was undone, but not one from before it opened" {
  other = open_with_every_control()
  tab = open_tab("/")
  question = each(Question.rename, :delete)
  ask(tab, question)
  delete_chosen(other)
  use(other, :undo)
  confirm(tab, question, is_refused: true)

  use(other, :remove)
  ask(tab, question)
  use(other, :choose)
  confirm(tab, question, is_refused: false)
}

test "edits that a full device can't save are kept, and saved once there's room" {
  tab = open_tab("/")
  tab.set_storage_full(true)
  tab.click("Duplicate")
  tab.click("Remove clause 4")
  tab.hide()
  tab.show()
  ask(tab, :rename)
  tab.click("Rename")
  expect tab.has_text(css("[role=alert]"), "couldn't be saved")
  tab.set_storage_full(false)
  tab.click("Remove clause 3")
  tab.reload()
  expect tab.texts(css(".draft small")) == ["4 clauses", "3 clauses", "1 clause", "2 clauses"]
  expect tab.is_visible("Draft D: Hiver")
}

test "a saved workspace that makes no sense is set aside for the examples, with a warning" {
  tab = open_tab("/")
  text = each("[", `{"drafts":[]}`, `{"chosen":7}`, `{"team":[]}`, `{"morning":"flood"}`)
  store_text(tab, text)
  if each(true, false) { tab.reload() }
  expect tab.count(css(".draft")) == 3 and tab.count(css(".home")) == 12
  expect tab.count(css(".rules .alert")) == 1 and stored_text(tab) == text
  tab.click("Duplicate")
  expect tab.count(css(".rules .alert")) == 0 and tab.stored(:local, "workspace.unread") == text
}

test "a saved clause may have a wait between the slider's steps, but a last resort may not" {
  var draft = copy drafts.examples[0]
  draft.clauses[1].hold = 47
  text = json.encode(Workspace { drafts: [draft] })
  tab = open_on_text(text)
  expect tab.texts(css(".when"))[1] == "Relaxes at 0:47" and tab.count(css(".draft")) == 1
  expect tab.texts(css(".figure"))[..2] == ["371", "16"]

  store_text(tab, text.replace(`"clauses":`, `"last_resort":47,"clauses":`))
  tab.reload()
  expect tab.texts(css(".when"))[1] == "Relaxes at 0:30" and tab.count(css(".draft")) == 3
  expect tab.screen().contains("Your saved drafts couldn't be read")
}

test "the page says so if it can't read the saved drafts" {
  tab = open_on_text(`{"drafts":[{"name":"Hiver","clauses":[{"need":"senior"}]}]}`)
  expect tab.screen().contains("Your saved drafts couldn't be read")
}

test "there are new calls after the largest seed" {
  tab = open_tab("/")
  store(tab, Workspace { ..small, seed: Int.max_value() })
  figures = tab.texts(css(".figure"))
  tab.click("New calls")
  expect tab.texts(css(".figure")) != figures
}
