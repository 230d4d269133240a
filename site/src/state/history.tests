// Undo on a slider is tested in views/wait_slider.tests.
import test_tabs { css, open_tab }
import ../helpers {
  Control, chosen_name, delete_chosen, enter, open_on, open_with_every_control, slider, small,
  store_text, use,
}
import ../rules/drafts { Draft }

with test_tabs

test "undo goes back to the draft that was changed, and redo goes forward" {
  tab = open_tab("/")
  expect tab.is_disabled("Undo")
  tab.click("Remove clause 2")
  tab.click("Draft C: Anyone who's free")
  delete_chosen(tab)
  tab.click("Undo")
  expect chosen_name(tab) == "Anyone who's free"
  tab.click("Undo")
  expect tab.count(css(".clause")) == 4 and tab.is_disabled("Undo")
  tab.click("Redo")
  expect tab.count(css(".clause")) == 3
}

test "undoing a deletion shows that draft, and undoing new calls stays on the one that's shown" {
  tab = open_tab("/")
  tab.click("New calls")
  delete_chosen(tab)
  tab.click("Undo")
  expect chosen_name(tab) == "Widen in steps"
  tab.click("Draft C: Anyone who's free")
  tab.click("Undo")
  expect chosen_name(tab) == "Anyone who's free"
}

type Edit = morning_kind | new_calls | team | essential | duplicate | rename

test "each kind of edit is one step to undo and redo" {
  tab = open_tab("/")
  tab.click("Team")
  shown = css(".figure, .figure-note, .draft-name")
  before = tab.texts(shown)
  match Edit.all[each(0..Edit.all.size)] {
    :morning_kind => tab.type("Morning", "Quiet Sunday")
    :new_calls => tab.click("New calls")
    :team => tab.click("Dale speaks French")
    :essential => tab.click("Clause 2 is essential")
    :duplicate => tab.click("Duplicate")
    :rename => {
      tab.click("Rename draft")
      enter(tab, "Name of the draft", "Hiver")
    }
  }

  after = tab.texts(shown)
  expect after != before
  tab.click("Undo")
  expect tab.texts(shown) == before and tab.is_disabled("Undo")
  tab.click("Redo")
  expect tab.texts(shown) == after
}

test "an edit that changes nothing isn't a step to undo" {
  tab = open_tab("/")
  tab.click("Rename draft")
  tab.click("Rename")
  expect tab.is_disabled("Undo")
}

// Switching the last resort of a draft with no clauses is a quick edit, since nothing is replayed.
test "just the last 1,000 steps can be undone" {
  set_time_limit(5m)
  tab = open_on(Workspace { ..small, drafts: [Draft { name: "Bare", clauses: [] }] })
  tab.click("Team")
  for _ in 0..2 { tab.click("New calls") }
  tab.focus("Last resort")
  for _ in 0..999 { tab.press("space") }
  for _ in 0..999 { tab.press("control+z") }
  expect tab.is_visible("Morning 3") and not tab.is_checked("Last resort")
  tab.click("Undo")
  expect tab.is_visible("Morning 2") and tab.is_disabled("Undo")
}

test "two tabs keep each other's edits, and neither can undo the other's" {
  first = open_tab("/")
  second = open_tab("/")
  first.type(slider, "200")
  second.click("Remove clause 4")
  expect first.count(css(".clause")) == 3 and second.value(slider) == "200"
  expect first.is_disabled("Undo")
}

test "a deleted draft can still be brought back after a look at another in a second tab" {
  first = open_tab("/")
  delete_chosen(first)
  open_tab("/").click("Draft B: Anyone who's free")
  expect first.is_enabled("Undo")
  first.click("Undo")
  expect chosen_name(first) == "Widen in steps"
}

test "a tab that missed another's edit can't undo it" {
  tab = open_tab("/")
  tab.click("New calls")
  store_text(tab, `{"seed":2,"morning":"storm"}`, is_heard: false)
  tab.click("Undo")
  expect tab.value("Morning") == "storm" and tab.is_disabled("Redo")
}

test "a step stays there to undo just as long as no other tab edits anything" {
  set_time_limit(120s)
  tab = open_with_every_control()
  other = open_tab("/")
  other.click("Team")
  control = each(
    Control.slide, :essential, :last_resort, :remove, :add, :duplicate, :delete, :choose, :team,
    :target,
  )
  use(other, control)
  expect tab.is_enabled("Undo") == (control == :choose)
  expect tab.is_enabled("Redo") == (control == :choose)
}

test "an undo that's refused over a missed choice of draft can be tried again" {
  tab = open_tab("/")
  tab.type("Morning", "Quiet Sunday")
  store_text(tab, `{"morning":"quiet","chosen":1}`, is_heard: false)
  tab.click("Undo")
  expect tab.value("Morning") == "quiet" and tab.is_enabled("Undo")
  tab.click("Undo")
  expect tab.value("Morning") == "ordinary"
}
