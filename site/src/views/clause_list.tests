import json
import test_tabs { css, open_tab }
import ../expected { first_clauses, first_shift }
import ../helpers { open_on, open_relaxed, resort_slider, slider, small, stored_text }

with test_tabs

test "each clause says when it relaxes" {
  tab = open_tab("/")
  expect tab.texts(css(".when"))
    == ["Never relaxes", "Relaxes at 0:30", "Relaxes at 1:30", "Relaxes at 2:30"]
  tab.type(slider, "0")
  expect tab.texts(css(".when"))[1] == "Has no effect"
}

test "a clause that the last resort cuts short says so, and keeps its own wait" {
  tab = open_relaxed(last_resort: 90)
  note = "Cut short at 1:30 by the last resort"
  expect tab.texts(css(".when, .cut-short"))
    == ["Set to 5:00", note, "Relaxes at 0:30", "Relaxes at 1:30", "Set to 2:30", note]
  expect tab.value("Wait before clause 1 relaxes") == "300"

  // An edit to the clause mustn't save the shorter wait as its own.
  tab.type("Requirement of clause 4", "be on fibre")
  tab.click("Last resort")
  expect tab.texts(css(".when, .cut-short"))
    == ["5:00", "0:30", "1:30", "2:30"].map(wait => "Relaxes at {wait}")
}

test "an essential clause isn't cut short, and nor is one with no wait" {
  tab = open_tab("/")
  tab.type(slider, "0")
  tab.click("Clause 4 is essential")
  tab.click("Last resort")
  tab.type(resort_slider, "0")
  expect tab.texts(css(".when, .cut-short")) == [
    "Never relaxes",
    "Has no effect",
    "Set to 1:30",
    "Cut short at 0:00 by the last resort",
    "Never relaxes",
  ]
}

test "a clause that keeps agents for Cree or French callers says what it does" {
  tab = open_tab("/")
  notes = css(".clause .hint")
  expect tab.texts(notes) == ["Keeps agents who speak Cree free for Cree callers."]
  tab.type("Requirement of clause 3", "not be kept for French callers")
  expect tab.texts(notes) == ["Keeps agents who speak French free for French callers."]
  tab.type("Requirement of clause 3", "be on fibre")
  expect tab.count(notes) == 0
}

test "a clause that's built on the page is the one that's replayed" {
  tab = open_tab("/")
  tab.click("Add clause")
  tab.click("Must be on fibre")
  expect tab.is_focused("Requirement of clause 5")
  tab.type("Requirement of clause 5", "live in the caller's region")
  tab.type("Callers of clause 5", "French calls")
  tab.type("Topic of clause 5", "claims")
  tab.type("Wait before clause 5 relaxes", "285")
  added = Clause { need: :local, language: :french, topic: :claims, hold: 285 }
  expect tab.texts(css(".figure")) == expected.headline(first_shift(), first_clauses() + [added])

  tab.type("Callers of clause 5", "all calls")
  widened = Clause { ..added, language: none }
  expect tab.texts(css(".figure")) == expected.headline(first_shift(), first_clauses() + [widened])
}

test "a clause that's made essential and back again keeps its wait" {
  tab = open_tab("/")
  var strict = first_clauses()
  strict[1].is_essential = true
  tab.click("Clause 2 is essential")
  expect tab.texts(css(".figure")) == expected.headline(first_shift(), strict)
  tab.click("Clause 2 is essential")
  expect tab.value(slider) == "30"
}

test "removing a clause leaves the others, and the other drafts" {
  tab = open_tab("/")
  tab.click("Remove clause 2")
  expect tab.texts(css(".when")) == ["Never relaxes", "Relaxes at 1:30", "Relaxes at 2:30"]
  expect tab.value("Requirement of clause 2") == "spare_cree"
  for _ in 0..3 { tab.click("Remove clause 1") }
  expect tab.is_visible("With no clauses, any agent may take any call.")
  expect tab.texts(css(".draft small")) == ["0 clauses", "3 clauses", "1 clause"]

  tab.click("Add clause")
  tab.click("Must speak the caller's language")
  expect tab.is_checked("Clause 1 is essential")
}

test "a double click on Remove takes just that clause" {
  tab = open_tab("/")
  tab.click("Draft B: Hold out for the best")
  tab.double_click("Remove clause 1")
  expect tab.texts(css(".when")) == ["Never relaxes", "Relaxes at 2:00"]
  expect tab.value("Requirement of clause 1") == "specialist"
  expect tab.value("Requirement of clause 2") == "no_satellite"
  tab.click("Undo")
  expect tab.value("Requirement of clause 1") == "language" and tab.is_disabled("Undo")
}

// The list is long enough to scroll, so at its end the cards above move down under the pointer.
test "a double click on any Remove saves just what one click would, whatever moves into its place" {
  set_time_limit(120s)
  var workspace = small
  workspace.draft().clauses = (Need.all[..] + [Need.fibre]).map(need => Clause { need })
  tab = open_on(workspace, window: (1280, 720))
  expect tab.bounding_box("Remove clause 10").y > 720

  place = each(0..10)
  tab.double_click("Remove clause {place + 1}")
  workspace.draft().clauses.remove(place)
  expect stored_text(tab) == json.encode(workspace)
}

test "two separate presses of Remove take two clauses" {
  tab = open_tab("/")
  if each(true, false) {
    for _ in 0..2 { tab.click("Remove clause 1") }
  } else {
    tab.focus("Remove clause 1")
    for _ in 0..2 { tab.press("enter") }
  }

  expect tab.texts(css(".when")) == ["Relaxes at 1:30", "Relaxes at 2:30"]
}
