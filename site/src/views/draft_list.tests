import test_tabs { BrowserTab, css, open_tab }
import ../helpers { chosen_name, delete_chosen, enter, stored_text, try_again }

with test_tabs

test "a duplicate starts with the same results, and is edited by itself" {
  tab = open_tab("/")
  figures = tab.texts(css(".figure"))
  tab.click("Duplicate")
  expect chosen_name(tab) == "Widen in steps (copy)"
  expect tab.texts(css(".figure")) == figures
  tab.click("Remove clause 2")
  expect tab.texts(css(".draft small")) == ["4 clauses", "3 clauses", "1 clause", "3 clauses"]
  for _ in 0..2 { tab.click("Duplicate") }
  expect tab.is_disabled("Duplicate")
}

test "a name can't be blank, and one that's abandoned is forgotten" {
  tab = open_tab("/")
  tab.click("Rename draft")
  enter(tab, "Name of the draft", "  ")
  expect tab.is_disabled("Rename")
  tab.press("escape")
  tab.click("Rename draft")
  expect tab.value("Name of the draft") == "Widen in steps"
  enter(tab, "Name of the draft", " Hiver ")
  expect tab.is_visible("Draft A: Hiver")
}

test "a new name goes to the draft that it was typed for, though another tab has chosen another" {
  first = open_tab("/")
  first.click("Rename draft")
  first.type("Name of the draft", "Hiver")
  open_tab("/").click("Draft B: Hold out for the best")
  first.click("Rename")
  expect first.texts(css(".draft-name")) == ["Hiver", "Hold out for the best", "Anyone who's free"]
}

test "deleting a draft chooses its neighbor, until one is left" {
  tab = open_tab("/")
  tab.click("Draft B: Hold out for the best")
  delete_chosen(tab)
  expect chosen_name(tab) == "Anyone who's free"
  delete_chosen(tab)
  expect tab.texts(css(".draft-name")) == ["Widen in steps"] and tab.is_disabled("Delete draft")
}

// D and E have the same name, and D is chosen. Only E has three clauses.
fn open_with_twins() -> BrowserTab {
  tab = open_tab("/")
  tab.click("Duplicate")
  tab.click("Draft A: Widen in steps")
  tab.click("Duplicate")
  tab.click("Remove clause 4")
  tab.click("Draft D: Widen in steps (copy)")
  tab
}

fn copies(tab: BrowserTab) -> List<Text> { tab.texts(css(".draft-name, .draft small"))[6..] }

test "a new name doesn't go to the twin of a draft that another tab has deleted" {
  tab = open_with_twins()
  tab.click("Rename draft")
  tab.type("Name of the draft", "Hiver")
  delete_chosen(open_tab("/"))
  tab.click("Rename")
  expect copies(tab) == ["Widen in steps (copy)", "3 clauses"]
  expect tab.is_visible(try_again)
}

test "a new name goes to the twin that it was typed for, if another tab only chooses a draft" {
  tab = open_with_twins()
  tab.click("Rename draft")
  tab.type("Name of the draft", "Hiver")
  open_tab("/").click("Draft B: Hold out for the best")
  tab.click("Rename")
  expect copies(tab) == ["Hiver", "4 clauses", "Widen in steps (copy)", "3 clauses"]
}

test "a double click on Delete only asks, and a deletion that's confirmed is one step to undo" {
  tab = open_tab("/")
  names = tab.texts(css(".draft-name"))
  tab.double_click("Delete draft")
  expect tab.count(css(".draft")) == 3
  expect tab.has_text(css("dialog"), "Widen in steps")
  tab.click("Cancel")
  expect tab.texts(css(".draft-name")) == names and tab.is_disabled("Undo")

  delete_chosen(tab)
  expect tab.texts(css(".draft-name")) == ["Hold out for the best", "Anyone who's free"]
  tab.click("Undo")
  expect tab.texts(css(".draft-name")) == names and tab.is_disabled("Undo")
}

test "Cancel, Escape or a second Enter deletes nothing, and leaves Undo and Redo as they were" {
  tab = open_tab("/")
  tab.click("Duplicate")
  tab.click("Undo")
  saved = stored_text(tab)
  tab.press_in("Delete draft", "enter")
  expect tab.is_visible("Delete draft A, “Widen in steps”?")
  if each(true, false) { tab.click("Cancel") } else { tab.press(each("escape", "enter")) }
  expect tab.count(css("dialog")) == 0 and stored_text(tab) == saved
  expect tab.is_disabled("Undo") and tab.is_enabled("Redo")
}

test "Delete doesn't take the twin of a draft that another tab has deleted" {
  tab = open_with_twins()
  tab.click("Delete draft")
  delete_chosen(open_tab("/"))
  tab.click("Delete")
  expect copies(tab) == ["Widen in steps (copy)", "3 clauses"]
  expect tab.is_visible(try_again)
}

test "Delete takes the draft that it asked about, and leaves another tab's choice alone" {
  tab = open_with_twins()
  tab.click("Delete draft")
  open_tab("/").click("Draft B: Hold out for the best")
  expect tab.is_visible("Delete draft D, “Widen in steps (copy)”?")
  tab.click("Delete")
  expect copies(tab) == ["Widen in steps (copy)", "3 clauses"]
  expect chosen_name(tab) == "Hold out for the best"
}
