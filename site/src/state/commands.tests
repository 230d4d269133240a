import test_tabs { css, open_tab }

with test_tabs

test "the keys step the replay, from any screen, and never past its ends" {
  tab = open_tab("/")
  tab.click("Who may answer")
  tab.press("l")
  expect tab.texts(css(".clock")) == ["9:27:35"]
  tab.type("Time in the shift", "3")
  tab.press("j")
  expect tab.texts(css(".clock")) == ["8:00:00"]
  tab.press("k")
  expect tab.is_visible("Pause")
}

test "the keys undo and redo, but not from behind the help" {
  tab = open_tab("/")
  tab.click("Remove clause 4")
  tab.click("How it works")
  tab.press("control+z")
  tab.click("Close")
  expect tab.count(css(".clause")) == 3
  tab.press("control+z")
  expect tab.count(css(".clause")) == 4
  tab.press("control+shift+z")
  expect tab.count(css(".clause")) == 3
}
