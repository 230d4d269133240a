import test_tabs { BrowserTab, css, open_tab }
import ../expected { first_clauses, first_shift }
import ../helpers {
  answered, open_on_text, open_relaxed, resort_of, resort_slider, store_text, stored_text,
  try_again,
}

with test_tabs

test "it's off in the examples, and is switched on for just the chosen draft" {
  tab = open_tab("/")
  expect not tab.is_checked("Last resort") and resort_of(tab) == "Off"
  tab.click("Last resort")
  expect tab.is_checked("Last resort") and resort_of(tab) == "At 2:00"
  for other in ["Draft B: Hold out for the best", "Draft C: Anyone who's free"] {
    tab.click(other)
    expect not tab.is_checked("Last resort") and tab.count(resort_slider) == 0
  }
}

test "it goes from 0:00 to 5:00 in five-second steps, and always starts at 2:00" {
  tab = open_tab("/")
  tab.click("Last resort")
  for (pressed, shown) in [("right", "At 2:05"), ("home", "At 0:00"), ("end", "At 5:00")] {
    tab.press_in(resort_slider, pressed)
    expect resort_of(tab) == shown
  }

  for _ in 0..2 { tab.click("Last resort") }
  expect resort_of(tab) == "At 2:00"
}

test "a workspace from before there was one keeps its drafts and targets, and has none" {
  tab = open_on_text(
    `{"drafts":[{"name":"Hiver","clauses":[{"need":"fibre","hold":200}]}],"targets":[{"overwork":3}]}`
  )
  tab.click("Targets")
  expect tab.texts(css(".draft-name, .when")) == ["Hiver", "Relaxes at 3:20"]
  expect tab.count(css(".target")) == 1 and tab.value("Mornings of target 1") == "3"
  expect resort_of(tab) == "Off"
}

// Answered, abandoned, still waiting, the median wait and the calls in the wrong language.
fn figures(tab: BrowserTab) -> List<Text> {
  compared = tab.texts(css("td:nth-child(2) .amount"))
  expect tab.texts(css(".figure"))[..4] == compared[..4]
  compared[..4] + [compared[8]]
}

test "the figures follow it" {
  tab = open_relaxed()
  tab.click("Compare drafts")
  expect figures(tab) == ["373", "14", "0", "0:45", "2"]
  tab.click("Last resort")
  expect figures(tab) == ["377", "10", "0", "0:47", "33"]
  tab.type(resort_slider, "90")
  expect figures(tab) == ["375", "12", "0", "0:46", "45"]
  tab.type(resort_slider, "0")
  expect figures(tab) == ["375", "12", "0", "0:23", "123"]
  expect tab.texts(css(".figure")) == expected.headline(first_shift(), [])
  tab.type(resort_slider, "300")
  expect figures(tab) == ["373", "14", "0", "0:45", "2"]
}

test "a draft is compared with its own last resort while another is chosen" {
  tab = open_relaxed(last_resort: 90)
  tab.click("Compare drafts")
  amounts = tab.texts(css(".amount"))
  tab.click("Draft B: Hold out for the best")
  expect tab.texts(css(".amount")) == amounts
}

test "an essential language outlasts it" {
  tab = open_tab("/")
  tab.click("Compare drafts")
  tab.click("Last resort")
  tab.type(resort_slider, "0")
  expect tab.texts(css(".figure")) == expected.headline(first_shift(), first_clauses()[..1])
  expect figures(tab)[4] == "0" and tab.count(css(".alert.warning")) == 0
}

test "switching it is a step to undo and redo, and off can be undone to the wait that was set" {
  tab = open_tab("/")
  tab.click("Last resort")
  tab.type(resort_slider, "45")
  tab.click("Last resort")
  for shown in ["At 0:45", "At 2:00", "Off"] {
    tab.click("Undo")
    expect resort_of(tab) == shown
  }

  expect tab.is_disabled("Undo")
  tab.click("Redo")
  expect resort_of(tab) == "At 2:00"
}

test "setting it in a second tab stops a Rename, and both tabs keep it through a reload" {
  first = open_relaxed()
  first.click("Rename draft")
  first.type("Name of the draft", "Hiver")
  second = open_tab("/")
  second.click("Last resort")
  second.type(resort_slider, "90")
  first.click("Rename")
  expect first.is_visible(try_again)
  for tab in [first, second] {
    for _ in 0..2 {
      expect tab.texts(css(".draft-name"))[0] == "Widen in steps"
      expect resort_of(tab) == "At 1:30" and answered(tab) == "375"
      tab.reload()
    }
  }
}

test "a tab that missed its being switched off doesn't slide it back on" {
  tab = open_tab("/")
  tab.click("Last resort")
  store_text(tab, "\{}", is_heard: false)
  tab.press_in(resort_slider, "right")
  expect resort_of(tab) == "Off" and stored_text(tab) == "\{}"
}

test "the help explains it" {
  tab = open_tab("/")
  tab.click("How it works")
  expect tab.has_text(css("dialog"), "Last resort. Once a caller's whole wait reaches it")
}
