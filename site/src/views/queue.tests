import test_tabs { BrowserTab, css, open_tab }

with test_tabs

// With a minute's rest essential, the queue is long from 8:50 on.
fn open_in_rush(width: Int, height: Int) -> BrowserTab {
  tab = open_tab("/")
  tab.resize(width, height)
  tab.click("Draft C: Anyone who's free")
  tab.type("Requirement of clause 1", "have had a minute's rest")
  tab.type("Time in the shift", "3000")
  tab
}

fn is_picked_chip_whole(tab: BrowserTab) -> Bool {
  chip = tab.bounding_box(css(".caller[aria-pressed=true]"))
  box = tab.bounding_box(css(".callers"))
  box.y <= chip.y and chip.y + chip.height <= box.y + box.height
}

test "the ninth chip is in view when Next holdup picks it" {
  tab = open_in_rush(1440, 900)
  for _ in 0..2 { tab.click("Next holdup") }
  expect tab.texts(css(".clock, h3")) == ["8:50:01", "9 waiting", "Why is call 100 waiting?"]
  expect is_picked_chip_whole(tab)
}
