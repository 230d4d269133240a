import test_tabs { BrowserTab, css, open_tab }

with test_tabs

// With a minute's rest essential, the queue is long from 8:50 on.
fn open_in_rush(width: Int, height: Int) -> BrowserTab {
  tab = open_tab("/")
  tab.resize(width, height)
  tab.click("Draft C: Anyone who's free")
  tab.type("Requirement of clause 1", "have had a minute's rest")
  tab.type("Time in the shift", "3000")
  tab
}

fn is_picked_chip_whole(tab: BrowserTab) -> Bool {
  chip = tab.bounding_box(css(".caller[aria-pressed=true]"))
  box = tab.bounding_box(css(".callers"))
  box.y <= chip.y and chip.y + chip.height <= box.y + box.height
}

test "the ninth chip is in view when Next holdup picks it" {
  tab = open_in_rush(1440, 900)
  for _ in 0..2 { tab.click("Next holdup") }
  expect tab.texts(css(".clock, h3")) == ["8:50:01", "9 waiting", "Why is call 100 waiting?"]
  expect is_picked_chip_whole(tab)
}

// On the phone and in the short window, some of the queue's box is below the window's edge.
test "each chip that's picked is whole in its box, and nothing else has moved" {
  set_time_limit(120s)
  (width, height) = each((1440, 900), (1280, 450), (360, 740))
  tab = open_in_rush(width, height)
  tab.click("Replay")
  places = tab.bounding_boxes(css("h1, .clock, .callers"))
  for _ in 0..8 {
    tab.press("n")
    expect is_picked_chip_whole(tab)
    expect tab.bounding_boxes(css("h1, .clock, .callers")) == places
  }

  // The box now has to scroll back up, to the first chip of all.
  tab.type("Time in the shift", "3001")
  tab.click(css(".caller:last-child"))
  tab.fire_event(css(".caller:first-child"), "click")
  expect tab.is_visible("Why is call 92 waiting?") and is_picked_chip_whole(tab)
}

test "a chip that's picked from another screen is whole too" {
  set_time_limit(120s)
  tab = open_in_rush(1440, 900)
  tab.click("Next holdup")
  tab.click("Who waits")
  if each(true, false) { tab.press("n") } else { tab.click(css(".dot[aria-label='Call 100']")) }
  expect tab.is_visible("Why is call 100 waiting?") and is_picked_chip_whole(tab)
}

test "the chip that's picked has the number of the call that's explained" {
  tab = open_tab("/")
  expect tab.texts(css(".caller[aria-pressed=true] .caller-number")) == ["Call 199"]
  expect tab.is_visible("Why is call 199 waiting?")
}

test "a chip has room for all that it says" {
  set_time_limit(120s)
  tab = open_tab("/")
  expect tab.texts(css(".caller-kind")).has("English · roadside")
  for width in [1440, 1280, 360] {
    tab.resize(width, 720)
    expect not tab.overflows_horizontally(css(".caller"))
  }
}
