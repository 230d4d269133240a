// What becomes of edits that a tab couldn't save.
import test_tabs { BrowserTab, css, open_blank_tab, open_tab, wait }
import ./plan { slider, try_again }

with test_tabs

const dropped = "Your unsaved edits were dropped because another tab changed the workspace. Undo can't bring them back."

fn says_it_cannot_save(tab: BrowserTab) -> Bool {
  tab.count(css("[role=alert]"), showing: "Your changes couldn't be saved on this device.") > 0
}

// The chosen draft's letter, the number of drafts, and the answered and abandoned calls.
fn summary(tab: BrowserTab) -> Text {
  letter = tab.texts(css(".draft[aria-pressed=true] .token"))[0]
  "{letter} of {tab.count(css(".draft"))}: {tab.texts(css(".figure"))[..2].join(", ")}"
}

// Draft A's clause 2 is saved at 0:45, and its copy, D, isn't saved. There's room again.
fn open_with_unsaved_copy() -> BrowserTab {
  tab = open_tab("/")
  tab.type(slider, "45")
  tab.set_storage_full(true)
  tab.click("Duplicate")
  expect summary(tab) == "D of 4: 371, 16" and says_it_cannot_save(tab)
  tab.set_storage_full(false)
  tab
}

type Attention = shown | hidden | frozen

// A tab can't be frozen here. So its second tab is in another browser, and what that one saves is
// carried over unheard.
fn in_second_tab(first: BrowserTab, attention: Attention, steps: fn(BrowserTab)) {
  second = open_blank_tab(browser: if attention == :frozen { "other" } else { "tab" })
  if attention == :frozen {
    second.store(:local, "workspace", first.stored(:local, "workspace"))
  }

  if attention == :hidden { first.hide() }
  second.visit("/")
  expect summary(second) == "A of 3: 371, 16"
  steps(second)
  match attention {
    :shown => {}
    :hidden => first.show()
    :frozen => first.store(:local, "workspace", second.stored(:local, "workspace"), is_heard: false)
  }
}

fn expect_everywhere(tabs: [BrowserTab], wanted: Str) {
  for tab in tabs {
    expect summary(tab) == wanted and not says_it_cannot_save(tab)
    tab.reload()
    expect summary(tab) == wanted
  }
}

test "unsaved edits outlast another tab's choice of draft, and the next edit saves them" {
  set_time_limit(120s)
  first = open_with_unsaved_copy()
  in_second_tab(first, each(Attention.shown, :hidden, :frozen), second => {
    second.click("Draft B: Hold out for the best")
  })

  watching = open_tab("/")
  expect summary(first) == "D of 4: 371, 16" and says_it_cannot_save(first)
  first.type(slider, "60")
  expect not first.is_visible(try_again) and not first.is_visible(dropped)
  expect_everywhere([first, watching], "D of 4: 370, 17")
  first.click("Draft A: Widen in steps")
  expect first.value(slider) == "45"
}

test "another tab's saved edit wins over unsaved ones, and their tab says so and saves again" {
  set_time_limit(120s)
  first = open_with_unsaved_copy()
  attention = each(Attention.shown, :hidden, :frozen)
  in_second_tab(first, attention, second => second.type(slider, "60"))
  if attention == :frozen { first.click("Remove clause 4") }
  expect summary(first) == "A of 3: 370, 17" and first.count(css(".clause")) == 4
  expect not says_it_cannot_save(first) and first.is_disabled("Undo")

  // Nobody may be looking at this tab, so it goes on saying so.
  wait(10m)
  expect first.is_visible(dropped)
  watching = open_tab("/")
  first.type(slider, "75")
  expect_everywhere([first, watching], "A of 3: 369, 18")
}

test "with no second tab, the next edit saves them" {
  tab = open_with_unsaved_copy()
  tab.type(slider, "60")
  expect_everywhere([tab], "D of 4: 370, 17")
}
