// What becomes of edits that a tab couldn't save.
import random
import test_tabs { BrowserTab, css, open_blank_tab, open_tab, wait }
import ../helpers { open_on, slider, small, store, store_text, stored, stored_text, try_again }
import ../rules/workspace { Workspace }

with test_tabs

const dropped = "Your unsaved edits were dropped because another tab changed the workspace. Undo can't bring them back."

fn says_it_cannot_save(tab: BrowserTab) -> Bool {
  tab.count(css("[role=alert]"), showing: "Your changes couldn't be saved on this device.") > 0
}

// The chosen draft's letter, the number of drafts, and the answered and abandoned calls.
fn summary(tab: BrowserTab) -> Text {
  letter = tab.texts(css(".draft[aria-pressed=true] .token"))[0]
  "{letter} of {tab.count(css(".draft"))}: {tab.texts(css(".figure"))[..2].join(", ")}"
}

// Draft A's clause 2 is saved at 0:45, and its copy, D, isn't saved. There's room again.
fn open_with_unsaved_copy() -> BrowserTab {
  tab = open_tab("/")
  tab.type(slider, "45")
  tab.set_storage_full(true)
  tab.click("Duplicate")
  expect summary(tab) == "D of 4: 371, 16" and says_it_cannot_save(tab)
  tab.set_storage_full(false)
  tab
}

type Attention = shown | hidden | frozen

// A tab can't be frozen here. So its second tab is in another browser, and what that one saves is
// carried over unheard.
fn in_second_tab(first: BrowserTab, attention: Attention, steps: fn(BrowserTab)) {
  second = open_blank_tab(browser: if attention == :frozen { "other" } else { "tab" })
  if attention == :frozen { store_text(second, stored_text(first)) }

  if attention == :hidden { first.hide() }
  second.visit("/")
  expect summary(second) == "A of 3: 371, 16"
  steps(second)
  match attention {
    :shown => {}
    :hidden => first.show()
    :frozen => store_text(first, stored_text(second), is_heard: false)
  }
}

fn expect_everywhere(tabs: [BrowserTab], wanted: Str) {
  for tab in tabs {
    expect summary(tab) == wanted and not says_it_cannot_save(tab)
    tab.reload()
    expect summary(tab) == wanted
  }
}

test "unsaved edits outlast another tab's choice of draft, and the next edit saves them" {
  set_time_limit(120s)
  first = open_with_unsaved_copy()
  in_second_tab(first, each(Attention.shown, :hidden, :frozen), second => {
    second.click("Draft B: Hold out for the best")
  })

  watching = open_tab("/")
  expect summary(first) == "D of 4: 371, 16" and says_it_cannot_save(first)
  first.type(slider, "60")
  expect not first.is_visible(try_again) and not first.is_visible(dropped)
  expect_everywhere([first, watching], "D of 4: 370, 17")
  first.click("Draft A: Widen in steps")
  expect first.value(slider) == "45"
}

test "another tab's saved edit wins over unsaved ones, and their tab says so and saves again" {
  set_time_limit(120s)
  first = open_with_unsaved_copy()
  attention = each(Attention.shown, :hidden, :frozen)
  in_second_tab(first, attention, second => second.type(slider, "60"))
  if attention == :frozen { first.click("Remove clause 4") }
  expect summary(first) == "A of 3: 370, 17" and first.count(css(".clause")) == 4
  expect not says_it_cannot_save(first) and first.is_disabled("Undo")

  // Nobody may be looking at this tab, so it goes on saying so.
  wait(10m)
  expect first.is_visible(dropped)
  watching = open_tab("/")
  first.type(slider, "75")
  expect_everywhere([first, watching], "A of 3: 369, 18")
}

test "with no second tab, the next edit saves them" {
  tab = open_with_unsaved_copy()
  tab.type(slider, "60")
  expect_everywhere([tab], "D of 4: 370, 17")
}

test "edits that a full device can't save are kept, and saved once there's room" {
  tab = open_tab("/")
  tab.set_storage_full(true)
  tab.click("Duplicate")
  tab.click("Remove clause 4")
  tab.hide()
  tab.show()
  tab.click("Rename draft")
  tab.type("Name of the draft", "Hiver")
  tab.click("Rename")
  expect tab.has_text(css("[role=alert]"), "couldn't be saved")
  tab.set_storage_full(false)
  tab.click("Remove clause 3")
  tab.reload()
  expect tab.texts(css(".draft small")) == ["4 clauses", "3 clauses", "1 clause", "2 clauses"]
  expect tab.is_visible("Draft D: Hiver")
}

test "of two tabs with unsaved edits, the first to save wins" {
  (first, second) = (open_tab("/"), open_tab("/"))
  for tab in [first, second] { tab.set_storage_full(true) }
  first.click("Duplicate")
  second.type(slider, "60")
  for tab in [first, second] { tab.set_storage_full(false) }
  second.type(slider, "75")
  expect first.is_visible(dropped) and not second.is_visible(dropped)
  expect_everywhere([first, second], "A of 3: 369, 18")
}

test "Undo doesn't erase another tab's edit that's just like the unsaved one" {
  first = open_with_unsaved_copy()
  in_second_tab(first, :frozen, second => second.click("Duplicate"))
  first.click("Undo")
  expect first.is_visible(dropped) and first.is_disabled("Undo")
  expect_everywhere([first], "D of 4: 371, 16")
}

test "a dialog about an unsaved draft changes nothing once another tab's edit has won" {
  tab = open_with_unsaved_copy()
  tab.click("Delete draft")
  store_text(tab, `{"seed":2}`, is_heard: each(true, false))
  tab.click("Delete")
  expect tab.is_visible(dropped) and tab.is_visible(try_again)
  expect tab.count(css(".draft")) == 3 and stored_text(tab) == `{"seed":2}`
}

test "unsaved edits outlast storage that's cleared to make room, or is damaged" {
  tab = open_with_unsaved_copy()
  text: Str? = if each(true, false) { "[" } else { none }
  store_text(tab, text, is_heard: each(true, false))
  tab.type(slider, "60")
  expect not tab.is_visible(dropped) and tab.stored(:local, "workspace.unread") == text
  expect_everywhere([tab], "D of 4: 370, 17")
}

test "an edit that changes nothing still saves them" {
  tab = open_with_unsaved_copy()
  tab.click("Rename draft")
  tab.click("Rename")
  expect_everywhere([tab], "D of 4: 371, 16")
}

test "a notice that was dismissed comes back if saving fails again after catching up" {
  tab = open_with_unsaved_copy()
  tab.click("Dismiss")
  expect not says_it_cannot_save(tab)
  store_text(tab, `{"seed":2}`)
  tab.set_storage_full(true)
  tab.click("Duplicate")
  expect says_it_cannot_save(tab)
}

test "on a phone, the word of dropped edits doesn't cover a later notice" {
  set_time_limit(120s)
  tab = open_with_unsaved_copy()
  tab.resize(360, 700)
  store_text(tab, `{"seed":2}`)
  tab.set_storage_full(true)
  tab.click("Duplicate")
  toast = tab.bounding_box(css("[data-kind=warning]"))
  expect not toast.overlaps(tab.bounding_box(css(".save-notice")))
}

// The morning's number stands for all of the work, since New calls is the only edit that's made.
data Version { morning_number: Int = 1, chosen: Size = 0 }

// A plain account of one tab and the storage. `seen` is what the tab last knew to be saved.
data Account {
  saved: Version = Version {},
  seen: Version = Version {},
  shown: Version = Version {},
  to_undo: List<Int> = [],
  is_full: Bool = false,
  has_dropped: Bool = false,
}

fn Account.catch_up(edit self) {
  has_edits = @shown.morning_number != @seen.morning_number
  if @saved.morning_number != @seen.morning_number {
    @has_dropped = has_edits
    @shown = @saved
    @to_undo = []
  } else if @saved != @seen and not has_edits {
    @shown = @saved
  }

  @seen = @saved
}

// Returns false if the tab refuses, and catches up instead.
fn Account.go_to(edit self, take wanted: Version) -> Bool {
  before = @shown
  @catch_up()
  if @shown != before { return false }
  @shown = wanted
  if not @is_full {
    @saved = wanted
    @seen = wanted
  }

  true
}

type Move = new_calls | choose | undo | fill_or_free | wake | other_edits | other_chooses

// The other tab's edits go to the next thousand, which this tab's edits never reach.
fn make_move(tab: BrowserTab, edit account: Account, move: Move, draft: Size, is_heard: Bool) {
  shown = account.shown
  match move {
    :new_calls => {
      tab.click("New calls")
      if account.go_to(Version { ..shown, morning_number: shown.morning_number + 1 }) {
        account.to_undo.push(shown.morning_number)
      }
    }
    :choose => {
      tab.click(css(".draft:nth-child({draft + 1})"))
      _ = account.go_to(Version { ..shown, chosen: draft })
    }
    :undo => {
      morning_number = account.to_undo.last() else return
      tab.click("Undo")
      if account.go_to(Version { ..shown, morning_number }) { _ = account.to_undo.pop() }
    }
    :fill_or_free => {
      account.is_full = not account.is_full
      tab.set_storage_full(account.is_full)
    }
    :wake => {
      tab.hide()
      tab.show()
      account.catch_up()
    }
    :other_edits | :other_chooses => {
      if move == :other_edits {
        account.saved.morning_number = account.saved.morning_number / 1000 * 1000 + 1000
      } else {
        account.saved.chosen = (account.saved.chosen + 1) % 3
      }

      newer = Workspace {
        ..small,
        morning_number: account.saved.morning_number,
        chosen: account.saved.chosen,
      }

      store(tab, newer, is_heard: is_heard)
      if is_heard { account.catch_up() }
    }
  }
}

test "in any order of edits, full storage and another tab's saves, no work is lost unsaid" {
  set_time_limit(5m)
  tab = open_on(small)
  tab.click("Who may answer")
  var rng = random.new(each(1, 2, 3)), account = Account {}, others_edits = 0, drops = 0
  moves = List.filled(3, Move.new_calls) + Move.all
  for _ in 0..200 {
    move = moves[rng.below(moves.size)]
    make_move(tab, edit account, move, rng.below(3), is_heard: rng.below(2) == 0)

    // Whatever the account says, the other tab's latest edit is never overwritten.
    if move == :other_edits { others_edits += 1 }
    saved = stored(tab)
    expect saved.morning_number / 1000 == others_edits

    expect Version { morning_number: saved.morning_number, chosen: saved.chosen } == account.saved
    letter = ["A", "B", "C"][account.shown.chosen]
    expect tab.texts(css(".whose b"))
      == ["Draft {letter} on morning {account.shown.morning_number}"]
    expect says_it_cannot_save(tab) == (account.shown != account.seen)
    expect tab.is_enabled("Undo") == not account.to_undo.is_empty()
    expect tab.is_visible(dropped) == account.has_dropped
    if account.has_dropped {
      drops += 1
      account.has_dropped = false

      // Once any request to try again has gone, this is the only toast.
      wait(10s)
      tab.click(css("[data-kind=warning] button"))
    }
  }

  expect drops > 0
}
