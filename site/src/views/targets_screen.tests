import json
import test_tabs { BrowserTab, becomes_true, css, in_row, open_tab, role, wait }
import ../helpers {
  delete_chosen, enter, open_on, open_relaxed, resort_of, resort_slider, store, store_text,
  stored_text,
}
import ../rules/drafts { Draft }
import ../rules/workspace { Workspace }

with test_tabs

fn finish(tab: BrowserTab) {
  expect becomes_true(5s, () => tab.count(css("progress")) == 0)
}

fn open_judged(morning_kind: Str = "Ordinary Tuesday") -> BrowserTab {
  tab = open_tab("/")
  tab.type("Morning", morning_kind)
  tab.click("Targets")
  finish(tab)
  tab
}

fn cell_at(target: Int, draft: Char) -> Text {
  "#targets tbody tr:nth-child({target}) > :nth-child({Int(draft) - Int('A') + 2})"
}

fn cell(tab: BrowserTab, target: Int, draft: Char) -> Text {
  tab.texts(css("{cell_at(target, draft)} :is(.verdict, .result, .counts, .met-on, .worst)"))
    .join(", ")
}

fn column_of(tab: BrowserTab, draft: Char) -> List<Text> {
  List.filled_by(tab.count(css(".target")), place => cell(tab, place + 1, draft))
}

fn scores(tab: BrowserTab) -> List<Text> { tab.texts(css(".standing")) }

const first_a: List<Text> = [
  "Met, 73.9%, 5680 of 7679, met on 14 of 20, worst: morning 7",
  "Met, 8.4%, 182 of 2168, met on 14 of 20, worst: morning 2",
  "Missed, 13.3%, 91 of 688, met on 9 of 20, worst: morning 14",
  "Missed, Luc, overworked on 20, worst: morning 13",
]

const first_b: List<Text> = [
  "Missed, 50.8%, 3903 of 7679, met on 0 of 20, worst: morning 7",
  "Missed, 41.1%, 889 of 2168, met on 0 of 20, worst: morning 8",
  "Missed, 46.6%, 320 of 688, met on 0 of 20, worst: morning 8",
  "Missed, Luc, overworked on 20, worst: morning 4",
]

const first_c: List<Text> = [
  "Met, 72.6%, 5576 of 7679, met on 13 of 20, worst: morning 7",
  "Met, 9.4%, 202 of 2168, met on 14 of 20, worst: morning 2",
  "Missed, 16.0%, 110 of 688, met on 5 of 20, worst: morning 14",
  "Missed, Odile, overworked on 16, worst: morning 7",
]

fn expect_first_table(tab: BrowserTab) {
  expect scores(tab) == ["Meets 2 of 4", "Meets 0 of 4", "Meets 2 of 4"]
  expect ['A', 'B', 'C'].map(draft => column_of(tab, draft)) == [first_a, first_b, first_c]
}

test "a first visit judges three drafts, whichever morning and draft are on show" {
  set_time_limit(120s)
  tab = open_judged()
  expect_first_table(tab)
  expect tab.count(css("{cell_at(3, 'A')} .strip i")) == 20
  expect tab.count(css("{cell_at(3, 'A')} .mark-met")) == 9
  expect tab.count(css("{cell_at(4, 'C')} .mark-overworked")) == 16

  // None of these needs a new wait.
  tab.click("New calls")
  expect tab.is_visible("Morning 2") and tab.is_visible("of 421 calls")
  expect_first_table(tab)
  tab.click("Draft B: Hold out for the best")
  expect_first_table(tab)
  tab.click("Duplicate")
  expect column_of(tab, 'D') == first_b
}

// This is the worked example in README.md.
test "keeping agents for French callers helps them, and meets one more target" {
  set_time_limit(120s)
  tab = open_tab("/")
  french = css("#groups tr:nth-child(2) td")
  tab.click("Who waits")
  before = tab.texts(css(".figure"))
  expect before[..2] == ["373", "14"] and before[4] == "2"
  expect tab.texts(french)[..4] == ["French", "112", "102", "10 (8.9%)"]
  tab.click("Targets")
  finish(tab)
  expect scores(tab)[0] == "Meets 2 of 4"

  tab.click("Add clause")
  tab.click("Must not be kept for French callers")
  expect tab.texts(css(".when"))[4] == "Relaxes at 1:00"
  after = tab.texts(css(".figure"))
  expect after[..2] == ["374", "13"] and after[4] == "0"
  tab.click("Who waits")
  expect tab.texts(french)[..4] == ["French", "112", "105", "7 (6.3%)"]
  tab.click("Targets")
  finish(tab)
  expect scores(tab)[0] == "Meets 3 of 4"
  expect cell(tab, 3, 'A').starts_with("Missed, 12.8%, 88 of 688,")
  expect cell(tab, 4, 'A').starts_with("Met, Luc, overworked on 7,")
}

fn strip_label(tab: BrowserTab, target: Int, draft: Char) -> Text? {
  tab.attribute(css("{cell_at(target, draft)} .strip"), "aria-label")
}

fn tip(tab: BrowserTab, target: Int, draft: Char, part: Str) -> Text? {
  tab.attribute(css("{cell_at(target, draft)} {part}"), "data-tip")
}

test "a strip and a worst morning are described in the words of their kind of target" {
  set_time_limit(120s)
  tab = open_judged()
  expect strip_label(tab, 1, 'A')
    == "Met on 1, 4, 5, 6, 9, 10, 11, 12, 13, 15, 16, 17, 19, 20. Missed on 2, 3, 7, 8, 14, 18."
  expect tip(tab, 1, 'A', ".strip i:nth-child(3)") == "Morning 3: Missed"
  expect tip(tab, 1, 'A', ".worst") == "Open Who waits for draft A on morning 7"
  expect strip_label(tab, 4, 'C')
    == "Not overworked on 3, 6, 14, 20. Overworked on 1, 2, 4, 5, 7, 8, 9, 10, 11, 12, 13, 15, 16, 17, 18, 19."
  expect tip(tab, 4, 'C', ".strip i:nth-child(3)") == "Morning 3: Not overworked"
  expect tip(tab, 4, 'C', ".worst") == "Open Who's overworked for draft C on morning 7"
}

test "an edit to a target is judged at once, by exact counts" {
  set_time_limit(120s)
  tab = open_judged()
  enter(tab, "Percentage of target 1", "74")
  expect cell(tab, 1, 'A').starts_with("Missed, 73.9%") and scores(tab)[0] == "Meets 1 of 4"
  tab.type("Wait of target 1", "0:30")
  expect cell(tab, 1, 'A').contains(" 3715 of 7679,")
  tab.type("Wait of target 1", "0:25")
  expect cell(tab, 1, 'A').contains(" 2402 of 7679,")
  enter(tab, "Percentage of target 3", "16")
  expect cell(tab, 3, 'C').starts_with("Met, 16.0%")
  enter(tab, "Mornings of target 4", "16")
  expect cell(tab, 4, 'C').starts_with("Met, Odile")
  enter(tab, "Mornings of target 4", "15")
  expect cell(tab, 4, 'C').starts_with("Missed, Odile")
}

test "an edit to a clause replays just its draft, and one to the team replays them all" {
  set_time_limit(120s)
  tab = open_judged()
  tab.type("Wait before clause 3 relaxes", "180")
  expect scores(tab) == ["Replayed 0 of 20", "Meets 0 of 4", "Meets 2 of 4"]
  expect column_of(tab, 'A') == ["", "", "", ""]
  finish(tab)
  expect cell(tab, 1, 'A').starts_with("Missed, 68.3%, 5246 of 7679,")
  expect cell(tab, 3, 'A').starts_with("Met, 9.1%, 62 of 688,")
  expect column_of(tab, 'B') == first_b and column_of(tab, 'C') == first_c

  tab.click("Undo")
  expect not tab.has_text(css("#targets"), "68.3%")
  tab.click("Team")
  tab.click("Dale speaks Cree")
  tab.click("Targets")
  expect tab.count(css(".result")) == 0
  finish(tab)
  expect scores(tab)[0] == "Meets 3 of 4" and scores(tab)[2] == "Meets 1 of 4"
  expect cell(tab, 3, 'A').starts_with("Met, 9.2%, 63 of 688,")
  expect cell(tab, 2, 'C').starts_with("Missed, 10.2%")
  expect cell(tab, 3, 'C').starts_with("Missed, 11.0%")
}

test "a draft with calls in the wrong language keeps its figures, and gets no verdicts" {
  set_time_limit(120s)
  tab = open_tab("/")
  tab.click("Clause 1 is essential")
  tab.click("Targets")
  finish(tab)
  expect scores(tab)[0] == "No verdicts: 1289 calls in the wrong language"
  expect cell(tab, 1, 'A') == "68.5%, 5265 of 7679, worst: morning 7"
  expect tab.count(css("#targets tr > :nth-child(2) .worst")) == 4
  expect cell(tab, 2, 'A').starts_with("3.3%") and cell(tab, 3, 'A').starts_with("2.8%")
  expect tab.count(css("#targets tr > :nth-child(2) :is(.verdict, .strip, .met-on)")) == 0
  expect column_of(tab, 'B') == first_b and column_of(tab, 'C') == first_c

  // The morning on show has no such call, but others of the twenty do.
  tab.type("Wait before clause 1 relaxes", "300")
  tab.type("Morning", "Quiet Sunday")
  tab.click("New calls")
  tab.click("Compare drafts")
  expect tab.count(css("td:nth-child(2) .best")) > 0
  tab.click("Targets")
  finish(tab)
  expect scores(tab)[0] == "No verdicts: 6 calls in the wrong language"
}

test "one call in the wrong language takes away the verdicts, though it isn't on the morning shown" {
  set_time_limit(120s)
  tab = open_judged(morning_kind: "Quiet Sunday")
  tab.click("Draft C: Anyone who's free")
  tab.click("Clause 1 is essential")
  tab.type("Wait before clause 1 relaxes", "300")
  finish(tab)
  expect scores(tab)[2] == "No verdicts: 4 calls in the wrong language"

  tab.click("Add clause")
  tab.click("Must speak the caller's language")
  tab.type("Topic of clause 2", "roadside")
  finish(tab)
  expect scores(tab)[2] == "No verdicts: 1 call in the wrong language"
  tab.click("Compare drafts")
  expect tab.is_visible("Morning 1") and tab.count(css(".left-out")) == 0
}

// Drags the slider leftward, a pixel at a time, until it shows this wait.
fn drag_last_resort_to(tab: BrowserTab, shown: Str) {
  var x = tab.bounding_box(resort_slider).width / 3
  tab.point_at(resort_slider, x, 8)
  tab.pointer_down()
  while resort_of(tab) != shown and x > 0 {
    x -= 1
    tab.point_at(resort_slider, x, 8)
  }

  tab.pointer_up()
}

test "each draft is judged with its own last resort, which is copied, and undone a drag at a time" {
  set_time_limit(5m)
  tab = open_relaxed()
  tab.click("Targets")
  finish(tab)
  expect cell(tab, 1, 'A').contains(" 5667 of 7679,")
  expect scores(tab)[0] == "No verdicts: 81 calls in the wrong language"

  tab.click("Last resort")
  expect column_of(tab, 'A') == ["", "", "", ""]
  finish(tab)
  original = column_of(tab, 'A')
  expect original[0].contains(" 5582 of 7679,")
  expect scores(tab)[0] == "No verdicts: 838 calls in the wrong language"

  tab.click("Duplicate")
  expect resort_of(tab) == "At 2:00" and column_of(tab, 'D') == original
  drag_last_resort_to(tab, "At 1:00")
  finish(tab)
  expect cell(tab, 1, 'D').contains(" 5089 of 7679,") and column_of(tab, 'A') == original
  expect scores(tab) == [
    "No verdicts: 838 calls in the wrong language",
    "Meets 0 of 4",
    "Meets 2 of 4",
    "No verdicts: 1287 calls in the wrong language",
  ]

  tab.click("Undo")
  expect resort_of(tab) == "At 2:00" and column_of(tab, 'D') == original
}

test "a quiet morning may have nobody overworked, and no calls of a kind" {
  set_time_limit(120s)
  tab = open_judged(morning_kind: "Quiet Sunday")
  expect scores(tab) == ["Meets 4 of 4", "Meets 1 of 4", "Meets 4 of 4"]
  expect ['A', 'C'].all(draft => cell(tab, 4, draft) == "Met, Nobody is ever overworked")
  expect tab.count(css("{cell_at(4, 'A')} .strip")) == 0

  tab.click("Add target")
  tab.click("Calls answered in time")
  enter(tab, "Percentage of target 5", "80")
  tab.type("Callers of target 5", "Cree calls")
  tab.type("Topic of target 5", "claims")
  tab.type("Wait of target 5", "1:00")
  expect cell(tab, 5, 'A') == "Met, 91.3%, 74 of 81, met on 15 of 19, worst: morning 5"
  expect cell(tab, 5, 'C') == "Missed, 74.0%, 60 of 81, met on 11 of 19, worst: morning 15"
  expect tab.count(css("{cell_at(5, 'A')} .mark-no_calls")) == 1
  tab.type("Topic of target 5", "roadside")
  expect cell(tab, 5, 'B') == "Missed, 0.0%, 0 of 169, met on 0 of 20, worst: morning 1"
}

// It's chosen before any morning is back, halfway, or while the last is being played.
test "no figure of one kind of morning shows once another is chosen, here or in a second tab" {
  set_time_limit(120s)
  (played, is_here) = each((0, true), (19, true), (10, false))
  tab = open_on(Workspace { drafts: drafts.examples[..1] })
  chooser = if is_here { tab } else { open_tab("/") }
  tab.click("Targets")
  wait(10ms * played + 1ms)
  expect scores(tab) == ["Replayed {played} of 20"]

  always(
    () => tab.texts(css(".result")).first() is none | some("31.9%"),
    () => {
      chooser.type("Morning", "Ice storm")
      expect scores(tab) == ["Replayed 0 of 20"]
      finish(tab)
    },
  )

  expect cell(tab, 1, 'A').starts_with("Missed, 31.9%, 3105 of 9732,")
}

test "figures go as soon as another tab edits their draft, and follow their draft if it moves" {
  set_time_limit(120s)
  tab = open_judged()
  other = open_tab("/")
  delete_chosen(other)
  expect column_of(tab, 'A') == first_b and column_of(tab, 'B') == first_c
  other.click("Remove clause 2")
  expect column_of(tab, 'A') == ["", "", "", ""] and column_of(tab, 'B') == first_c
}

test "nothing is replayed while another screen is on show, and it goes on from where it was" {
  tab = open_tab("/")
  wait(1s)
  tab.click("Targets")
  expect scores(tab)[0] == "Replayed 0 of 20"
  wait(25ms)
  tab.click("Team")
  wait(1s)
  tab.click("Targets")
  expect scores(tab) == List.filled(3, "Replayed 2 of 20")
  expect tab.attribute(role(:progressbar, "Mornings replayed for draft B"), "value") == "2"
}

fn press_worst(tab: BrowserTab, target: Int, draft: Char) {
  tab.click(css("{cell_at(target, draft)} .worst"))
}

fn screen_draft_and_morning(tab: BrowserTab) -> List<Text> {
  [
    "[role=tab][aria-selected=true]",
    ".draft[aria-pressed=true] .token",
    ".morning-number",
  ].flat_map(selector => tab.texts(css(selector)))
}

test "a worst morning opens for its own draft, and is one step to undo" {
  set_time_limit(120s)
  tab = open_judged()
  tab.click("Draft C: Anyone who's free")
  press_worst(tab, 3, 'A')
  expect screen_draft_and_morning(tab) == ["Who waits", "A", "Morning 14"]
    and tab.is_visible("of 383 calls")
  expect tab.texts(css("#groups tr:nth-child(3) td"))[..4] == ["Cree", "41", "26", "15 (36.6%)"]
  tab.click("Undo")
  expect screen_draft_and_morning(tab) == ["Who waits", "A", "Morning 1"]
    and tab.is_disabled("Undo")

  tab.click("Targets")
  expect_first_table(tab)
  press_worst(tab, 4, 'C')
  expect screen_draft_and_morning(tab) == ["Who's overworked", "C", "Morning 7"]
  expect tab.texts(in_row("Odile", css(".percent b"))) == ["94%"]

  // The morning stays the same here, so there's no second step.
  tab.click("Targets")
  press_worst(tab, 1, 'B')
  expect screen_draft_and_morning(tab) == ["Who waits", "B", "Morning 7"]
  tab.click("Undo")
  expect tab.is_visible("Morning 1") and tab.is_disabled("Undo")
}

test "a tab that missed the deletion of a draft doesn't open another draft's morning for it" {
  set_time_limit(120s)
  tab = open_judged(morning_kind: "Quiet Sunday")
  newer = Workspace { drafts: drafts.examples[1..], morning_kind: :quiet }
  store(tab, newer, is_heard: false)
  press_worst(tab, 1, 'A')
  expect screen_draft_and_morning(tab) == ["Targets", "A", "Morning 1"]
  expect stored_text(tab) == json.encode(newer)
  expect scores(tab) == ["Meets 1 of 4", "Meets 4 of 4"]
}

test "a worst morning from far down the table opens at the top of its screen" {
  set_time_limit(120s)
  (width, height) = each((1280, 720), (360, 740))
  tab = open_judged(morning_kind: "Quiet Sunday")
  tab.resize(width, height)
  press_worst(tab, 3, 'C')
  expect screen_draft_and_morning(tab)[..2] == ["Who waits", "C"] and tab.is_focused("Who waits")
  expect -1.0 < tab.bounding_box("Who waits").y < 100.0
}

test "the second half of a double click on a worst morning presses nothing on the next screen" {
  set_time_limit(120s)
  tab = open_judged(morning_kind: "Quiet Sunday")
  tab.double_click(css("{cell_at(3, 'C')} .worst"))
  expect screen_draft_and_morning(tab) == ["Who waits", "C", "Morning 14"]
}

test "a tab that slept through another's edit has no old figures when it's shown again" {
  set_time_limit(120s)
  tab = open_judged(morning_kind: "Quiet Sunday")
  tab.hide()
  store_text(tab, `{"morning":"storm"}`, is_heard: false)
  tab.show()
  expect tab.value("Morning") == "storm" and tab.count(css(".result")) == 0
  expect tab.is_disabled("Undo")
}

test "six drafts with long names are readable on a laptop and a phone, and nothing jumps" {
  set_time_limit(120s)
  name = "WWWWWW".repeat(10) + " Hiver".repeat(10)
  six = List.filled(6, Draft { ..drafts.examples[1], name })
  tab = open_on(Workspace { drafts: six }, window: (1280, 720))
  tab.click("Targets")
  waiting = tab.bounding_boxes(css(".target"))
  finish(tab)
  expect tab.bounding_boxes(css(".target")) == waiting

  for (width, abreast) in [(1280, 6), (1024, 3), (360, 3)] {
    tab.resize(width, 720)
    expect not tab.overflows_horizontally(css("html, #targets, #targets th, .cell, .target"))
    cells = tab.bounding_boxes(css(".cell"))
    expect cells.size == 24 and cells.all(box => box.width >= 90)
    expect cells.count(box => box.y == cells[0].y) == abreast

    // Each draft's cells are under its heading, which has at most three lines.
    headings = tab.bounding_boxes(css(".heading"))
    expect headings.all(box => box.height < 65)
    for place, box in cells { expect box.x == headings[place % 6].x }
  }
}
