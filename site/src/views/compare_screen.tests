import test_tabs { BrowserTab, css, open_tab, role, wait }
import ../expected { covering, first_shift }
import ../helpers { delete_chosen, open_on }
import ../rules/clauses { Clause }
import ../rules/drafts { Draft }
import ../rules/lists { places_where }
import ../rules/model { Model }
import ../rules/mornings { MorningKind }
import ../rules/people { Language }
import ../rules/shift { Shift }
import ../rules/team { usual_team }
import ../rules/workspace { Workspace }

with test_tabs

fn expected_column(shift: Shift, clauses: [Clause]) -> List<Text> {
  model = Model(shift, clauses, 10_800)
  long_waits = Language.all.map(language => {
    places = places_where(shift.calls, call => call.language == language)
    covering(places.map(place => model.calls[place].waited), 90)
  })

  var specialists = 0, misunderstood = 0
  for place, call in shift.calls {
    agents = model.calls[place].agents.map(agent => shift.seats[agent].agent)
    if agents.any(agent => not agent.languages.has(call.language)) { misunderstood += 1 }
    if model.calls[place].has_hung_up or model.queue.has(place) { continue }
    if agents[agents.size - 1].skills.of(call.topic) == :specialist { specialists += 1 }
  }

  headline = expected.headline(shift, clauses)
  cut_offs = model.agents.sum(it => it.cut_offs)
  heaviest =
    model.agents.map(it => it.busy_seconds * 100 / (10_800 - it.offline_seconds)).max() else 0
  headline[..4]
    + long_waits
    + ["{specialists}", "{misunderstood}", "{cut_offs}", headline[4], "{heaviest}%"]
}

test "each column has its own draft's figures, and follows an edit" {
  tab = open_tab("/")
  tab.click("Compare drafts")
  tab.click("Draft B: Hold out for the best")
  for place, draft in drafts.examples {
    expect tab.texts(css("td:nth-child({place + 2}) .amount"))
      == expected_column(first_shift(), draft.clauses)
  }

  tab.click("Remove clause 1")
  expect tab.texts(css("td:nth-child(3) .amount"))
    == expected_column(first_shift(), drafts.examples[1].clauses[1..])
}

test "every column follows a change of morning, calls and team" {
  tab = open_tab("/")
  tab.click("Team")
  tab.type("Tom's line", "Fibre")
  tab.click("Compare drafts")
  tab.type("Morning", "Ice storm")
  tab.click("New calls")

  var changed = copy usual_team
  changed[2].line = :fibre
  for place, draft in drafts.examples {
    expect tab.texts(css("td:nth-child({place + 2}) .amount"))
      == expected_column(MorningKind.storm.shift(2, changed), draft.clauses)
  }
}

test "the best of each row is marked, unless there's nothing to compare it with" {
  tab = open_tab("/")
  tab.click("Compare drafts")
  abandoned = tab.texts(css("tr:nth-child(2) .amount")).filter_map(text => text.to_int())
  expect tab.texts(css("tr:nth-child(2) .best .amount")) == ["{abandoned.min() else -1}"]
  for _ in 0..2 { delete_chosen(tab) }

  expect tab.texts(css("th")) == ["Measure", "A: Anyone who's free"]
  expect tab.count(css(".best")) == 0
}

test "the bars of a row are in proportion" {
  tab = open_tab("/")
  tab.click("Compare drafts")
  expect tab.texts(css("tr:nth-child(2) .amount")) == ["14", "72", "15"]
  for place, width in [19, 100, 21] {
    expect tab.count(css("tr:nth-child(2) td:nth-child({place + 2}) [style*='width: {width}%']"))
      == 1
  }
}

// The figures that are marked Best in a draft's column.
fn marks_of(tab: BrowserTab, place: Int) -> List<Text> {
  tab.texts(css("td:nth-child({place + 2}) .best:has([aria-label=Best]) .amount"))
}

fn left_out(letter: Str, calls: Int) -> Text {
  "Draft {letter} is left out of the Best marks, since it had {calls} calls taken in the wrong language."
}

test "a draft with calls in the wrong language gets no mark, and the rest are marked without it" {
  tab = open_tab("/")
  tab.click("Clause 1 is essential")
  tab.click("Draft C: Anyone who's free")
  tab.click("Compare drafts")
  expect tab.texts(css("tr:nth-child(1) .amount"))[0] == "376"
  expect tab.texts(css("tr:nth-child(9) .amount")) == ["62", "0", "0"]
  expect marks_of(tab, 0) == []
  expect marks_of(tab, 1) == ["313", "6"]
  expect marks_of(tab, 2) == ["372", "15", "0:37", "3:05", "3:14", "4:39", "1", "87%"]
  expect tab.texts(css(".left-out p")) == [left_out("A", 62)]

  // Its bar still sets the scale.
  expect tab.count(css("tr:nth-child(1) td:nth-child(2) [style*='width: 100%']")) == 1
  expect tab.count(css("tr:nth-child(1) td:nth-child(4) [style*='width: 99%']")) == 1
}

test "each draft that's left out is named, and the one that remains has nothing to beat" {
  tab = open_tab("/")
  tab.click("Clause 1 is essential")
  tab.click("Draft C: Anyone who's free")
  tab.click("Compare drafts")
  tab.click("Clause 1 is essential")
  for number in 1..=3 {
    tab.click(css(".draft:nth-child({number})"))
    expect tab.texts(css(".left-out p")) == [left_out("A", 62), left_out("C", 56)]
    expect tab.count(css(".best, [aria-label=Best]")) == 0
  }

  for _ in 0..2 { tab.click("Undo") }
  expect tab.count(css(".left-out")) == 0 and marks_of(tab, 0)[0] == "373"
}

test "one call in the wrong language leaves a draft out, but only on the morning that it's taken" {
  var clauses = copy drafts.examples[0].clauses
  clauses[0] = Clause { need: :language, hold: 300 }
  shifts = [1, 2].map(it => MorningKind.quiet.shift(it, usual_team))
  expect shifts.map(shift => expected_column(shift, clauses)[8]) == ["1", "0"]

  tab = open_tab("/")
  tab.type("Morning", "Quiet Sunday")
  tab.click("Compare drafts")
  tab.click("Clause 1 is essential")
  tab.type("Wait before clause 1 relaxes", "300")
  expect tab.has_text(css(".left-out"), "it had 1 call taken") and marks_of(tab, 0).is_empty()
  tab.click("New calls")
  expect tab.count(css(".left-out")) == 0 and not marks_of(tab, 0).is_empty()
}

fn compare_six(name: Str, width: Int) -> BrowserTab {
  six = List.filled(6, Draft { name, clauses: [] })
  tab = open_on(Workspace { drafts: six, morning_kind: :quiet }, window: (width, 900))
  tab.click("Compare drafts")
  tab
}

// The height of the tallest heading, in lines. "Measure" takes one.
fn heading_lines(tab: BrowserTab) -> F64 {
  heights = tab.bounding_boxes(css("#scores th > span")).map(box => box.height)
  ((heights.max() else 0.0) / heights[0]).round()
}

test "a long name takes three lines of its heading, and shows whole on hover" {
  name = "Widen in slow steps ".repeat(5) + "for the winter storm"
  tab = compare_six(name, 1440)
  expect heading_lines(tab) == 3
  tab.hover(css("th:nth-child(3)"))
  wait(1s)
  expect tab.texts(role(:tooltip)) == ["B: {name}"]
}

test "any long name fits its heading, its tooltip and Delete's question, on a laptop or a phone" {
  set_time_limit(120s)
  width = each(1440, 360)
  tab = compare_six(each("Hiver ", "WWWWWW").repeat(40), width)
  expect heading_lines(tab) == 3 and not tab.overflows_horizontally(css("html"))

  // A scroll cancels a tooltip, so the table is brought into view before the pointer comes to rest.
  tab.hover(css("th:nth-child(1)"))
  wait(1s)
  tab.hover(css("th:nth-child(2)"))
  wait(1s)
  tip = tab.bounding_box(role(:tooltip))
  expect tip.x >= 0 and tip.x + tip.width <= F64(width)
  expect not tab.overflows_horizontally(role(:tooltip))
  tab.click("Delete draft")
  expect not tab.overflows_horizontally(css("dialog"))
}
