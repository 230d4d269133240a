import test_tabs { css, open_tab }
import ./expected { first_clauses, first_shift }
import ./helpers { open_on, store }
import ./rules/drafts { Draft }
import ./rules/model { Model }
import ./rules/mornings { MorningKind }
import ./rules/team { usual_team }
import ./rules/workspace { Workspace }

with test_tabs

test "the figures are those of the chosen draft" {
  tab = open_tab("/")
  expect tab.texts(css(".figure")) == expected.headline(first_shift(), first_clauses())
  tab.click("Draft B: Hold out for the best")
  expect tab.texts(css(".figure")) == expected.headline(first_shift(), drafts.examples[1].clauses)
}

test "the figures are labelled with their draft and morning, above Targets too" {
  tab = open_tab("/")
  expect tab.texts(css(".whose")) == ["Draft A on morning 1 · Ordinary Tuesday · Widen in steps"]
  expect tab.texts(css(".figure"))[..2] == ["373", "14"]
  tab.click("Targets")
  tab.click("Draft B: Hold out for the best")
  tab.click("New calls")
  expect tab.texts(css(".whose"))
    == ["Draft B on morning 2 · Ordinary Tuesday · Hold out for the best"]
  tab.type("Morning", "Ice storm")
  expect tab.has_text(css(".whose"), "Draft B on morning 2 · Ice storm")
}

test "a long name doesn't push the figures down, or their label off a phone" {
  set_time_limit(120s)
  tab = open_tab("/")
  tab.resize(360, 740)
  label = tab.bounding_box(css(".whose"))
  store(tab, Workspace { drafts: [Draft { name: "Hiver ".repeat(40), clauses: [] }] })
  expect tab.has_text(css(".whose"), "Hiver") and not tab.overflows_horizontally(css("html"))
  expect tab.bounding_box(css(".whose")).height == label.height
}

test "the notes under the figures count every caller" {
  calls = Model(first_shift(), first_clauses(), 10_800).calls
  hung_up = 100.0 * F64(calls.count(call => call.has_hung_up)) / F64(calls.size)
  expect open_tab("/").texts(css(".figure-note")) == [
    "of {calls.size} calls",
    "{hung_up.to_fixed(1)}% hung up",
    "at the 11:00 close",
    "9 in 10 within {expected.covering(calls.map(call => call.waited), 90)}",
    "of 12, at 85% or more",
  ]
}

test "another morning, or new calls, are replayed at once" {
  tab = open_tab("/")
  tab.type("Morning", "Ice storm")
  expect tab.texts(css(".figure"))
    == expected.headline(MorningKind.storm.shift(1, usual_team), first_clauses())
  tab.click("New calls")
  expect tab.texts(css(".figure"))
    == expected.headline(MorningKind.storm.shift(2, usual_team), first_clauses())
}

test "the morning's number starts at 1, and goes on with New calls" {
  tab = open_tab("/")
  expect tab.texts(css(".morning-number")) == ["Morning 1"]
  tab.click("New calls")
  expect tab.texts(css(".morning-number")) == ["Morning 2"] and tab.is_visible("of 421 calls")
  tab.type("Morning", "Ice storm")
  expect tab.texts(css(".morning-number")) == ["Morning 2"]
}

test "every screen fits a phone, and no table is cut off on a laptop" {
  set_time_limit(120s)
  tab = open_tab("/")
  for _ in 0..3 { tab.click("Duplicate") }
  for shown in Screen.all {
    tab.resize(1280, 720)
    tab.click(shown.label)
    expect not tab.overflows_horizontally(css(".results"))
    for id in ["#groups", "#calls", "#agents", "#scores", "#targets", "#team"] {
      if tab.count(css(id)) > 0 { expect not tab.overflows_horizontally(css(id)) }
    }

    tab.resize(360, 740)
    expect not tab.overflows_horizontally(css("html"))
  }
}

test "random use of each screen breaks nothing" {
  set_time_limit(10m)
  tab = open_tab("/")
  tab.click(Screen.all[each(0..Screen.all.size)].label)
  tab.run_random_steps(25)
}

test "any workspace that can be read shows on every screen, and gets new calls" (
  workspace: Workspace,
) {
  set_time_limit(120s)
  tab = open_on(workspace)
  tab.click("New calls")
  expect tab.is_enabled("Undo") and tab.count(css(".draft")) == workspace.drafts.size
  for shown in Screen.all { tab.click(shown.label) }
}

test "every agent of a large saved team can be reached" {
  tab = open_on(Workspace { team: List.filled(26, usual_team[0]) })
  tab.click(each("Team", "Who's overworked"))
  expect tab.count(css("tbody tr")) == 25 and tab.is_visible("Next page")
  tab.click("Next page")
  expect tab.count(css("tbody tr")) == 1
}
