import test_tabs { css, open_tab }
import ../expected { as_time, first_clauses, first_shift }
import ../rules/model { Model }
import ../rules/samples { call_at, seat }
import ../rules/shift { Shift, Span }

with test_tabs

test "the longest waits are listed first" {
  tab = open_tab("/")
  tab.click("Who waits")
  waited = Model(first_shift(), first_clauses(), 10_800).calls.map(call => call.waited)
  expect tab.texts(css("#calls td:nth-child(6)")) == waited.sorted().reversed()[..25].map(as_time)
}

test "a call that was cut off names both agents, and can be watched" {
  tab = open_tab("/")
  tab.click("Who waits")
  tab.type("Search", "199")
  expect tab.texts(css("#calls td")).join("|")
    == "Call 199|9:26:24|English|Roadside|Churchill, MB|1:30|Answered|Tom (cut off), Wâpan"
  tab.click("Watch call 199")
  expect tab.is_visible("Why is call 199 waiting?") and tab.is_focused("Play")
}

test "a call is found by the name that the page gives it" {
  tab = open_tab("/")
  tab.click("Who waits")
  tab.type("Search", "Call 199")
  expect tab.texts(css("#calls td:first-child")) == ["Call 199"]
}

test "watching a call that never waited says who took it" {
  tab = open_tab("/")
  tab.click("Who waits")
  tab.click("Call")
  tab.click("Watch call 1")
  agent = Model(first_shift(), first_clauses(), 600).calls[0].agents[0]
  expect tab.is_visible("{first_shift().seats[agent].agent.name} answered call 1 at once.")
}

test "watching a call that only waited after it was cut off shows that wait" {
  tab = open_tab("/")
  tab.click("Draft C: Anyone who's free")
  tab.click("Who waits")
  tab.click(css(".dot[data-tip='Call 301: Answered after 0:44']"))
  expect not tab.screen().contains("at once")
  expect tab.is_visible("Why is call 301 waiting?") and tab.is_visible("No agent is idle.")
}

test "a call that's under way at the close is answered, even if the line is about to drop" {
  rows = [59, 60].map(drop => {
    seats = [seat("Ada", outages: [Span { from: drop, to: 90 }])]
    played = Replay(Shift { length: 60, seats, calls: [call_at(0)] }, [])
    row_of(waits.results(played)[0], played)
  })

  expect rows.map(row => (row.outcome, row.agents))
    == [(:waiting, "Ada (cut off)"), (:answered, "Ada")]
}
