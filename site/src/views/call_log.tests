import test_tabs { css, open_tab }
import ../expected { as_time, first_clauses, first_shift }
import ../rules/model { Model }

with test_tabs

test "the longest waits are listed first" {
  tab = open_tab("/")
  tab.click("Who waits")
  waited = Model(first_shift(), first_clauses(), 10_800).calls.map(call => call.waited)
  expect tab.texts(css("#calls td:nth-child(6)")) == waited.sorted().reversed()[..25].map(as_time)
}

test "a call that was cut off names both agents, and can be watched" {
  tab = open_tab("/")
  tab.click("Who waits")
  tab.type("Search", "199")
  expect tab.texts(css("#calls td")).join("|")
    == "Call 199|9:26:24|English|Roadside|Churchill, MB|1:30|Answered|Tom (cut off), Wâpan"
  tab.click("Watch call 199")
  expect tab.is_visible("Why is call 199 waiting?") and tab.is_focused("Play")
}

test "watching a call that never waited says who took it" {
  tab = open_tab("/")
  tab.click("Who waits")
  tab.click("Call")
  tab.click("Watch call 1")
  agent = Model(first_shift(), first_clauses(), 600).calls[0].agents[0]
  expect tab.is_visible("{first_shift().seats[agent].agent.name} answered call 1 at once.")
}
