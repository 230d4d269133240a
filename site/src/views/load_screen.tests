import test_tabs { css, open_tab }
import ../expected { first_clauses, first_shift }
import ../rules/model { Model }

with test_tabs

test "each agent's row has the model's figures, with the busiest first" {
  tab = open_tab("/")
  tab.click("Who's overworked")
  var rows = List<(Int, Text, Text, Text, Text)>()
  for place, it in Model(first_shift(), first_clauses(), 10_800).agents {
    percent = it.busy_seconds * 100 / (10_800 - it.offline_seconds)
    name = first_shift().seats[place].agent.name
    rows.push((percent, name, "{it.calls_taken}", "{it.cut_offs}", "{it.longest_run / 60} min"))
  }

  rows.sort_by(row => -row.0)
  expect tab.texts(css(".percent b")) == rows.map(row => "{row.0}%")
  expect tab.texts(css(".agent-name")) == rows.map(row => row.1)
  expect tab.texts(css("#agents td:nth-child(4)")) == rows.map(row => row.2)
  expect tab.texts(css("#agents td:nth-child(5)")) == rows.map(row => row.3)
  expect tab.texts(css("#agents td:nth-child(6)")) == rows.map(row => row.4)
  expect tab.texts(css(".overworked b")) == rows.filter(row => row.0 >= 85).map(row => "{row.0}%")
}

test "a strip has its own agent's calls and outages" {
  tab = open_tab("/")
  tab.click("Who's overworked")
  tom = "[aria-label='Tom from 8:00 to 11:00']"
  expect tab.count(css("{tom} .talk"))
    == Model(first_shift(), first_clauses(), 10_800).agents[2].calls_taken
  outage = first_shift().seats[2].outages[0]
  expect tab.attribute(css("{tom} .outage[x='{outage.from}']"), "width")
    == "{outage.to - outage.from}"
}

test "each call in a strip has its caller's color" {
  tab = open_tab("/")
  tab.click("Who's overworked")
  shift = first_shift()
  var in_cree = 0
  for place, call in Model(shift, first_clauses(), 10_800).calls {
    if shift.calls[place].language == :cree { in_cree += call.agents.count(agent => agent == 7) }
  }

  expect tab.count(css("[aria-label^=Mary] .talk.speaks-cree")) == in_cree
}
