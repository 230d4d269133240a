import test_tabs { css, open_tab }
import ../expected { first_clauses, first_shift }
import ../rules/model { Model }

test "the map shows what each agent is doing, and who they're talking to" with test_tabs {
  tab = open_tab("/")
  expect tab.texts(css(".head-count")) == ["4 idle", "7 on a call", "1 offline"]
  expect tab.texts(css(".is-idle + text")) == ["Wâpan", "Dale", "Mary", "Gilles"]
  expect tab.texts(css(".is-offline + text")) == ["Tom"]
  expect tab.count(css(".ringing")) == 5 and tab.count(css(".thread")) == 7
  churchill = atlas.locate(:churchill)
  expect tab.attribute(css(".explained"), "transform") == "translate({churchill.x} {churchill.y})"

  shift = first_shift()
  for place, agent in Model(shift, first_clauses(), 5251).agents {
    call = shift.calls[agent.call else continue]
    path = atlas.arc(call.town, shift.seats[place].agent.home)
    expect tab.count(css(".thread.speaks-{call.language.name} [d='{path}']")) == 1
  }
}
