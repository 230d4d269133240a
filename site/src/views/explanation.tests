import test_tabs { css, open_tab }
import ../expected { first_shift }
import ../rules/drafts
import ../rules/model { Model }

with test_tabs

test "a caller with no pool is shown hanging up when their patience runs out" {
  calls = first_shift().calls
  place = calls.find_where(it => it.language == :cree and it.topic == :roadside)
    else panic("there's no such call")
  tab = open_tab("/")
  tab.click("Draft B: Hold out for the best")
  tab.click("Who waits")
  tab.click(css(".dot[aria-label='Call {place + 1}']"))
  expect tab.texts(css(".pool")) == ["Nobody on the team."]
  leaves = words.exact_clock(calls[place].arrives + calls[place].patience)
  expect tab.has_text(css(".story"), "Will hang up at {leaves}.")

  tab.type("Time in the shift", "10799")
  expect tab.has_text(css(".story"), "Will still be waiting at the close.")
}

test "in the rush, the reason is that nobody is idle" {
  model = Model(first_shift(), drafts.examples[2].clauses, 3601)
  expect model.agents.all(agent => agent.call is not none)
  tab = open_tab("/")
  tab.click("Draft C: Anyone who's free")
  tab.type("Time in the shift", "3600")
  expect tab.is_visible("No agent is idle.") and tab.count(css(".bystander")) == 0
}

test "an agent who only lacks their rest is shown as resting" {
  tab = open_tab("/")
  tab.click("Draft C: Anyone who's free")
  tab.type("Requirement of clause 1", "have had a minute's rest")
  tab.type("Time in the shift", "3000")
  tab.click("Next holdup")
  expect tab.has_text(css(".pool"), "Resting: Odile, Wâpan, Mary.")
  expect tab.texts(css(".bystander")) == ["Mary", "Odile", "Wâpan"]
  expect tab.texts(css(".reason .token + span"))[0] == "Hasn't had a minute's rest essential"
  tab.click(css(".caller:first-child"))
  expect tab.has_text(css(".story"), "Mary will answer")
}
