import test_tabs { BrowserTab, css, in_row, open_tab }
import ../expected { first_shift }
import ../rules/drafts
import ../rules/model { Model }

with test_tabs

test "a caller with no pool is shown hanging up when their patience runs out" {
  calls = first_shift().calls
  place = calls.find_where(it => it.language == :cree and it.topic == :roadside)
    else panic("there's no such call")
  tab = open_tab("/")
  tab.click("Draft B: Hold out for the best")
  tab.click("Who waits")
  tab.click(css(".dot[aria-label='Call {place + 1}']"))
  expect tab.texts(css(".pool")) == ["Nobody on the team."]
  leaves = words.exact_clock(calls[place].arrives + calls[place].patience)
  expect tab.has_text(css(".story"), "Will hang up at {leaves}.")

  tab.type("Time in the shift", "10799")
  expect tab.has_text(css(".story"), "Will still be waiting at the close.")
}

test "in the rush, the reason is that nobody is idle" {
  model = Model(first_shift(), drafts.examples[2].clauses, 3601)
  expect model.agents.all(agent => agent.call is not none)
  tab = open_tab("/")
  tab.click("Draft C: Anyone who's free")
  tab.type("Time in the shift", "3600")
  expect tab.is_visible("No agent is idle.") and tab.count(css(".bystander")) == 0
}

test "an agent who only lacks their rest is shown as resting" {
  tab = open_tab("/")
  tab.click("Draft C: Anyone who's free")
  tab.type("Requirement of clause 1", "have had a minute's rest")
  tab.type("Time in the shift", "3000")
  tab.click("Next holdup")
  expect tab.has_text(css(".pool"), "Resting: Odile, Wâpan, Mary.")
  expect tab.texts(css(".bystander")) == ["Mary", "Odile", "Wâpan"]
  expect tab.texts(css(".reason .token + span"))[0]
    == "Hasn't had a minute's rest essential, rested in 0:18"
  tab.click(css(".caller:first-child"))
  expect tab.is_visible("8:50:00") and tab.has_text(css(".story"), "Mary will answer at 8:50:18.")
}

fn open_with_rest() -> BrowserTab {
  tab = open_tab("/")
  tab.click("Draft C: Anyone who's free")
  tab.click("Add clause")
  tab.click("Must have had a minute's rest")
  tab
}

fn notes_on(tab: BrowserTab, agent: Str) -> List<Text> { tab.texts(in_row(agent, css("small"))) }

test "a resting agent's reason counts down to the end of their rest, or of the clause if sooner" {
  tab = open_with_rest()
  tab.type("Time in the shift", "661")
  expect tab.is_visible("Why is call 15 waiting?")
  expect notes_on(tab, "Renée") == ["rested in 0:33"]
  expect tab.has_text(css(".story"), "Renée will answer at 8:11:34.")

  tab.type("Wait before clause 2 relaxes", "20")
  expect notes_on(tab, "Renée") == ["relaxes in 0:20"]
  expect tab.has_text(css(".story"), "Renée will answer at 8:11:21.")
}

test "an essential rest counts down, but an essential language doesn't" {
  tab = open_with_rest()
  tab.click("Clause 2 is essential")
  tab.type("Time in the shift", "1020")
  expect tab.is_visible("Why is call 22 waiting?")
  expect notes_on(tab, "Renée") == ["essential, rested in 0:14"]
  expect notes_on(tab, "Gurpreet")[0] == "essential"
}
