import test_tabs { BrowserTab, css, in_row, open_tab }
import ../expected { first_shift }
import ../helpers { open_relaxed, slider }
import ../rules/drafts
import ../rules/model { Model }
import ../rules/team { usual_team }

with test_tabs

test "a caller with no pool is shown hanging up when their patience runs out" {
  calls = first_shift().calls
  place = calls.find_where(it => it.language == :cree and it.topic == :roadside)
    else panic("there's no such call")
  tab = open_tab("/")
  tab.click("Draft B: Hold out for the best")
  tab.click("Who waits")
  tab.click(css(".dot[aria-label='Call {place + 1}']"))
  expect tab.texts(css(".pool")) == ["Nobody on the team."]
  leaves = words.exact_clock(calls[place].arrives + calls[place].patience)
  expect tab.has_text(css(".story"), "Will hang up at {leaves}.")

  tab.type("Time in the shift", "10799")
  expect tab.has_text(css(".story"), "Will still be waiting at the close.")
}

test "in the rush, the reason is that nobody is idle" {
  model = Model(first_shift(), drafts.examples[2].clauses, 3601)
  expect model.agents.all(agent => agent.call is not none)
  tab = open_tab("/")
  tab.click("Draft C: Anyone who's free")
  tab.type("Time in the shift", "3600")
  expect tab.is_visible("No agent is idle.") and tab.count(css(".bystander")) == 0
}

test "an agent who only lacks their rest is shown as resting" {
  tab = open_tab("/")
  tab.click("Draft C: Anyone who's free")
  tab.type("Requirement of clause 1", "have had a minute's rest")
  tab.type("Time in the shift", "3000")
  tab.click("Next holdup")
  expect tab.has_text(css(".pool"), "Resting: Odile, Wâpan, Mary.")
  expect tab.texts(css(".bystander")) == ["Mary", "Odile", "Wâpan"]
  expect tab.texts(css(".reason .token + span"))[0]
    == "Hasn't had a minute's rest essential, rested in 0:18"
  tab.click(css(".caller:first-child"))
  expect tab.is_visible("8:50:00") and tab.has_text(css(".story"), "Mary will answer at 8:50:18.")
}

fn open_with_rest() -> BrowserTab {
  tab = open_tab("/")
  tab.click("Draft C: Anyone who's free")
  tab.click("Add clause")
  tab.click("Must have had a minute's rest")
  tab
}

fn notes_on(tab: BrowserTab, agent: Str) -> List<Text> { tab.texts(in_row(agent, css("small"))) }

test "a resting agent's reason counts down to the end of their rest, or of the clause if sooner" {
  tab = open_with_rest()
  tab.type("Time in the shift", "661")
  expect tab.is_visible("Why is call 15 waiting?")
  expect notes_on(tab, "Renée") == ["rested in 0:33"]
  expect tab.has_text(css(".story"), "Renée will answer at 8:11:34.")

  tab.type(slider, "20")
  expect notes_on(tab, "Renée") == ["relaxes in 0:20"]
  expect tab.has_text(css(".story"), "Renée will answer at 8:11:21.")
}

test "an essential rest counts down, but an essential language doesn't" {
  tab = open_with_rest()
  tab.click("Clause 2 is essential")
  tab.type("Time in the shift", "1020")
  expect tab.is_visible("Why is call 22 waiting?")
  expect notes_on(tab, "Renée") == ["essential, rested in 0:14"]
  expect notes_on(tab, "Gurpreet")[0] == "essential"
}

fn pick(tab: BrowserTab, call: Int, time: Int) {
  tab.type("Time in the shift", "{time}")
  tab.click(css(".caller-number", text: "Call {call}"))
}

fn wait_of_picked(tab: BrowserTab) -> List<Text> {
  tab.texts(css(".clock, .caller[aria-pressed=true] .caller-wait"))
}

// Each reason's clause, and then when it ends.
fn reasons_of(tab: BrowserTab, agent: Str) -> Text {
  tab.texts(in_row(agent, css(".token, small"))).join(" ")
}

test "a reason that the last resort ends sooner says so, but not on a tie" {
  tab = open_relaxed(last_resort: 90)
  pick(tab, 28, 1300)
  expect wait_of_picked(tab) == ["8:21:40", "0:09"]
  expect reasons_of(tab, "Mary")
    == "1 last resort in 1:21 2 relaxes in 0:21 3 relaxes in 1:21 4 last resort in 1:21"
  expect tab.has_text(css(".story"), "Mary will answer at 8:23:01.")
}

test "a caller who was cut off reaches the last resort by their whole wait" {
  tab = open_relaxed(last_resort: 90)
  pick(tab, 257, 6945)
  expect wait_of_picked(tab) == ["9:55:45", "0:30"]
  expect tab.has_text(css(".story"), "when Mary's line dropped. Dale will answer at 9:56:45.")
}

test "a lack of rest ends with the rest or the last resort, whichever is sooner" {
  tab = open_relaxed(last_resort: 90)
  tab.click("Add clause")
  tab.click("Must have had a minute's rest")
  tab.type("Wait before clause 5 relaxes", "180")
  pick(tab, 32, 1370)
  expect tab.is_visible("8:22:50") and tab.texts(css(".bystander")) == ["Joan", "Mary", "Cyril"]
  expect ["Joan", "Mary", "Cyril"].map(agent => reasons_of(tab, agent))
    == ["5 rested in 0:05", "3 relaxes in 0:36 4 last resort in 0:36", "5 last resort in 0:36"]
}

test "the pool of a caller who has reached the last resort has the whole team" {
  tab = open_relaxed(last_resort: 0)
  tab.type("Time in the shift", "3600")
  expect usual_team.all(agent => tab.has_text(css(".pool"), agent.name))
  expect tab.is_visible("No agent is idle.")
}
