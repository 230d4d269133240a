import test_tabs { css, open_tab, wait }
import ../expected { as_time, first_clauses, first_shift }
import ../rules/model { Model }

with test_tabs

test "the queue has the model's callers, with their waits" {
  tab = open_tab("/")
  for time in [0, 5250, 8190] {
    tab.type("Time in the shift", "{time}")
    shift = first_shift()
    model = Model(shift, first_clauses(), time + 1)
    expect tab.is_visible("{model.queue.size} waiting")
    expect tab.texts(css(".caller-number")) == model.queue.map(it => "Call {it + 1}")
    expect tab.texts(css(".caller-wait")) == model.queue.map(it => as_time(model.calls[it].waited))
    expect tab.texts(css(".caller-kind"))
      == model.queue.map(it => "{shift.calls[it].language.label} · {shift.calls[it].topic.name}")
  }
}

// Call 199 is in English, about roadside help, and has waited 1:01.
test "every idle agent has their reasons, with the time until each relaxes" {
  tab = open_tab("/")
  expect tab.is_visible("Why is call 199 waiting?")
  expect tab.texts(css(".story")) == [
    "Rang from Churchill, MB, at 9:26:24. Was cut off when Tom's line dropped. Wâpan will answer at 9:27:59.",
  ]
  expect tab.texts(css(".pool"))
    == ["On a call: Hazel, Gurpreet, Odile, Luc, Joan, Cyril. Offline: Tom."]
  expect tab.texts(css(".bystander")) == ["Wâpan", "Dale", "Mary", "Gilles"]
  expect tab.texts(css(".reason .token")) == ["3", "4", "3", "4", "1"]
  expect tab.texts(css(".reason .token + span")) == [
    "Is kept for Cree callers relaxes in 0:29",
    "Isn't trained in the topic relaxes in 1:29",
    "Is kept for Cree callers relaxes in 0:29",
    "Isn't trained in the topic relaxes in 1:29",
    "Doesn't speak the language essential",
  ]
}

test "a picked call is explained until it leaves the queue" {
  tab = open_tab("/")
  tab.click(css(".caller.speaks-french"))
  expect tab.texts(css(".bystander"))[0] == "Gilles"
  expect tab.texts(css(".reason .token + span"))[0] == "Isn't a specialist relaxes in 0:01"
  expect tab.has_text(css(".story"), "Gilles will answer at 9:27:31.")
  tab.type("Time in the shift", "5251")
  expect tab.is_visible("Why is call 199 waiting?")
}

test "playing follows the speed, stops at the close, and then starts over" {
  tab = open_tab("/")
  tab.set_frame_rate(4)
  tab.click("Play")
  wait(1s)
  before = tab.value("Time in the shift").to_int() else panic("the slider has no value")
  wait(2s)
  expect tab.value("Time in the shift") == "{before + 20}"
  tab.click("300×")
  wait(2s)
  expect tab.value("Time in the shift") == "{before + 620}"
  wait(20s)
  expect tab.texts(css(".clock")) == ["10:59:59"]
  tab.click("Play")
  expect tab.texts(css(".clock")) == ["8:00:00"]
}

test "picking a call pauses the replay" {
  tab = open_tab("/")
  tab.click("Play")
  tab.click(css(".caller.speaks-french"))
  wait(1s)
  expect tab.is_visible("Play") and tab.texts(css(".clock")) == ["9:27:30"]
}

test "each holdup has an idle agent, and the page says when they've run out" {
  tab = open_tab("/")
  tab.type("Time in the shift", "0")
  expect tab.is_visible("Nobody is waiting. Press Play, or skip to the next holdup.")
  for _ in 0..3 {
    before = tab.texts(css(".clock"))
    tab.click("Next holdup")
    expect tab.texts(css(".clock")) > before and tab.count(css(".bystander")) > 0
  }

  tab.type("Time in the shift", "10799")
  tab.click("Next holdup")
  expect tab.is_visible("There are no more holdups in this shift.")
}

test "Next holdup visits each of the callers who are held up in the same second" {
  tab = open_tab("/")
  tab.type("Time in the shift", "2477")
  for number in [71, 73, 74, 75, 76] {
    tab.click("Next holdup")
    expect tab.texts(css(".clock, .explanation h3")) == ["8:41:18", "Why is call {number} waiting?"]
  }
}

test "Next holdup visits a caller who is held up again after being cut off" {
  tab = open_tab("/")
  tab.type("Time in the shift", "2130")
  tab.click("Next holdup")
  expect tab.texts(css(".clock, .explanation h3")) == ["8:35:31", "Why is call 49 waiting?"]
}

test "the replay goes on through a change to a morning with far fewer calls" {
  tab = open_tab("/")
  tab.set_frame_rate(4)
  tab.type("Morning", "Ice storm")
  tab.type("Time in the shift", "9000")
  tab.click("Next holdup")
  tab.click("Play")
  tab.type("Morning", "Quiet Sunday")
  before = tab.texts(css(".clock"))
  wait(2s)
  expect tab.texts(css(".clock")) > before
  tab.click("Team")
  tab.click("Replay")
  expect tab.is_visible("Play")
}
