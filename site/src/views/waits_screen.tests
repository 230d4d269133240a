import test_tabs { css, open_tab }
import ../expected { covering, first_shift }
import ../rules/drafts
import ../rules/lists { places_where }
import ../rules/model { Model }
import ../rules/shift { Call }

with test_tabs

// The strict draft is used since it has calls with all three outcomes.
fn strict_model() -> Model { Model(first_shift(), drafts.examples[1].clauses, 10_800) }

fn cells(label: Str, is_in_group: pure fn(Call) -> Bool) -> List<Text> {
  model = strict_model()
  places = places_where(first_shift().calls, is_in_group)
  waited = places.map(place => model.calls[place].waited)
  gone = places.count(place => model.calls[place].has_hung_up)
  waiting = places.count(place => model.queue.has(place))
  [
    label,
    "{places.size}",
    "{places.size - gone - waiting}",
    "{gone} ({(100.0 * F64(gone) / F64(places.size)).to_fixed(1)}%)",
    "{waiting}",
    covering(waited, 50),
    covering(waited, 90),
    covering(waited, 100),
  ]
}

test "each group's figures are the model's" {
  tab = open_tab("/")
  tab.click("Draft B: Hold out for the best")
  tab.click("Who waits")
  expect tab.texts(css("#groups td"))
    == cells("English", it => it.language == :english)
      + cells("French", it => it.language == :french)
      + cells("Cree", it => it.language == :cree)
  tab.click("By topic")
  expect tab.texts(css("#groups td"))[8..16] == cells("Claims", it => it.topic == :claims)
  tab.click("By region")
  expect tab.texts(css("#groups td"))[24..] == cells("Atlantic", it => it.town.region == :atlantic)
}

test "a dot is in its caller's plot, at its time and its wait, and leads to the replay" {
  tab = open_tab("/")
  tab.click("Draft B: Hold out for the best")
  tab.click("Who waits")
  calls = strict_model().calls
  expect tab.count(css(".dot")) == calls.size

  place = calls.find_where(it => it.has_hung_up) else panic("nobody hung up")
  call = first_shift().calls[place]
  dot = css("[aria-label*={call.language.label}] .was-abandoned[aria-label='Call {place + 1}']")
  style = tab.attribute(dot, "style") else ""
  expect style.contains("left: {(F64(call.arrives) / 108.0).round_to(1)}%")
  expect style.contains("bottom: {(F64(calls[place].waited) / 6.0).round_to(1)}%")
  tab.click(dot)
  expect tab.is_visible("Why is call {place + 1} waiting?")
}
