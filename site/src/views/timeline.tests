import test_tabs { css, open_tab }
import ../expected { first_clauses, first_shift }
import ../rules/model { Model }

test "the chart has the model's queue, and a dot for each caller who hung up" with test_tabs {
  tab = open_tab("/")
  for minute in [0, 33, 88, 136, 179] {
    size = Model(first_shift(), first_clauses(), minute * 60 + 1).queue.size
    expect tab.attribute(css(".chart rect[x='{minute}']"), "height") == "{size}"
  }

  calls = Model(first_shift(), first_clauses(), 10_800).calls
  expect tab.count(css(".hang-up")) == calls.count(call => call.has_hung_up)
}

test "a click on the chart goes to that time" with test_tabs {
  tab = open_tab("/")
  tab.resize(1440, 900)
  box = tab.bounding_box(css(".chart svg"))
  tab.point_at("Time in the shift", box.width / 6.0, 40.0)
  tab.pointer_down()
  tab.pointer_up()

  // A pixel is about 17 seconds.
  expect 1765 <= (tab.value("Time in the shift").to_int() else 0) <= 1835
}

test "the needle and the dots are at their times" with test_tabs {
  tab = open_tab("/")
  tab.type("Time in the shift", "2700")
  expect tab.count(css(".needle[style*='left: 25%']")) == 1

  shift = first_shift()
  for place, call in Model(shift, first_clauses(), 10_800).calls {
    if not call.has_hung_up or not call.agents.is_empty() { continue }
    left = (F64(shift.calls[place].arrives + call.waited) / 108.0).round_to(2)
    expect tab.count(css(".hang-up[style*='left: {left}%']")) > 0
  }
}
