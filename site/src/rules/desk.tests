import ./people { Skills }

const seat = Seat {
  agent: Agent { name: "Ada", home: :nain, languages: [:english], skills: Skills {}, line: :tower },
  outages: [Span { from: 300, to: 310 }, Span { from: 100, to: 120 }],
}

test "an agent is busy during a call, offline during an outage, and otherwise idle" {
  var desk = Desk(seat)
  span = Span { from: 10, to: 40 }
  desk.connect(Connection { call: 0, agent: 0, span, waited: 0, rest: 70, work_left: 0 })
  expect [9, 10, 39, 40].map(time => desk.status_at(time)) == [:idle, :busy, :busy, :idle]
  expect [99, 100, 119, 120].map(time => desk.status_at(time)) == [:idle, :offline, :offline, :idle]
  expect [0, 9, 20, 40, 55].map(time => desk.rest_at(time)) == [60, 69, 0, 0, 15]
}

test "a call lasts until the next outage, in whatever order they're listed" {
  desk = Desk(seat)
  expect desk.until_outage(Span { from: 0, to: 90 }).to == 90
  expect desk.until_outage(Span { from: 0, to: 400 }).to == 100
  expect desk.until_outage(Span { from: 120, to: 400 }).to == 300
}
