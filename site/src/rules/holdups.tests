import ./queue { queue_at }
import ./samples { call_at, seat, three_calls }
import ./shift { Shift }

test "the holdups come one after another, and then run out" {
  expect next_holdup(three_calls(), Holdup { time: 0, call: 0 }) == Holdup { time: 10, call: 1 }
  expect next_holdup(three_calls(), Holdup { time: 10, call: 1 }) == Holdup { time: 50, call: 2 }
  expect next_holdup(three_calls(), Holdup { time: 50, call: 2 }) is none
}

test "a wait isn't a holdup if every agent is busy" {
  replay = Replay(Shift { length: 300, seats: [seat("Ada")], calls: [call_at(0), call_at(10)] }, [])
  expect queue_at(replay, 10) == [1]
  expect next_holdup(replay, Holdup { time: 0, call: 0 }) is none
}
