const in_time = CallTarget { counted: :in_time(120), percent: 70 }
const hang_ups = CallTarget { counted: :hang_ups, percent: 10 }

fn share(part: Size, whole: Size) -> Count { Count { part, whole } }

test "a call is in time only if it's answered, by the limit, and in its own language" {
  call = LoggedCall {
    language: :cree,
    topic: :claims,
    outcome: :answered,
    waited: 120,
    was_misunderstood: false,
  }

  book = Logbook {
    loads: [],
    calls: [
      call,
      LoggedCall { ..call, waited: 121 },
      LoggedCall { ..call, was_misunderstood: true },
      LoggedCall { ..call, outcome: :abandoned },
      LoggedCall { ..call, outcome: :waiting },
      LoggedCall { ..call, language: :french },
      LoggedCall { ..call, topic: :billing },
    ],
  }

  expect count_calls(in_time, book) == share(3, 7) and count_calls(hang_ups, book) == share(1, 7)
  expect count_calls(CallTarget { ..in_time, language: :cree }, book) == share(2, 6)
  expect count_calls(CallTarget { ..in_time, language: :cree, topic: :claims }, book) == share(1, 5)
  expect count_calls(CallTarget { ..in_time, topic: :roadside }, book) == share(0, 0)
}

test "calls are pooled, and percentages aren't averaged" {
  expect pooled([share(2, 2), share(0, 0), share(50, 100)]) == share(52, 102)
}

test "equality meets a target, and a near miss is rounded so that it looks like one" {
  expect is_met(in_time, share(7, 10)) and tenths(in_time, share(7, 10)) == 700
  expect is_met(hang_ups, share(1, 10)) and tenths(hang_ups, share(1, 10)) == 100
  expect not is_met(in_time, share(6999, 10_000)) and tenths(in_time, share(6999, 10_000)) == 699
  expect not is_met(hang_ups, share(1001, 10_000)) and tenths(hang_ups, share(1001, 10_000)) == 101
  expect tenths(in_time, share(0, 0)) is none
}

test "the worst goes by exact share, is the earliest on a tie, and has some calls" {
  counts = [share(0, 0), share(3334, 10_000), share(1, 3), share(2, 6), share(1, 2), share(2, 4)]
  expect worst_share(in_time, counts) == 2 and worst_share(hang_ups, counts) == 4
  expect worst_share(hang_ups, [share(0, 0), share(0, 5)]) == 1
  expect worst_share(in_time, [share(0, 0)]) is none
}
