import ./clauses { Clause }
import ./samples { call_at, seat }
import ./shift { Shift, Span }

// Ada finishes the first call and drops the second, whose caller then gives up. She is still on the
// last one when the shift ends. Nobody speaks Cree.
fn sample() -> List<Result> {
  seats = [seat("Ada", outages: [Span { from: 150, to: 400 }])]
  calls = [
    call_at(0),
    call_at(90, patience: 30),
    call_at(100, patience: 70, language: :cree),
    call_at(400, language: :cree),
    call_at(590),
  ]

  results(Replay(Shift { length: 600, seats, calls }, [
    Clause { need: :language, is_essential: true },
  ]))
}

test "each call ends up answered, abandoned or still waiting" {
  expect sample().map(it => it.outcome) == [:answered, :abandoned, :abandoned, :waiting, :answered]
  tally = Tally(sample())
  expect (tally.answered, tally.abandoned, tally.waiting) == (2, 2, 1)
}

test "the waits include those of callers who never got through" {
  tally = Tally(sample())
  expect tally.sorted_waits == [0, 0, 30, 70, 199]
  expect [40, 50, 80, 90, 100].map(percent => tally.wait_of(percent)) == [0, 30, 70, 199, 199]
}

test "a group has just its own callers, and may have none" {
  expect Grouping.language.groups().map(group => group.among(sample()).size) == [3, 0, 2]
  expect Grouping.topic.groups().map(group => group.among(sample()).size) == [0, 5, 0]
  expect Grouping.region.groups().map(group => group.among(sample()).size) == [0, 0, 5, 0]
  expect Tally([]).wait_of(50) is none
}
