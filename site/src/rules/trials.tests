import ./clauses { Need }
import ./team { usual_team }

// One agent on a quiet morning is quick to replay.
const small = Setup { morning_kind: :quiet, team: usual_team[..1], clauses: [] }

test "there's nothing to judge until the twentieth morning, and then only for that setup" {
  var trials = Trials()
  for morning_number in 1..=20 {
    expect trials.finished(small) is none
    trials.add(Played(small, morning_number))
  }

  trials.add(Played(small, 21))
  expect trials.finished(small)?.map(book => book.calls.size)
    == List.filled_by(20, place => MorningKind.quiet.shift(place + 1, []).calls.size)
  expect trials.finished(Setup { ..small, morning_kind: :storm }) is none
  expect trials.finished(Setup { ..small, team: usual_team[1..2] }) is none
  expect trials.finished(Setup { ..small, clauses: [Clause { need: :fibre }] }) is none
}

test "a morning that comes twice, or too soon, is left out" {
  var trials = Trials()
  for morning_number in [1, 1, 3, 2, 0] { trials.add(Played(small, morning_number)) }

  expect trials.mornings_played(small) == 2
}

test "setups that are no longer wanted are forgotten" {
  other = Setup { ..small, morning_kind: :storm }
  var trials = Trials()
  for setup in [small, other] { trials.add(Played(setup, 1)) }

  trials.keep_only([other])
  expect trials.mornings_played(small) == 0 and trials.mornings_played(other) == 1
}
