test "a number always gives the same morning, and another number gives another" {
  shift = MorningKind.ordinary.shift(1, usual_team)
  expect MorningKind.ordinary.shift(1, usual_team) == shift
  expect MorningKind.ordinary.shift(2, usual_team).calls != shift.calls
}

test "calls arrive in order, during the shift, at about the stated rate" {
  kind = each(MorningKind.ordinary, MorningKind.quiet, MorningKind.renewals, MorningKind.storm)
  times = kind.shift(each(1..4), usual_team).calls.map(call => call.arrives)
  expect times == times.sorted() and times.all(time => 0 <= time < shift_length)
  expected = kind.quiet_rate + 2.0 * kind.peak_rate
  expect 0.8 * expected < F64(times.size) < 1.2 * expected
}

test "a better line drops less often, and changes nothing else" {
  var team = copy usual_team
  team[0].line = :fibre
  before = MorningKind.storm.shift(1, usual_team)
  after = MorningKind.storm.shift(1, team)
  expect after.seats[0].outages.size < before.seats[0].outages.size
  expect after.calls == before.calls and after.seats[1..] == before.seats[1..]
}

// The warnings only look at these towns, so a call from any other could be stranded without one.
test "callers only ring from the towns of their language" {
  calls = MorningKind.all[each(0..MorningKind.all.size)].shift(1, usual_team).calls
  expect calls.all(call => towns_of(call.language).has(call.town))
}

test "lines drop at least twice as often in an ice storm" {
  drops = [MorningKind.ordinary, :storm].map(kind => {
    [1, 2, 3].sum(it => kind.shift(it, usual_team).seats.sum(seat => seat.outages.size))
  })

  expect drops[1] >= 2 * drops[0] > 0
}
