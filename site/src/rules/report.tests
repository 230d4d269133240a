import ./clauses { Clause }
import ./drawn { Drawn }
import ./model { Model }
import ./mornings { MorningKind }
import ./people { Language, Topic }
import ./replay { Replay }
import ./shift { Shift }
import ./team { usual_team }

// The plain way to judge a draft, on the model's switchboard. Like that, it must call none of the
// rules' functions.
data Modelled { shift: Shift, model: Model }

fn Modelled.is_misunderstood(self, place: Int) -> Bool {
  @model.calls[place].agents.any(
    agent => not @shift.seats[agent].agent.languages.has(@shift.calls[place].language)
  )
}

fn Modelled.count(self, target: CallTarget) -> Count {
  var part = 0, whole = 0
  for place, call in @shift.calls {
    if (target.language else call.language) != call.language { continue }
    if (target.topic else call.topic) != call.topic { continue }
    ended = @model.calls[place]
    is_answered = not ended.has_hung_up and not @model.queue.has(place)
    whole += 1
    part += Int(match target.counted {
      :in_time(limit) => is_answered and ended.waited <= limit and not @is_misunderstood(place)
      :hang_ups => ended.has_hung_up
    })
  }

  Count { part, whole }
}

fn Modelled.load(self, agent: Int) -> Int {
  online = @shift.length - @model.agents[agent].offline_seconds
  if online == 0 { 0 } else { @model.agents[agent].busy_seconds * 100 / online }
}

// It's negative if the count falls short of this many tenths of a percent.
fn margin(target: CallTarget, count: Count, tenths: Int) -> Int {
  (count.part * 1000 - tenths * count.whole) * if target.counted == :hang_ups { -1 } else { 1 }
}

fn plain_calls(target: CallTarget, mornings: [Modelled]) -> Finding {
  var shares = List<(F64, Size)>(), strip = List<Mark>(), total = Count { part: 0, whole: 0 }
  for place, morning in mornings {
    count = morning.count(target)
    total = Count { part: total.part + count.part, whole: total.whole + count.whole }
    if count.whole == 0 {
      strip.push(:no_calls)
      continue
    }

    strip.push(if margin(target, count, target.percent * 10) < 0 { :missed } else { :met })
    shares.push((F64(margin(target, count, 0)) / F64(count.whole), place))
  }

  // The figure is the hardest target, in tenths, that would still be met.
  met = List.filled_by(1001, it => Int(it)).filter(it => margin(target, total, it) >= 0)
  hardest = if target.counted == :hang_ups { met.first() } else { met.last() }
  Finding {
    figure: :share(total, if total.whole == 0 { none } else { hardest }),
    worst: shares.min_by(it => it.0)?.1,
    verdict: Verdict { is_met: margin(target, total, target.percent * 10) >= 0, strip },
  }
}

fn plain_overwork(most: Int, mornings: [Modelled]) -> Finding {
  for times in reverse 1..=mornings.size {
    for agent in 0..mornings[0].shift.seats.size {
      loads = mornings.map(morning => morning.load(agent))
      if loads.count(load => load >= 85) != times { continue }
      strip = loads.map(load => if load >= 85 { Mark.overworked } else { Mark.not_overworked })
      return Finding {
        figure: :overworked(agent, times),
        worst: loads.find_where(load => loads.all(other => other <= load)),
        verdict: Verdict { is_met: times <= most, strip },
      }
    }
  }

  Finding {
    figure: :nobody_overworked,
    worst: none,
    verdict: Verdict { is_met: true, strip: none },
  }
}

fn plain_report(targets: [Target], shifts: [Shift], clauses: [Clause]) -> Report {
  mornings = shifts.map(shift => Modelled { shift, model: Model(shift, clauses, shift.length) })
  var report = Report { findings: [], misunderstood: 0 }
  for morning in mornings {
    for place in 0..morning.shift.calls.size {
      if morning.is_misunderstood(place) { report.misunderstood += 1 }
    }
  }

  for target in targets {
    var finding = match target {
      :calls(about) => plain_calls(about, mornings)
      :overwork(most) => plain_overwork(most, mornings)
    }

    if report.misunderstood > 0 { finding.verdict = none }
    report.findings.push(finding)
  }

  report
}

// The waits in a little shift are short, so some targets are made to suit them.
test "a report is the plain one, for any targets on little mornings" (
  seed: u32,
  drawn_targets: List<Target>,
  is_language_essential: Bool,
) {
  first = Drawn(seed)
  shifts =
    List.filled_by(seed % 7, at => Shift { ..Drawn(seed + at).shift, seats: first.shift.seats })
  clauses =
    first.clauses + [Clause { need: :language, is_essential: is_language_essential, hold: 5 }]
  targets = drawn_targets
    + [0, 1, 2].map(most => Target.overwork(most))
    + [0, 10].map(wait => Target.calls(CallTarget { counted: :in_time(wait), percent: 25 }))
  report = Report(targets, shifts.map(shift => Logbook(Replay(shift, clauses))))
  expect report == plain_report(targets, shifts, clauses)
}

test "a wrong language on a call that no target covers still takes away the score" {
  shift = MorningKind.quiet.shift(1, usual_team)
  french = Target.calls(CallTarget { counted: :hang_ups, percent: 100, language: :french })
  own_language = Clause { need: :language, is_essential: true }
  strict = Report([french], [Logbook(Replay(shift, [own_language]))])
  loose = Report([french], [Logbook(Replay(shift, [Clause { ..own_language, language: :french }]))])
  expect strict.score() == 1 and loose.score() is none and loose.findings[0].worst == 0
}

// So a cell always has a percentage and a worst morning.
test "every kind of morning has calls in each language about each topic, among its twenty" {
  kind = MorningKind.all[each(0..MorningKind.all.size)]
  var found = Set<(Language, Topic)>()
  for morning_number in 1..=20 {
    for call in kind.shift(morning_number, []).calls { found.add((call.language, call.topic)) }
  }

  expect found.size == Language.all.size * Topic.all.size
}
