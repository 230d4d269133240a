import ./clauses { Need }
import ./drafts { Draft, LastResort }
import ./drawn { Drawn }
import ./load { Load }
import ./model { Model }
import ./mornings { MorningKind }
import ./people { Language, Training }
import ./samples { call_at, seat }
import ./shift { Call, Seat }
import ./team { usual_team }

fn play(seats: List<Seat>, calls: List<Call>, clauses: List<Clause> = []) -> Replay {
  Replay(Shift { length: 600, seats, calls }, clauses)
}

// Who each caller talked to, and when.
fn talks(replay: Replay) -> List<Text> {
  replay.tickets.map(
    ticket => ticket.connections
      .map(made => {
        "{replay.desks[made.agent].agent.name} {made.span.from}-{made.span.to}"
      })
      .join(", ")
  )
}

test "one agent takes calls one after another, the oldest first" {
  replay = play([seat("Ada")], [call_at(0), call_at(5), call_at(5)])
  expect talks(replay) == ["Ada 0-100", "Ada 100-200", "Ada 200-300"]
}

test "a call goes to the agent who has gone longest without one" {
  replay = play([seat("Ada"), seat("Bo")], [call_at(0), call_at(1, work: 50), call_at(200)])
  expect talks(replay) == ["Ada 0-100", "Bo 1-51", "Bo 200-300"]
}

test "of two calls in one second, the first gets the better rested agent" {
  calls = [call_at(0), call_at(0, work: 50), call_at(200), call_at(200, work: 10)]
  expect talks(play([seat("Ada"), seat("Bo")], calls))
    == ["Ada 0-100", "Bo 0-50", "Bo 200-300", "Ada 200-210"]
}

test "a call overflows when the preference relaxes, and takes longer there" {
  seats = [seat("Ada", claims: :basic), seat("Bo", claims: :untrained)]
  clauses = [Clause { need: :specialist, hold: 30 }, Clause { need: :trained, hold: 90 }]
  expect talks(play(seats, [call_at(0), call_at(0)], clauses)) == ["Ada 30-160", "Bo 90-270"]
}

test "a call that nobody may take waits or hangs up, and doesn't hold up the queue" {
  calls = [call_at(0, language: :cree), call_at(1, patience: 400, language: :cree), call_at(2)]
  replay = play([seat("Ada")], calls, [Clause { need: :language, is_essential: true, hold: 0 }])
  expect talks(replay) == ["", "", "Ada 2-102"]
  expect replay.tickets.map(ticket => ticket.status_at(599)) == [:waiting, :abandoned, :finished]
}

test "a caller whose patience runs out as an agent comes free has gone" {
  replay = play([seat("Ada")], [call_at(0), call_at(0, patience: 100), call_at(0, patience: 101)])
  expect talks(replay) == ["Ada 0-100", "", "Ada 100-200"]
}

test "a caller who is cut off keeps their place, and the work that was done" {
  seats = [seat("Ada", outages: [Span { from: 40, to: 70 }])]
  expect talks(play(seats, [call_at(0), call_at(10)])) == ["Ada 0-40, Ada 70-130", "Ada 130-230"]
}

test "a call that ends as the line drops isn't cut off" {
  seats = [seat("Ada", outages: [Span { from: 100, to: 170 }])]
  expect talks(play(seats, [call_at(0)])) == ["Ada 0-100"]
}

test "a shift can have no agents, or no calls" {
  expect talks(play([], [call_at(0)])) == [""]
  expect talks(play([seat("Ada")], [])).is_empty()
}

fn applied(clauses: [Clause], last_resort: LastResort?) -> List<Clause> {
  Draft { name: "", clauses, last_resort }.applied_clauses()
}

test "the last resort ends the longer preferences, and leaves the shorter" {
  seats = [seat("Ada", claims: :basic), seat("Bo", claims: :untrained)]
  clauses = [Clause { need: :specialist, hold: 30 }, Clause { need: :trained, hold: 90 }]
  calls = [call_at(0), call_at(0)]
  expect talks(play(seats, calls, applied(clauses, 60))) == ["Ada 30-160", "Bo 60-240"]
  expect talks(play(seats, calls, applied(clauses, 0))) == ["Ada 0-130", "Bo 0-180"]
  expect talks(play(seats, calls, applied(clauses, 300))) == ["Ada 30-160", "Bo 90-270"]
}

test "the last resort never relaxes an essential clause" {
  clauses = applied([Clause { need: :language, is_essential: true }], each(0, 60, 300))
  expect talks(play([seat("Ada")], [call_at(0, language: :cree)], clauses)) == [""]
}

// The second caller waits 20 seconds for Ada, and 25 more after being cut off.
test "the last resort goes by the whole wait, and not by the time spent talking" {
  seats = [seat("Ada", outages: [Span { from: 50, to: 600 }]), seat("Bo", claims: :basic)]
  clauses = applied([Clause { need: :specialist, hold: 300 }], 45)
  expect talks(play(seats, [call_at(0, work: 20), call_at(0)], clauses))
    == ["Ada 0-20", "Ada 20-50, Bo 75-166"]
}

fn expect_same_as_model(shift: Shift, clauses: [Clause], last_resort: LastResort? = none) {
  model = Model(shift, clauses, shift.length, last_resort: last_resort.map(it => Int(it)))
  end = shift.length - 1
  replay = Replay(shift, applied(clauses, last_resort))
  for index, ticket in replay.tickets {
    expect ticket.connections.map(made => Int(made.span.from)) == model.calls[index].answered_at
    expect ticket.connections.map(made => Int(made.agent)) == model.calls[index].agents
    expect ticket.waited_by(end) == model.calls[index].waited
    expect (ticket.status_at(end) == :abandoned) == model.calls[index].has_hung_up
    expect (ticket.status_at(end) == :waiting) == model.queue.has(index)
  }

  expect load.loads(replay) == model.agents.map(agent => Load {
    calls: agent.calls_taken,
    cut_offs: agent.cut_offs,
    busy: agent.busy_seconds,
    online: shift.length - agent.offline_seconds,
    longest_run: agent.longest_run,
  })
}

// Short times make events fall on the same second.
type Brief = Int where 1 <= it <= 40

test "a crowded little shift plays as the model does" (
  agents: List<(Language, Training, Brief, Brief)>,
  callers: List<(Brief, Brief, Brief, Language)>,
  clauses: List<Clause>,
) {
  seats =
    agents.map(((language, claims, from, to)) => seat("", language, claims, [Span { from, to }]))
  calls =
    callers.map(((arrives, work, patience, language)) => call_at(arrives, work, patience, language))
  expect_same_as_model(
    Shift { length: 60, seats, calls: calls.sorted_by(call => call.arrives) },
    clauses,
  )
}

test "a varied little shift plays as the model does" (seed: u32) {
  it = Drawn(seed)
  expect_same_as_model(it.shift, it.clauses)
}

test "a varied little shift plays as the model does, under any last resort" (seed: u32) {
  it = Drawn(seed)
  for wait in 0..=40 by 5 {
    expect_same_as_model(it.shift, it.clauses, last_resort: wait)
  }
}

// If the drawn shifts stopped having these cases, agreeing with the model would say much less.
test "the varied shifts have the rare cases, and play them as the model does" {
  var replays = List<Replay>()
  for seed in 0..300 {
    it = Drawn(seed)
    expect_same_as_model(it.shift, it.clauses)
    replays.push(Replay(it.shift, it.clauses))
  }

  tickets = replays.flat_map(replay => replay.tickets)
  expect tickets.any(ticket => ticket.connections.size >= 3)
  expect tickets.any(ticket => ticket.connections.size > 0 and ticket.status_at(60) == :abandoned)
  expect replays.any(replay => replay.desks.any(desk => {
    desk.connections.any(made => made.is_cut_off() and made.span.to == replay.shift.length)
  }))

  expect replays.any(replay => {
    talks(Replay(replay.shift, applied(replay.clauses, 20))) != talks(replay)
  })

  for need in Need.all {
    expect replays.any(replay => {
      talks(Replay(replay.shift, replay.clauses.filter(it => it.need != need))) != talks(replay)
    })
  }
}

test "a whole ice storm plays as the model does" {
  clauses = [
    Clause { need: :language, is_essential: true },
    Clause { need: :specialist, topic: :claims, hold: 45 },
    Clause { need: :rested, hold: 20 },
    Clause { need: :spare_cree, language: :english, hold: 120 },
  ]

  expect_same_as_model(MorningKind.storm.shift(1, usual_team), clauses)
  expect_same_as_model(MorningKind.storm.shift(1, usual_team), clauses, last_resort: 30)
}
