import ./clauses { Clause }
import ./queue { queue_at }
import ./samples { call_at, seat, three_calls }
import ./shift { Shift }

test "each idle agent has every reason, and the nearest to being let in is first" {
  not_yet = Reason {
    clause: 1,
    need: :specialist,
    is_essential: false,
    countdown: Countdown { seconds: 18, until: :relaxed },
  }

  not_ever = Reason { clause: 0, need: :language, is_essential: true, countdown: none }
  expect queue_at(three_calls(), 22) == [1]
  expect bystanders(three_calls(), 1, 22) == [
    Bystander { agent: 2, reasons: [not_yet] },
    Bystander { agent: 1, reasons: [not_ever, not_yet] },
  ]
}

test "an agent whose rest is nearly over comes before one who waits for a preference" {
  seats = [seat("Cy", claims: :basic), seat("Ada")]
  rested = Clause { need: :rested, hold: 300, is_essential: each(true, false) }
  shift = Shift { length: 300, seats, calls: [call_at(0), call_at(150)] }
  replay = Replay(shift, [rested, Clause { need: :specialist, hold: 30 }])
  expect replay.tickets[1].connections.map(made => (made.agent, made.span.from)) == [(1, 160)]
  expect bystanders(replay, 1, 150).map(it => it.agent) == [1, 0]
}

// Ada's rest runs from 100 to 160, and the second call rings at 130.
test "a rest that ends as its clause relaxes is what's counted down to" {
  shift = Shift { length: 300, seats: [seat("Ada")], calls: [call_at(0), call_at(130)] }
  countdowns = [29, 30, 31].filter_map(hold => {
    why_not(Replay(shift, [Clause { need: :rested, hold }]), 1, 0, 140)[0].countdown
  })

  expect countdowns.map(it => (it.seconds, it.until))
    == [(19, :relaxed), (20, :rested), (20, :rested)]
}

// As above, the rest ends when the second caller has waited 30 seconds.
test "a reason is put down to the last resort only if that ends it sooner than anything else" {
  shift = Shift { length: 300, seats: [seat("Ada")], calls: [call_at(0), call_at(130)] }
  endings = [(60, 25), (60, 30), (60, 35), (25, 20), (25, 25), (25, 30)].map(((hold, wait)) => {
    draft = Draft { name: "", clauses: [Clause { need: :rested, hold }], last_resort: wait }
    reason = why_not(Replay(shift, draft.applied_clauses()), 1, 0, 140)[0]
    left = reason.countdown else panic("a rest always counts down")
    "{if reason.ends_at_last_resort(draft) { "last resort" } else { left.until.name }} {left.seconds}"
  })

  expect endings
    == ["last resort 15", "rested 20", "rested 20", "last resort 10", "relaxed 15", "relaxed 15"]
}
