import ./drawn { Drawn }
import ./model { Model }
import ./samples { call_at, seat }
import ./shift { Shift, Span }

test "a call that's cut off has its whole wait, and a wrong language that it met on the way" {
  shift = Shift {
    length: 200,
    seats: [
      seat("Gilles", language: :french, outages: [Span { from: 30, to: 200 }]),
      seat("Joan", outages: [Span { from: 0, to: 50 }]),
    ],
    calls: [call_at(0)],
  }

  expect Logbook(Replay(shift, [])).calls == [
    LoggedCall {
      language: :english,
      topic: :claims,
      outcome: :answered,
      waited: 20,
      was_misunderstood: true,
    },
  ]
}

test "a logbook has the model's calls and loads" (seed: u32) {
  Drawn { shift, clauses } = Drawn(seed)
  model = Model(shift, clauses, shift.length)
  book = Logbook(Replay(shift, clauses))
  expect book.loads.map(it => (it.busy, it.online))
    == model.agents.map(it => (it.busy_seconds, shift.length - it.offline_seconds))
  expect book.calls.size == shift.calls.size
  for place, call in shift.calls {
    (logged, modelled) = (book.calls[place], model.calls[place])
    expect (logged.language, logged.topic) == (call.language, call.topic)
    expect logged.waited == modelled.waited
    expect (logged.outcome == :abandoned) == modelled.has_hung_up
    expect (logged.outcome == :waiting) == model.queue.has(place)
    expect logged.was_misunderstood
      == modelled.agents.any(agent => not shift.seats[agent].agent.languages.has(call.language))
  }
}
