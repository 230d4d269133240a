import ./samples { call_at, seat }
import ./shift { Call, Shift, Span }

fn load_of(calls: List<Call>, outages: List<Span> = []) -> Load {
  loads(Replay(Shift { length: 1000, seats: [seat("Ada", outages: outages)], calls }, []))[0]
}

test "load is the share of the time online, up to the end of the shift" {
  load = load_of([call_at(0), call_at(450, patience: 10), call_at(950)], outages: [
    Span { from: 500, to: 700 },
  ])
  expect load == Load { calls: 3, cut_offs: 1, busy: 200, online: 800, longest_run: 100 }
  expect load.percent() == 25
}

test "a run goes on until there's a full minute's rest" {
  expect load_of([call_at(0), call_at(159)]).longest_run == 259
  expect load_of([call_at(0), call_at(160)]).longest_run == 100
  expect load_of([call_at(970)]).longest_run == 30
}

test "overwork begins at 85 percent" {
  expect not load_of([call_at(0, work: 849)]).is_overworked()
  expect load_of([call_at(0, work: 850)]).is_overworked()
}

test "an agent who is never online has no load" {
  expect load_of([call_at(0)], outages: [Span { from: 0, to: 2000 }]).percent() == 0
}
