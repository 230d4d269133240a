import ./samples { call_at }

test "calls that tie are in order, and a late one at either end isn't" {
  expect are_in_order([]) and are_in_order([0, 5, 5, 59].map(time => call_at(time)))
  expect not are_in_order([1, 0, 5].map(time => call_at(time)))
  expect not are_in_order([0, 6, 5].map(time => call_at(time)))
}

test "outages may touch, in any order, but not share a second" {
  outages = [Span { from: 20, to: 30 }, Span { from: 50, to: 60 }]
  expect are_apart(outages + [Span { from: 10, to: 20 }])
  expect not are_apart(outages + [Span { from: 10, to: 21 }])
}
