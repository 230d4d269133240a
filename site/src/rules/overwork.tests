import ./load { Load }

// Each agent is online for 1,000 seconds, and on calls for this many.
pub fn morning_of(busy_seconds: [Int]) -> Logbook {
  loads =
    busy_seconds.map(busy => Load { calls: 1, cut_offs: 0, busy, online: 1000, longest_run: 0 })
  Logbook { calls: [], loads }
}

test "it's the agent with most such mornings who is named, and not the one with the highest load" {
  books = [morning_of([1000, 850]), morning_of([849, 870]), morning_of([0, 100])]
  expect most_overworked(books) == Overwork { agent: 1, mornings: 2, worst: 1 }
}

test "a tie goes to the first agent listed, and to their earliest morning in whole percents" {
  books = [morning_of([0, 850, 990]), morning_of([0, 940, 990]), morning_of([0, 949, 990])]
  expect most_overworked(books) == Overwork { agent: 1, mornings: 3, worst: 1 }
}

test "nobody is named if nobody is ever overworked" {
  expect most_overworked([morning_of([849, 0])]) is none
  expect most_overworked([morning_of([])]) is none and most_overworked([]) is none
}
