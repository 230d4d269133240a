import ./shift { Span }

const call = Call {
  language: :cree,
  topic: :claims,
  town: :la_ronge,
  arrives: 10,
  work: 50,
  patience: 30,
}

fn talk(from: Int, to: Int, waited: Int, work_left: Int) -> Connection {
  Connection { call: 0, agent: 0, span: Span { from, to }, waited, rest: 0, work_left }
}

test "a caller who isn't answered hangs up when their patience runs out" {
  ticket = Ticket(call)
  expect [9, 10, 39, 40].map(time => ticket.status_at(time))
    == [:expected, :waiting, :waiting, :abandoned]
  expect [9, 10, 39, 500].map(time => ticket.waited_by(time)) == [0, 0, 29, 30]
  expect ticket.hung_up_at(39) is none and ticket.hung_up_at(500) == 40
}

test "the wait stops when a call is answered" {
  var ticket = Ticket(call)
  ticket.connect(talk(15, 65, 5, 0))
  expect [14, 15, 64, 65].map(time => ticket.status_at(time))
    == [:waiting, :talking, :talking, :finished]
  expect [14, 15, 64, 500].map(time => ticket.waited_by(time)) == [4, 5, 5, 5]
}

test "a caller who is cut off waits again, with the patience that they had left" {
  var ticket = Ticket(call)
  ticket.connect(talk(15, 35, 5, 30))
  expect [34, 35, 59, 60].map(time => ticket.status_at(time))
    == [:talking, :waiting, :waiting, :abandoned]
  expect ticket.waited_by(45) == 15
  expect ticket.work_left() == 30
  expect ticket.hung_up_at(500) == 60
}
