// The story of one call. Its status at any moment is worked out from its connections, so there is
// no queue that a call could fall out of.
import ./shift { Call, Connection }

pub type CallStatus = expected | waiting | talking | finished | abandoned

pub type Ticket { pub readonly call: Call, pub readonly connections: List<Connection> = [] }
  // A caller talks to one agent at a time.
  claim every later in 0..@connections.size {
    every earlier in 0..later {
      @connections[earlier].span.to <= @connections[later].span.from
    }
  }
  claim every connection in @connections {
    @call.arrives <= connection.span.from < connection.span.to
  }
  // The wait that a connection records is the time that the caller really spent in the queue.
  claim every at, connection in @connections {
    connection.waited == wait_after(@call, @connections[..at].last(), connection.span.from)
  }
  // A call that has been abandoned or finished is never answered afterward.
  claim every connection in @connections { connection.waited < @call.patience }
  claim every at in 1..@connections.size { @connections[at - 1].is_cut_off() }

spec fn wait_after(call: Call, previous: Connection?, time: Int) -> Int {
  if previous is some(cut_off) {
    cut_off.waited + time - cut_off.span.to
  } else {
    time - call.arrives
  }
}

pub fn Ticket.new(call: Call) -> Ticket { Ticket { call } }

pub fn Ticket.connect(edit self, connection: Connection) {
  proved require @call.arrives <= connection.span.from < connection.span.to
  proved require every earlier in @connections { earlier.span.to <= connection.span.from }
  proved require connection.waited == wait_after(@call, @connections.last(), connection.span.from)
  proved require connection.waited < @call.patience
  proved require if @connections.last() is some(last) { last.is_cut_off() }

  // It doesn't rewrite the past.
  claim every time in 0..connection.span.from {
    @status_at(time) == (old self).status_at(time)
      and @waited_by(time) == (old self).waited_by(time)
  }

  @connections.push(connection)
}

// The last connection to have begun by this time.
pub fn Ticket.latest(self, time: Int) -> Connection? {
  @connections.last_where(connection => connection.span.from <= time)
}

// How long the caller has spent in the queue. If they're cut off, the clock goes on from where it
// stopped.
pub fn Ticket.waited_by(self, time: Int) -> Int {
  // `a_wait_is_the_time_queued`, below, says exactly what it is.
  claim 0 <= result <= @call.patience

  waited = match @latest(time) {
    some(connection) if connection.is_cut_off() =>
      connection.waited + max(0, time - connection.span.to)
    some(connection) => connection.waited
    none => max(0, time - @call.arrives)
  }

  min(waited, @call.patience)
}

pub fn Ticket.status_at(self, time: Int) -> CallStatus {
  spec is_talking = any made in @connections { made.span.from <= time < made.span.to }
  spec is_done = any made in @connections { made.span.to <= time and made.work_left <= 0 }
  spec is_unserved = @call.arrives <= time and not is_talking and not is_done
  claim (result == :expected) == (time < @call.arrives)
  claim (result == :talking) == is_talking
  claim (result == :finished) == is_done
  claim (result == :waiting) == (is_unserved and @waited_by(time) < @call.patience)
  claim (result == :abandoned) == (is_unserved and @waited_by(time) == @call.patience)

  if time < @call.arrives { return :expected }
  if @latest(time) is some(connection) {
    if time < connection.span.to { return :talking }
    if not connection.is_cut_off() { return :finished }
  }

  if @waited_by(time) < @call.patience { :waiting } else { :abandoned }
}

pub fn Ticket.work_left(self) -> Int { @connections.last()?.work_left else @call.work }

pub fn Ticket.is_over(self, time: Int) -> Bool { @status_at(time) is :finished | :abandoned }

// When the caller hung up, if they had by this time.
pub fn Ticket.hung_up_at(self, time: Int) -> Int? {
  claim (result is none) == (@status_at(time) != :abandoned)
  claim if result is some(left) {
    left <= time and @status_at(left - 1) == :waiting and @status_at(left) == :abandoned
  }

  if @status_at(time) != :abandoned { return none }
  cut_off = @latest(time) else return @call.arrives + @call.patience
  cut_off.span.to + @call.patience - cut_off.waited
}

pub spec fn Ticket.seconds_queued(self, time: Int) -> Int {
  range_list(0, time).count(second => @status_at(second) == :waiting)
}

// A wait is just the number of seconds that the caller has spent in the queue.
pub proof fn a_wait_is_the_time_queued(ticket: Ticket, time: Size) {
  claim ticket.waited_by(time) == ticket.seconds_queued(time)

  if time > 0 {
    a_wait_is_the_time_queued(ticket, time - 1)
    the_clock_runs_while_waiting(ticket, time - 1)
  }
}

proof fn the_clock_runs_while_waiting(ticket: Ticket, time: Size) {
  claim ticket.waited_by(time + 1)
    == ticket.waited_by(time) + Int(ticket.status_at(time) == :waiting)
}

pub proof fn an_ended_call_stays_ended(ticket: Ticket, time: Size, later: Size) {
  require time <= later and ticket.is_over(time)
  claim ticket.status_at(later) == ticket.status_at(time)
}
