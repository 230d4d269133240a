// The story of one call. Its status at any moment is worked out from its connections, so there is
// no queue that a call could fall out of.
import ./shift { Call, Connection }

pub type CallStatus = expected | waiting | talking | finished | abandoned

pub type Ticket { pub readonly call: Call, pub readonly connections: List<Connection> = [] }
  // A caller talks to one agent at a time.
  claim every later in 0..@connections.size {
    every earlier in 0..later {
      @connections[earlier].span.to <= @connections[later].span.from
    }
  }
  claim every connection in @connections {
    @call.arrives <= connection.span.from < connection.span.to
  }
  // The wait that a connection records is the time that the caller really spent in the queue.
  claim every at, connection in @connections {
    connection.waited == wait_after(@call, @connections[..at].last(), connection.span.from)
  }
  // A call that has been abandoned or finished is never answered afterward.
  claim every connection in @connections { connection.waited < @call.patience }
  claim every at in 1..@connections.size { @connections[at - 1].is_cut_off() }

spec fn wait_after(call: Call, previous: Connection?, time: Int) -> Int {
  if previous is some(cut_off) {
    cut_off.waited + time - cut_off.span.to
  } else {
    time - call.arrives
  }
}

pub fn Ticket.new(call: Call) -> Ticket { Ticket { call } }

pub fn Ticket.connect(edit self, connection: Connection) {
  proved require @call.arrives <= connection.span.from < connection.span.to
  proved require every earlier in @connections { earlier.span.to <= connection.span.from }
  proved require connection.waited == wait_after(@call, @connections.last(), connection.span.from)
  proved require connection.waited < @call.patience
  proved require if @connections.last() is some(last) { last.is_cut_off() }

  @connections.push(connection)
}

// The last connection to have begun by this time.
pub fn Ticket.latest(self, time: Int) -> Connection? {
  @connections.last_where(connection => connection.span.from <= time)
}

// How long the caller has spent in the queue. If they're cut off, the clock goes on from where it
// stopped.
pub fn Ticket.waited_by(self, time: Int) -> Int {
  waited = match @latest(time) {
    some(connection) if connection.is_cut_off() =>
      connection.waited + max(0, time - connection.span.to)
    some(connection) => connection.waited
    none => max(0, time - @call.arrives)
  }

  min(waited, @call.patience)
}

pub fn Ticket.status_at(self, time: Int) -> CallStatus {
  if time < @call.arrives { return :expected }
  if @latest(time) is some(connection) {
    if time < connection.span.to { return :talking }
    if not connection.is_cut_off() { return :finished }
  }

  if @waited_by(time) < @call.patience { :waiting } else { :abandoned }
}

pub fn Ticket.work_left(self) -> Int { @connections.last()?.work_left else @call.work }

pub fn Ticket.is_over(self, time: Int) -> Bool { @status_at(time) is :finished | :abandoned }

// When the caller hung up, if they had by this time.
pub fn Ticket.hung_up_at(self, time: Int) -> Int? {
  if @status_at(time) != :abandoned { return none }
  cut_off = @latest(time) else return @call.arrives + @call.patience
  cut_off.span.to + @call.patience - cut_off.waited
}
