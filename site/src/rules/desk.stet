// The story of one agent's shift.
import ./clauses { rest_needed }
import ./people { Agent }
import ./shift { Connection, Seat, Span, are_apart }

pub type AgentStatus = idle | busy | offline

pub type Desk {
  pub readonly agent: Agent,
  pub readonly outages: List<Span>,
  pub readonly connections: List<Connection> = [],
}
  claim are_apart(@outages)
  // An agent holds one call at a time.
  claim every later in 0..@connections.size {
    every earlier in 0..later {
      @connections[earlier].span.to <= @connections[later].span.from
    }
  }
  // An agent who is offline holds none.
  claim every connection in @connections { is_clear(@outages, connection.span) }
  claim every connection in @connections { connection.span.from < connection.span.to }
  // A call is only cut off when the agent's line drops.
  claim every connection in @connections {
    if connection.is_cut_off() {
      any outage in @outages { outage.has(connection.span.to) }
    }
  }
  // The rest that a connection records is the real gap since the one before, if there was one.
  claim if @connections.first() is some(first) { first.rest == rest_needed + first.span.from }
  claim every at in 1..@connections.size {
    @connections[at].rest == @connections[at].span.from - @connections[at - 1].span.to
  }

pub spec fn is_clear(outages: [Span], span: Span) -> Bool {
  every outage in outages { max(outage.from, span.from) >= min(outage.to, span.to) }
}

pub fn Desk.new(seat: Seat) -> Desk { Desk { agent: seat.agent, outages: seat.outages } }

pub fn Desk.connect(edit self, connection: Connection) {
  proved require connection.span.from < connection.span.to and is_clear(@outages, connection.span)
  proved require every earlier in @connections { earlier.span.to <= connection.span.from }
  proved require if connection.is_cut_off() {
    any outage in @outages { outage.has(connection.span.to) }
  }

  proved require if @connections.last() is some(last) {
    connection.rest == connection.span.from - last.span.to
  } else {
    connection.rest == rest_needed + connection.span.from
  }

  // It doesn't rewrite the past.
  claim every time in 0..connection.span.from {
    @status_at(time) == (old self).status_at(time) and @rest_at(time) == (old self).rest_at(time)
  }

  @connections.push(connection)
}

// The last connection to have begun by this time.
pub fn Desk.latest(self, time: Int) -> Connection? {
  @connections.last_where(connection => connection.span.from <= time)
}

pub fn Desk.call_at(self, time: Int) -> Size? {
  claim (result is none) == every made in @connections { not made.span.has(time) }
  claim every made in @connections {
    if made.span.has(time) { result == made.call }
  }

  connection = try @latest(time)
  if time < connection.span.to { connection.call } else { none }
}

pub fn Desk.status_at(self, time: Int) -> AgentStatus {
  spec is_talking = any made in @connections { made.span.from <= time < made.span.to }
  spec is_down = any outage in @outages { outage.from <= time < outage.to }
  claim (result == :busy) == is_talking
  claim (result == :offline) == is_down
  claim (result == :idle) == (not is_talking and not is_down)

  if @call_at(time) is not none { return :busy }
  if @outages.any(outage => outage.has(time)) { :offline } else { :idle }
}

// How long it has been since the agent's last call. Everyone begins the shift rested.
pub fn Desk.rest_at(self, time: Int) -> Int {
  spec has_worked = any made in @connections { made.span.from <= time }
  claim if time >= 0 and not has_worked { result == rest_needed + time }

  // The rest reaches back to the end of a call, and no further.
  claim if has_worked {
    any made in @connections {
      made.span.from <= time and result == max(0, time - made.span.to)
    }
  }

  claim every made in @connections {
    if made.span.from <= time { result <= max(0, time - made.span.to) }
  }

  max(0, time - (@latest(time)?.span.to else -rest_needed))
}

// Returns as much of `wanted` as comes before the agent's line next drops.
pub fn Desk.until_outage(self, wanted: Span) -> Span {
  require wanted.from < wanted.to and @status_at(wanted.from) == :idle
  claim result.from == wanted.from and result.from < result.to <= wanted.to
  claim is_clear(@outages, result)
  claim result.to == wanted.to or any outage in @outages { outage.has(result.to) }

  var to = wanted.to
  for outage in @outages {
    if wanted.from < outage.from < min(to, outage.to) { to = outage.from }
  }

  Span { from: wanted.from, to }
}
