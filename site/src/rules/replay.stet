// Plays a shift under one list of clauses, a second at a time. The caller who rang first is served
// first, by whichever agent in their pool has gone longest without a call.
import ./clauses { Clause, allow }
import ./desk { Desk }
import ./lists { is_ascending, places_where }
import ./people { Agent }
import ./shift { Call, Connection, Shift, Span }
import ./ticket { Ticket }

// `now` is the second that's being played.
pub type Replay {
  pub readonly shift: Shift,
  pub readonly clauses: List<Clause>,
  pub readonly tickets: List<Ticket>,
  pub readonly desks: List<Desk>,
  pub readonly now: Size = 0,
}
  // Whatever the clauses are, they're tried on the same calls, agents and outages.
  claim @tickets.size == @shift.calls.size and @desks.size == @shift.seats.size
  claim every call, ticket in @tickets { ticket.call == @shift.calls[call] }
  claim every agent, desk in @desks {
    desk.agent == @shift.seats[agent].agent and desk.outages == @shift.seats[agent].outages
  }
  // The callers and the agents tell the same story.
  claim every call, ticket in @tickets {
    every made in ticket.connections {
      made.call == call and made.agent < @desks.size and @desks[made.agent].connections.has(made)
    }
  }
  claim every agent, desk in @desks {
    every made in desk.connections {
      made.agent == agent
        and made.call < @tickets.size
        and @tickets[made.call].connections.has(made)
    }
  }
  claim every ticket in @tickets {
    every made in ticket.connections { made.span.from <= @now }
  }
  // A call only goes to an agent who is in its pool.
  claim every ticket in @tickets {
    every made in ticket.connections {
      allow(@clauses, ticket.call.caller(), made.waited, @desks[made.agent].agent, made.rest)
    }
  }
  // Nobody is left waiting while an agent who may take their call is idle.
  claim every time in 0..@now {
    every ticket in @tickets {
      every desk in @desks { not is_match(@clauses, ticket, desk, time) }
    }
  }
  // An agent never takes a call while an earlier one that they may take is left waiting.
  claim every desk in @desks {
    every made in desk.connections {
      every earlier, ticket in @tickets {
        if earlier < made.call { not passes_over(@clauses, made, desk.agent, ticket) }
      }
    }
  }
  // A call goes to the agent in its pool who has rested longest. So it had no better choice among
  // those who stayed idle, or those who took a later call in the same second.
  claim every ticket in @tickets {
    every made in ticket.connections {
      every agent, desk in @desks {
        if desk.status_at(made.span.from) == :idle {
          rest = desk.rest_at(made.span.from)
          not is_better(@clauses, ticket.call, made, agent, desk.agent, rest)
        }
      }
    }
  }
  claim every ticket in @tickets {
    every made in ticket.connections {
      every agent, desk in @desks {
        every other in desk.connections {
          if other.span.from == made.span.from and other.call > made.call {
            not is_better(@clauses, ticket.call, made, agent, desk.agent, other.rest)
          }
        }
      }
    }
  }

// Whether the agent could have had this waiting caller instead, when `made` began.
pub spec fn passes_over(clauses: [Clause], made: Connection, agent: Agent, ticket: Ticket) -> Bool {
  ticket.status_at(made.span.from) == :waiting
    and allow(clauses, ticket.call.caller(), ticket.waited_by(made.span.from), agent, made.rest)
}

// Whether the agent in this place should have had the call instead. A tie goes to whoever is listed
// first.
pub spec fn is_better(
  clauses: [Clause],
  call: Call,
  made: Connection,
  place: Int,
  agent: Agent,
  rest: Int,
) -> Bool {
  allow(clauses, call.caller(), made.waited, agent, rest)
    and (rest > made.rest or (rest == made.rest and place < made.agent))
}

pub fn Replay.new(shift: Shift, clauses: [Clause]) -> Replay {
  claim result.shift == shift and result.clauses == clauses and result.now == shift.length

  var replay = Replay {
    shift,
    clauses,
    tickets: shift.calls.map(call => Ticket(call)),
    desks: shift.seats.map(seat => Desk(seat)),
  }

  while replay.now < shift.length { replay.play_until(min(replay.now + 60, shift.length)) }

  replay
}

pub fn Replay.last_second(self) -> Int { @shift.length - 1 }

pub fn Replay.can_offer(self, call: Size, agent: Size, time: Int) -> Bool {
  is_match(@clauses, @tickets[call], @desks[agent], time)
}

fn is_match(clauses: [Clause], ticket: Ticket, desk: Desk, time: Int) -> Bool {
  if desk.status_at(time) != :idle or ticket.status_at(time) != :waiting { return false }
  allow(clauses, ticket.call.caller(), ticket.waited_by(time), desk.agent, desk.rest_at(time))
}

// No call has yet been connected in the second that's being played.
spec fn Replay.is_between_seconds(self) -> Bool {
  every desk in @desks {
    every made in desk.connections { made.span.from < @now }
  }
}

// Only a few calls are under way in any one minute, so it saves time to look at just those.
fn Replay.play_until(edit self, end: Size) {
  proved require @now <= end and @is_between_seconds()
  claim @now == end and @is_between_seconds()

  open = places_where(@tickets, ticket => ticket.call.arrives < end and not ticket.is_over(@now))
  while @now < end {
    invariant every call, ticket in @tickets {
      open.has(call) or ticket.call.arrives >= end or ticket.is_over(@now)
    }

    @play_second(open.filter(call => @tickets[call].status_at(@now) == :waiting))
  }
}

fn Replay.play_second(edit self, queue: [Size]) {
  proved require @is_between_seconds() and is_ascending(queue)
  proved require every call, ticket in @tickets {
    queue.has(call) or ticket.status_at(@now) != :waiting
  }

  claim @now == old @now + 1 and @is_between_seconds()
  claim every call, ticket in @tickets {
    queue.has(call) or identical(ticket, (old @tickets)[call])
  }

  idle = places_where(@desks, desk => desk.status_at(@now) == :idle)
  for at, call in queue {
    invariant every other in 0..@tickets.size {
      every agent in 0..@desks.size {
        if @can_offer(other, agent, @now) { idle.has(agent) and queue[at..].has(other) }
      }
    }

    invariant every desk in @desks {
      every made in desk.connections {
        made.span.from < @now or every later in queue[at..] { made.call < later }
      }
    }

    pool = idle.filter(agent => @can_offer(call, agent, @now))
    if @most_rested(pool) is some(agent) { @connect(call, agent) }
  }

  @now += 1
}

fn Replay.most_rested(self, pool: [Size]) -> Size? {
  proved require is_ascending(pool) and every agent in pool { agent < @desks.size }
  claim (result is none) == pool.is_empty()
  claim if result is some(agent) {
    pool.has(agent) and every other in pool { not @goes_before(other, agent) }
  }

  pool.min_by(agent => -@desks[agent].rest_at(@now))
}

spec fn Replay.goes_before(self, one: Size, other: Size) -> Bool {
  lead = @desks[one].rest_at(@now) - @desks[other].rest_at(@now)
  lead > 0 or (lead == 0 and one < other)
}

fn Replay.connect(edit self, call: Size, agent: Size) {
  proved require call < @tickets.size and agent < @desks.size and @can_offer(call, agent, @now)
  proved require every earlier in 0..call { not @can_offer(earlier, agent, @now) }
  proved require every other in 0..@desks.size {
    if @can_offer(call, other, @now) { not @goes_before(other, agent) }
  }

  proved require every desk in @desks {
    every made in desk.connections { made.span.from < @now or made.call < call }
  }

  claim @tickets[call].status_at(@now) == :talking and @desks[agent].status_at(@now) == :busy
  claim every other, ticket in @tickets {
    other == call or identical(ticket, (old @tickets)[other])
  }

  claim every other, desk in @desks { other == agent or identical(desk, (old @desks)[other]) }
  claim every made in @desks[agent].connections { made.span.from < @now or made.call == call }

  made = @connection(call, agent, @now)

  // The new connection passes over nobody, and starts now, so it leaves the past as it was.
  prove made.call == call and made.agent == agent and made.span.from == @now
  prove every earlier in 0..call {
    not passes_over(@clauses, made, @desks[agent].agent, @tickets[earlier])
  }

  @tickets[call].connect(made)
  @desks[agent].connect(made)
}

// The agent's training sets how long the call takes. If their line drops first, what they got done
// stays done.
fn Replay.connection(self, call: Size, agent: Size, now: Int) -> Connection {
  claim if result.is_cut_off() {
    any outage in @desks[agent].outages { outage.has(result.span.to) }
  }

  // It lasts just as long as the agent needs, or else it's marked as cut off. So a dropped call is
  // never taken for a finished one.
  spec percent = match @desks[agent].agent.skills.of(@tickets[call].call.topic) {
    :specialist => 100
    :basic => 130
    :untrained => 180
  }

  spec needed = @tickets[call].work_left() * percent
  spec talked = (result.span.to - now) * 100
  claim result.is_cut_off() == (talked < needed)
  claim if needed > 0 { talked < needed + 100 }

  ticket = @tickets[call]
  desk = @desks[agent]
  work = ticket.work_left()
  pace = desk.agent.skills.of(ticket.call.topic).pace
  wanted = Span { from: now, to: now + max(1, (work * pace).ceil_div(100)) }
  span = desk.until_outage(wanted)
  work_left = max(0, work - (span.to - now) * 100 / pace)
  Connection {
    call,
    agent,
    span,
    waited: ticket.waited_by(now),
    rest: desk.rest_at(now),
    work_left,
  }
}
