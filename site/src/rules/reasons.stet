// Who is waiting at a moment of the shift, and why the idle agents aren't offered their calls.
import ./clauses { Need, allow }
import ./replay { Replay, places_where }

// The calls that are waiting, in the order that they'd be served.
pub fn queue_at(replay: Replay, time: Int) -> List<Size> {
  places_where(replay.tickets, ticket => ticket.status_at(time) == :waiting)
}

pub fn idle_at(replay: Replay, time: Int) -> List<Size> {
  places_where(replay.desks, desk => desk.status_at(time) == :idle)
}

// A clause that keeps an agent from a call. `relaxes_in` is none if it's essential.
pub data Reason { key clause: Size, need: Need, relaxes_in: Int? }

pub fn why_not(replay: Replay, call: Size, agent: Size, time: Int) -> List<Reason> {
  require call < replay.tickets.size and agent < replay.desks.size and 0 <= time < replay.now
  spec is_waiting = replay.tickets[call].status_at(time) == :waiting
  spec is_idle = replay.desks[agent].status_at(time) == :idle

  // There's always a reason, and it's called essential just when its clause is.
  claim if is_waiting and is_idle { not result.is_empty() }
  claim every reason in result {
    (reason.relaxes_in is none) == replay.clauses[reason.clause].is_essential
  }

  // No reason is a preference that has already relaxed, or something that the agent satisfies.
  claim every reason in result {
    desk = replay.desks[agent]
    (reason.relaxes_in else 1) > 0
      and not reason.need.is_met(replay.tickets[call].call.caller(), desk.agent, desk.rest_at(time))
  }

  desk = replay.desks[agent]
  caller = replay.tickets[call].call.caller()
  waited = replay.tickets[call].waited_by(time)
  var found = List<Reason>()
  for place, clause in replay.clauses {
    invariant found.is_empty()
      == allow(replay.clauses[..place], caller, waited, desk.agent, desk.rest_at(time))

    if clause.bars(caller, waited, desk.agent, desk.rest_at(time)) {
      relaxes_in: Int? = if clause.is_essential { none } else { clause.hold - waited }
      found.push(Reason { clause: place, need: clause.need, relaxes_in })
    }
  }

  found
}

// An idle agent, and all that keeps them from a call.
pub data Bystander { key agent: Size, reasons: List<Reason> }

// Those who will be let in soonest come first.
pub fn bystanders(replay: Replay, call: Size, time: Int) -> List<Bystander> {
  found = idle_at(replay, time)
    .map(agent => Bystander { agent, reasons: why_not(replay, call, agent, time) })
  found.sorted_by(it => it.barred_for())
}

fn Bystander.barred_for(self) -> Int {
  @reasons.map(reason => reason.relaxes_in else Int.max_value()).max() else 0
}

// The first moment at which a call is waiting although some agent is idle.
pub data Holdup { time: Int, call: Size }

pub fn first_holdup(replay: Replay, call: Size) -> Holdup? {
  ticket = replay.tickets[call]
  for time in ticket.call.arrives..replay.shift.length {
    if ticket.is_over(time) { break }
    if ticket.status_at(time) == :waiting and not idle_at(replay, time).is_empty() {
      return Holdup { time, call }
    }
  }

  none
}

pub fn next_holdup(replay: Replay, after: Int) -> Holdup? {
  holdups = places_where(replay.tickets, ticket => not ticket.is_over(after))
    .filter_map(call => first_holdup(replay, call))
  holdups.filter(it => it.time > after).min_by(it => it.time)
}
