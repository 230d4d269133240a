// The harms that must never happen, put from the side of the callers and the agents. Each is proved
// for every replay that can be made.
import ./clauses { Clause, allow }
import ./drafts { Draft }
import ./replay { Replay }

pub proof fn an_essential_is_met_however_long_the_wait(replay: Replay, clause: Clause) {
  require replay.clauses.has(clause) and clause.is_essential
  claim every ticket in replay.tickets {
    every made in ticket.connections {
      caller = ticket.call.caller()
      if clause.covers(caller) {
        clause.need.is_met(caller, replay.desks[made.agent].agent, made.rest)
      }
    }
  }
}

pub proof fn nobody_gets_an_agent_who_cannot_understand_them(replay: Replay, clause: Clause) {
  require replay.clauses.has(clause) and clause.is_essential and clause.need == :language
  require clause.language is none and clause.topic is none
  claim every ticket in replay.tickets {
    every made in ticket.connections {
      replay.desks[made.agent].agent.languages.has(ticket.call.language)
    }
  }
}

pub proof fn an_essential_rest_is_a_full_minute(replay: Replay, clause: Clause) {
  require replay.clauses.has(clause) and clause.is_essential and clause.need == :rested
  require clause.language is none and clause.topic is none
  claim every desk in replay.desks {
    every at in 1..desk.connections.size {
      desk.connections[at].span.from - desk.connections[at - 1].span.to >= 60
    }
  }
}

pub proof fn no_preference_is_given_up_early(replay: Replay, clause: Clause) {
  require replay.clauses.has(clause)
  claim every ticket in replay.tickets {
    every made in ticket.connections {
      caller = ticket.call.caller()
      if clause.covers(caller) and ticket.waited_by(made.span.from) < clause.hold {
        clause.need.is_met(caller, replay.desks[made.agent].agent, made.rest)
      }
    }
  }
}

// If an agent is neither talking nor offline while a caller waits, they fail an essential clause,
// or a preference whose hold isn't up.
pub proof fn no_preference_holds_a_caller_too_long(
  replay: Replay,
  call: Size,
  agent: Size,
  time: Size,
) {
  require call < replay.tickets.size and agent < replay.desks.size and time < replay.now

  spec ticket = replay.tickets[call]
  spec desk = replay.desks[agent]

  require ticket.status_at(time) == :waiting
  require every made in desk.connections { not made.span.has(time) }
  require every outage in replay.shift.seats[agent].outages { not outage.has(time) }

  claim any clause in replay.clauses {
    clause.covers(ticket.call.caller())
      and not clause.need.is_met(ticket.call.caller(), desk.agent, desk.rest_at(time))
      and (clause.is_essential or ticket.waited_by(time) < clause.hold)
  }
}

// A caller who has reached the last resort only waits beside an idle agent who fails an essential
// clause.
pub proof fn nobody_waits_past_the_last_resort_for_a_better_match(
  draft: Draft,
  replay: Replay,
  call: Size,
  agent: Size,
  time: Size,
) {
  require replay.clauses == draft.applied_clauses()
  require call < replay.tickets.size and agent < replay.desks.size and time < replay.now

  spec ticket = replay.tickets[call]
  spec desk = replay.desks[agent]

  require ticket.status_at(time) == :waiting and desk.status_at(time) == :idle
  require draft.last_resort is some(limit) and ticket.waited_by(time) >= limit

  claim any clause in draft.clauses {
    clause.is_essential
      and clause.covers(ticket.call.caller())
      and not clause.need.is_met(ticket.call.caller(), desk.agent, desk.rest_at(time))
  }
}

// A call only goes to an agent who fails one of the draft's own clauses if that's a preference, and
// the caller has waited for its hold or for the last resort.
pub proof fn the_last_resort_gives_up_no_essential_and_nothing_early(
  draft: Draft,
  replay: Replay,
  place: Size,
) {
  require replay.clauses == draft.applied_clauses() and place < draft.clauses.size

  spec clause = draft.clauses[place]

  claim every ticket in replay.tickets {
    every made in ticket.connections {
      caller = ticket.call.caller()
      waited = ticket.waited_by(made.span.from)
      is_met = clause.need.is_met(caller, replay.desks[made.agent].agent, made.rest)
      if clause.covers(caller) and not is_met {
        not clause.is_essential
          and (waited >= clause.hold or (draft.last_resort is some(limit) and waited >= limit))
      }
    }
  }
}

// A caller who rang earlier is only passed over for an agent who isn't in their pool. That holds
// after they've been cut off too.
pub proof fn nobody_jumps_the_queue(replay: Replay, first: Size, second: Size) {
  require first < replay.tickets.size and second < replay.tickets.size

  spec ticket = replay.tickets[first]

  require ticket.call.arrives < replay.tickets[second].call.arrives

  claim every made in replay.tickets[second].connections {
    waited = ticket.waited_by(made.span.from)
    if ticket.status_at(made.span.from) == :waiting {
      not allow(
        replay.clauses,
        ticket.call.caller(),
        waited,
        replay.desks[made.agent].agent,
        made.rest,
      )
    }
  }
}

pub proof fn no_two_callers_share_an_agent(replay: Replay, one: Size, other: Size, time: Int) {
  require one < other < replay.tickets.size
  claim every first in replay.tickets[one].connections {
    every second in replay.tickets[other].connections {
      if first.span.has(time) and second.span.has(time) { first.agent != second.agent }
    }
  }
}
