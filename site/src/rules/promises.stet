// The harms that must never happen, put from the side of the callers and the agents. Each is proved
// for every replay that can be made.
import ./clauses { Clause }
import ./replay { Replay }

pub proof fn an_essential_is_met_however_long_the_wait(replay: Replay, clause: Clause) {
  require replay.clauses.has(clause) and clause.is_essential
  claim every ticket in replay.tickets {
    every made in ticket.connections {
      caller = ticket.call.caller()
      if clause.covers(caller) {
        clause.need.is_met(caller, replay.desks[made.agent].agent, made.rest)
      }
    }
  }
}

pub proof fn nobody_gets_an_agent_who_cannot_understand_them(replay: Replay, clause: Clause) {
  require replay.clauses.has(clause) and clause.is_essential and clause.need == :language
  require clause.language is none and clause.topic is none
  claim every ticket in replay.tickets {
    every made in ticket.connections {
      replay.desks[made.agent].agent.languages.has(ticket.call.language)
    }
  }
}

pub proof fn no_two_callers_share_an_agent(replay: Replay, one: Size, other: Size, time: Int) {
  require one < other < replay.tickets.size
  claim every first in replay.tickets[one].connections {
    every second in replay.tickets[other].connections {
      if first.span.has(time) and second.span.has(time) { first.agent != second.agent }
    }
  }
}
