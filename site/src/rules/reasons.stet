// Why the idle agents aren't offered a waiting call, and how long each reason will last.
import ./clauses { Clause, Need, allow, rest_needed }
import ./drafts { Draft }
import ./queue { idle_at }
import ./replay { Replay }

// A reason ends when its clause relaxes, or when the agent has had their rest.
pub type Ending = relaxed | rested
pub data Countdown { seconds: Int, until: Ending }

// A clause that keeps an agent from a call. `countdown` is none if it always will.
pub data Reason { key clause: Size, need: Need, is_essential: Bool, countdown: Countdown? }

pub fn why_not(replay: Replay, call: Size, agent: Size, time: Int) -> List<Reason> {
  require call < replay.tickets.size and agent < replay.desks.size and 0 <= time < replay.now
  spec is_waiting = replay.tickets[call].status_at(time) == :waiting
  spec is_idle = replay.desks[agent].status_at(time) == :idle
  spec asker = replay.tickets[call].call.caller()
  spec wait = replay.tickets[call].waited_by(time)
  spec candidate = replay.desks[agent].agent
  spec rest = replay.desks[agent].rest_at(time)

  // There's always a reason.
  claim if is_waiting and is_idle { not result.is_empty() }

  // Each names a clause that covers the caller, with that clause's requirement, which the agent
  // fails.
  claim every reason in result {
    reason.clause < replay.clauses.size
      and replay.clauses[reason.clause].covers(asker)
      and reason.need == replay.clauses[reason.clause].need
      and not reason.need.is_met(asker, candidate, rest)
  }

  // It's called essential just when its clause is, and any other has a countdown. That names what
  // happens as it runs out, which is the end of the rest if there's a tie.
  claim every reason in result {
    clause = replay.clauses[reason.clause]
    reason.is_essential == clause.is_essential and match reason.countdown {
      some(left) if reason.need == :rested and rest + left.seconds == 60 =>
        left.seconds > 0 and left.until == :rested
      some(left) => left.seconds > 0
        and left.until == :relaxed
        and not clause.is_essential
        and wait + left.seconds == clause.hold
      none => clause.is_essential
    }
  }

  // If both stay free, a reason keeps the agent from the call for just as long as its countdown.
  claim every reason in result {
    every delay: u32 {
      replay.clauses[reason.clause].bars(asker, wait + delay, candidate, rest + delay)
        == not (reason.countdown is some(left) and delay >= left.seconds)
    }
  }

  // None is left out, and none is given twice.
  claim every place, clause in replay.clauses {
    is_failed = clause.covers(asker) and not clause.need.is_met(asker, candidate, rest)
    if is_failed and (clause.is_essential or wait < clause.hold) {
      any reason in result { reason.clause == place }
    }
  }

  claim every at in 1..result.size { result[at - 1].clause < result[at].clause }

  desk = replay.desks[agent]
  caller = replay.tickets[call].call.caller()
  waited = replay.tickets[call].waited_by(time)
  var found = List<Reason>()
  for place, clause in replay.clauses {
    invariant found.is_empty()
      == allow(replay.clauses[..place], caller, waited, desk.agent, desk.rest_at(time))

    if clause.bars(caller, waited, desk.agent, desk.rest_at(time)) {
      found.push(Reason {
        clause: place,
        need: clause.need,
        is_essential: clause.is_essential,
        countdown: countdown(clause, waited, desk.rest_at(time)),
      })
    }
  }

  found
}

// A lack of rest mends itself, even if its clause never relaxes.
fn countdown(clause: Clause, waited: Int, rest: Int) -> Countdown? {
  rested = Countdown { seconds: rest_needed - rest, until: :rested }
  relaxed = Countdown { seconds: clause.hold - waited, until: :relaxed }
  if clause.need == :rested and (clause.is_essential or rested.seconds <= relaxed.seconds) {
    return rested
  }

  if clause.is_essential { none } else { relaxed }
}

// A replay only knows the waits that were applied, so it takes the draft to tell whose wait it was.
pub fn Reason.ends_at_last_resort(self, draft: Draft) -> Bool {
  @countdown?.until == :relaxed and draft.cuts_short(@clause)
}

// A reason is put down to the last resort just if the clause would otherwise go on keeping the
// agent out, so never on a tie. Its countdown then ends as the caller's wait reaches the last
// resort.
pub proof fn the_last_resort_is_named_just_when_it_is_sooner(
  draft: Draft,
  replay: Replay,
  call: Size,
  agent: Size,
  time: Int,
) {
  require replay.clauses == draft.applied_clauses()
  require call < replay.tickets.size and agent < replay.desks.size and 0 <= time < replay.now

  spec ticket = replay.tickets[call]
  spec desk = replay.desks[agent]

  claim every reason in why_not(replay, call, agent, time) {
    if reason.countdown is some(left) {
      waited = ticket.waited_by(time) + left.seconds
      rest = desk.rest_at(time) + left.seconds
      is_sooner = draft.clauses[reason.clause].bars(ticket.call.caller(), waited, desk.agent, rest)
      reason.ends_at_last_resort(draft) == is_sooner
        and if is_sooner { draft.last_resort is some(limit) and limit == waited }
    }
  }

  // The clause still bars in the countdown's last second, so a rest hasn't ended before it.
  prove every reason in why_not(replay, call, agent, time) {
    if reason.countdown is some(left) {
      replay.clauses[reason.clause].bars(
        ticket.call.caller(),
        ticket.waited_by(time) + (left.seconds - 1),
        desk.agent,
        desk.rest_at(time) + (left.seconds - 1),
      )
    }
  }
}

// An idle agent, and all that keeps them from a call.
pub data Bystander { key agent: Size, reasons: List<Reason> }

// Those who will be let in soonest come first.
pub fn bystanders(replay: Replay, call: Size, time: Int) -> List<Bystander> {
  require call < replay.tickets.size and 0 <= time < replay.now

  // It lists just the idle agents, each with their own reasons.
  claim every agent, desk in replay.desks {
    (desk.status_at(time) == :idle) == any it in result { it.agent == agent }
  }

  claim every it in result { it.reasons == why_not(replay, call, it.agent, time) }

  // Nobody will be let in before someone who is listed above them.
  claim every at in 1..result.size {
    every delay: u32 {
      if is_let_in(replay, call, result[at].agent, time, delay) {
        is_let_in(replay, call, result[at - 1].agent, time, delay)
      }
    }
  }

  found = idle_at(replay, time)
    .map(agent => Bystander { agent, reasons: why_not(replay, call, agent, time) })
  prove every it in found {
    every delay: u32 {
      is_let_in(replay, call, it.agent, time, delay) == (delay >= it.barred_for())
    }
  } by {
    barred_until_let_in(replay, call, it, time)
  }

  found.sorted_by(it => it.barred_for())
}

// Whether the agent will be in the call's pool, if both are still free after this delay.
pub spec fn is_let_in(replay: Replay, call: Size, agent: Size, time: Int, delay: Int) -> Bool {
  ticket = replay.tickets[call]
  desk = replay.desks[agent]
  allow(
    replay.clauses,
    ticket.call.caller(),
    ticket.waited_by(time) + delay,
    desk.agent,
    desk.rest_at(time) + delay,
  )
}

fn Bystander.barred_for(self) -> Int {
  claim every delay: u32 {
    (delay >= result) == every reason in @reasons { delay >= reason.lasts_for() }
  }

  @reasons.map(reason => reason.lasts_for()).max() else 0
}

fn Reason.lasts_for(self) -> Int { @countdown?.seconds else Int.max_value() }

proof fn barred_until_let_in(replay: Replay, call: Size, it: Bystander, time: Int) {
  require call < replay.tickets.size and it.agent < replay.desks.size and 0 <= time < replay.now
  require it.reasons == why_not(replay, call, it.agent, time)

  claim every delay: u32 {
    is_let_in(replay, call, it.agent, time, delay) == (delay >= it.barred_for())
  }
}
