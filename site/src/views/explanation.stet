// Says why one waiting call hasn't been offered to anyone.
import ../rules/clauses { allow, rest_needed }
import ../rules/desk { AgentStatus }
import ../rules/reasons { Bystander, Reason }
import ../rules/ticket { Ticket }
import ../state/figures
import ../state/plan
import ../state/playback
import ./words

pub view Explanation() {
  <section class="explanation" aria-label="Why this call waits">
    if playback.explained is some(call) {
      <WaitingCall call={call}/>
    } else {
      <p class="muted">"Nobody is waiting. Press Play, or skip to the next holdup."</p>
    }
  </section>
}

view WaitingCall(call: Size) {
  ticket = figures.played.tickets.get(call) else return
  idle = reasons.bystanders(figures.played, call, playback.time)

  <hgroup>
    <h3>"Why is call {call + 1} waiting?"</h3>
    <p class="story">"{past(ticket)} {future(ticket)}"</p>
  </hgroup>
  <h4>"In its pool, but not free"</h4>
  <p class="pool">{pool(ticket)}</p>
  <h4>"Idle, but not offered it"</h4>
  if idle.is_empty() { <p>"No agent is idle."</p> }
  <ul>
    for bystander in idle { <IdleAgent bystander={bystander}/> }
  </ul>
}

view IdleAgent(bystander: Bystander) {
  <li>
    <b class="bystander">{plan.team[bystander.agent].name}</b>
    <div>
      for reason in bystander.reasons { <ReasonLine reason={reason}/> }
    </div>
  </li>
}

view ReasonLine(reason: Reason) {
  <p class="reason">
    <span class="token" class.locked={reason.is_essential} data-tip="Clause {reason.clause + 1}">
      "{reason.clause + 1}"
    </span>
    <span>
      "{reason.need.lack} "
      <small class.soon={reason.countdown is not none}>{outlook(reason)}</small>
    </span>
  </p>
}

fn outlook(reason: Reason) -> Text {
  left = reason.countdown else return "essential"
  time = words.minutes(left.seconds)
  match left.until {
    :relaxed if reason.ends_at_last_resort(plan.chosen_draft) => "last resort in {time}"
    :relaxed => "relaxes in {time}"
    :rested if reason.is_essential => "essential, rested in {time}"
    :rested => "rested in {time}"
  }
}

fn past(ticket: Ticket) -> Text {
  rang = "Rang from {ticket.call.town.label}, at {words.exact_clock(ticket.call.arrives)}."
  made = ticket.latest(playback.time) else return rang
  "{rang} Was cut off when {plan.team[made.agent].name}'s line dropped."
}

fn future(ticket: Ticket) -> Text {
  time = playback.time
  if ticket.connections.first_where(made => made.span.from > time) is some(next) {
    return "{plan.team[next.agent].name} will answer at {words.exact_clock(next.span.from)}."
  }

  leaves = ticket.hung_up_at(figures.played.last_second())
    else return "Will still be waiting at the close."
  "Will hang up at {words.exact_clock(leaves)}."
}

// The agents whom the clauses would allow, once free and rested.
fn pool(ticket: Ticket) -> Text {
  waited = ticket.waited_by(playback.time)
  desks = figures.played.desks.filter(
    desk => allow(plan.applied_clauses, ticket.call.caller(), waited, desk.agent, rest_needed)
  )
  if desks.is_empty() { return "Nobody on the team." }
  var sentences = List<Text>()
  for status in AgentStatus.all {
    names = desks.filter(desk => desk.status_at(playback.time) == status).map(it => it.agent.name)
    if not names.is_empty() { sentences.push("{excuse(status)}: {names.join(", ")}.") }
  }

  sentences.join(" ")
}

table excuse(status: AgentStatus) -> Str {
  :idle    => "Resting"
  :busy    => "On a call"
  :offline => "Offline"
}
