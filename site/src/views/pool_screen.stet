// A ladder of the agents who join one kind of caller's pool as the wait goes on.
import avatar { Avatar }
import ../rules/people { Agent, Caller, Language, Topic }
import ../rules/places { Region }
import ../rules/pool { Step }
import ../state/plan
import ./words

var caller = Caller { language: :english, topic: :claims, region: :prairies }

pub view PoolScreen() {
  live left_out =
    plan.team.filter(agent => pool.joins_after(plan.applied_clauses, @caller, agent) is none)

  <CallerPicker/>
  <ol>
    for step in pool.steps(plan.applied_clauses, @caller, plan.team) { <Rung step={step}/> }
    if not @left_out.is_empty() {
      <li class="left-out">
        <span class="wait">"Never"</span>
        <span class="circle"></span>
        <div>
          <p class="change">"An essential clause keeps these agents out, however long the wait."</p>
          <Agents agents={@left_out}/>
        </div>
      </li>
    }
  </ol>
  if plan.applied_clauses.any(clause => clause.need == :rested) {
    <p class="hint">"This takes every agent to have had their minute's rest."</p>
  }
}

view CallerPicker() {
  <div class="row picker">
    "A call in"
    <select aria-label="The caller's language" value={edit @caller.language}>
      for language in Language.all { <option value={language.name}>{language.label}</option> }
    </select>
    "about"
    <select aria-label="The caller's topic" value={edit @caller.topic}>
      for topic in Topic.all { <option value={topic.name}>{topic.name}</option> }
    </select>
    "from"
    <select aria-label="The caller's region" value={edit @caller.region}>
      for region in Region.all { <option value={region.name}>{region.label}</option> }
    </select>
  </div>
}

view Rung(step: Step) {
  // The disc's area is the pool's share of the team.
  live diameter = 10.0 * words.percent(step.size, plan.team.size).sqrt()

  <li>
    <span class="wait">
      if step.wait == 0 { "At once" } else { {words.minutes(step.wait)} }
    </span>
    <span class="circle"><span style.width="{@diameter}%"></span></span>
    <div>
      <p class="change">
        <b class="pool-size">"{step.size} of {plan.team.size} may answer"</b>
        if step.is_last_resort(plan.chosen_draft) {
          <span class="badge warning">"Last resort"</span>
        }
        for place, clause in plan.applied_clauses if step.relaxing.has(place) key place {
          <span class="relaxing">
            <span class="token">"{place + 1}"</span>" "<s>"must {clause.need.demand}"</s>
          </span>
        }
      </p>
      <Agents agents={step.newcomers}/>
    </div>
  </li>
}

view Agents(agents: [Agent]) {
  <div class="agents">
    for place, agent in agents key place {
      <span class="agent">
        <Avatar name={agent.name} aria-hidden="true"/>
        <span><b>{agent.name}</b><small>{agent.skills.of(@caller.topic).label}</small></span>
        <Bars agent={agent}/>
      </span>
    }
    if agents.is_empty() { <span class="muted">"Nobody joins."</span> }
  </div>
}

view Bars(agent: Agent) {
  places = pool.kept_out_by(plan.applied_clauses, @caller, agent)

  if places.is_empty() { return }

  <span class="bars">
    for place in places {
      <span class="kept-out">
        <span class="token locked" data-tip="Clause {place + 1}">"{place + 1}"</span>
        " {plan.applied_clauses[place].need.lack}"
      </span>
    }
  </span>
}
