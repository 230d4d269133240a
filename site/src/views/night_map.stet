// The agents' homes on a map of Canada, with a thread to each from the caller who is on the line.
import ../rules/desk { AgentStatus, Desk }
import ../rules/people { Language }
import ../state/figures
import ../state/playback
import ./atlas

pub view NightMap() {
  <svg
    class="map"
    viewBox="0 0 {atlas.width} {atlas.height}"
    role="group"
    aria-label="Map of the agents"
  >
    <path class="land" d={atlas.land}/>
    for place, desk in figures.played.desks key place { <Thread desk={desk}/> }
    for call in playback.queue { <Ringing call={call}/> }
    for place, desk in figures.played.desks key place { <Home desk={desk}/> }
  </svg>
  <Legend/>
}

view Thread(desk: Desk) {
  live call = desk.call_at(playback.time).map(place => figures.shift.calls[place])

  if @call is some(call) {
    from = atlas.locate(call.town)
    <g class="thread speaks-{call.language.name}" key={call.arrives}>
      <path d={atlas.arc(call.town, desk.agent.home)} pathLength="1"/>
      <circle cx={from.x} cy={from.y} r="2.5"/>
    </g>
  }
}

view Ringing(call: Size) {
  caller = figures.shift.calls.get(call) else return
  at = atlas.locate(caller.town)

  <g
    class="ringing speaks-{caller.language.name}"
    class.explained={playback.explained == call}
    transform="translate({at.x} {at.y})"
  >
    <circle r="3.5"/>
    <circle class="ripple" r="17"/>
  </g>
}

view Home(desk: Desk) {
  live at = atlas.locate(desk.agent.home)
  live status = desk.status_at(playback.time)
  live caption = "{desk.agent.name}, {desk.agent.home.label}: {describe(@status)}"

  <g
    class="home"
    transform="translate({@at.x} {@at.y})"
    role="img"
    aria-label={@caption}
    data-tip={@caption}
  >
    <House status={@status}/>
    <text y="22">{desk.agent.name}</text>
  </g>
}

view House(status: AgentStatus) {
  <g class="house is-{status.name}">
    <path class="walls" d="M-9 8V-2L0 -10L9 -2V8Z"/>
    if status == :offline {
      <path class="cross" d="M-3 -2L3 4M3 -2L-3 4"/>
    } else {
      <path class="door" d="M-2 8V1H2V8Z"/>
    }
  </g>
}

table describe(status: AgentStatus) -> Str {
  :idle    => "idle"
  :busy    => "on a call"
  :offline => "offline"
}

view Legend() {
  <div class="legend">
    for status in AgentStatus.all {
      count = figures.played.desks.count(desk => desk.status_at(playback.time) == status)
      <span class="head-count">
        <svg viewBox="-11 -12 22 22" width="15" aria-hidden="true"><House status={status}/></svg>
        "{count} {describe(status)}"
      </span>
    }
    <span class="end"><i class="ring"></i>"Waiting"</span>
    for language in Language.all {
      <span><i class="speaks-{language.name}"></i>{language.label}</span>
    }
  </div>
}
