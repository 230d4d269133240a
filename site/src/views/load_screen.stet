// Each agent's shift, and how hard it was.
import fields
import icons { Icon }
import extra/data_table { column }
import ../rules/desk { Desk }
import ../rules/load { Load, overwork_percent }
import ../rules/people { Language }
import ../rules/shift { Span }
import ../state/figures
import ../state/plan
import ./words

data AgentRow { place: Int, name: Text, percent: Int, load: Load }

AgentRow is fields.Fields

const columns = [
  column("name", "Agent"),
  column("strip", "Their shift", cell_class: "strip-cell", has_data: false),
  column("percent", "Load"),
  column("load.calls", "Calls"),
  column("load.cut_offs", "Cut off"),
  column("load.longest_run", "Longest run"),
]

pub view LoadScreen() {
  live rows = List.filled_by(figures.loads.size, place => {
    worked = figures.loads[place]
    AgentRow { place, name: plan.team[place].name, percent: worked.percent(), load: worked }
  })

  live table = data_table.table(@rows, row => "{row.place}", columns, default_sort: "-percent")

  <div class="legend">
    for language in Language.all {
      <span><i class="speaks-{language.name}"></i>"{language.label} call"</span>
    }
    <span><i class="outage"></i>"Offline"</span>
  </div>
  <data_table.Table id="agents" class="in-pane" table={@table} label="Load by agent">
    view cell(row, field) {
      match field {
        "name" => <Who place={row.place}/>
        "strip" => <Strip desk={figures.played.desks[row.place]}/>
        "percent" => <Gauge worked={row.load}/>
        "load.longest_run" => "{row.load.longest_run / 60} min"
        else => "{@table.cell_text(row, field)}"
      }
    }
  </data_table.Table>
  if @table.page.size < @rows.size { <data_table.Footer table={@table}/> }
  <p class="hint">
    "Load is the share of an agent's time online that went on calls, and {overwork_percent}% or more is overwork. "
    "A run is a string of calls without a full minute's rest."
  </p>
}

view Who(place: Size) {
  agent = plan.team[place]

  <div>
    <b class="agent-name">{agent.name}</b>
    <small>"{agent.languages.map(it => it.label).join(", ")} · {agent.line.label}"</small>
  </div>
}

view Strip(desk: Desk) {
  <svg
    viewBox="0 0 {figures.shift.length} 10"
    preserveAspectRatio="none"
    role="img"
    aria-label="{desk.agent.name} from {words.clock(0)} to {words.clock(figures.shift.length)}"
  >
    for place, made in desk.connections key place {
      <Block span={made.span} class="talk speaks-{figures.shift.calls[made.call].language.name}"/>
    }
    for place, outage in desk.outages key place { <Block span={outage} class="outage"/> }
  </svg>
}

view Block(span: Span, ...rect) {
  <rect x="{span.from}" width="{span.seconds_before(figures.shift.length)}" height="10" .../>
}

view Gauge(worked: Load) {
  <div class="gauge" class.overworked={worked.is_overworked()}>
    <span class="percent">
      if worked.is_overworked() { <small><Icon name={icons.flame}/>"Overworked"</small> }
      <b>"{worked.percent()}%"</b>
    </span>
    <span class="track"><span style.width="{worked.percent()}%"></span></span>
  </div>
}
