// The agents, whose languages, training and lines can be changed to see what would help.
import avatar { Avatar }
import fields
import extra/data_table { column }
import ../rules/people { Agent, Language, Line, Topic, Training }
import ../rules/team { usual_team }
import ../state/edits
import ../state/plan

data TeamRow { place: Size, name: Text }

TeamRow is fields.Fields

const columns = [column("name", "Agent"), column("languages", "Speaks", has_data: false)]
  + Topic.all.map(topic => column(topic.name, topic.label, has_data: false))
  + [column("line", "Line", has_data: false)]

pub view TeamScreen() {
  live rows =
    List.filled_by(plan.team.size, place => TeamRow { place, name: plan.team[place].name })
  live table = data_table.table(@rows, row => "{row.place}", columns)

  <header class="row">
    <p class="hint">
      "Try training someone, or upgrading a line. Changes apply to every draft. "
      "A call takes {Training.basic.pace - 100}% longer than a specialist's with basic training, "
      "and {Training.untrained.pace - 100}% longer with none. Satellite drops most, and fibre least."
    </p>
    <button class="small" disabled={plan.team == usual_team} on.click={edits.reset_team()}>
      "Reset the team"
    </button>
  </header>
  <data_table.Table id="team" class="in-pane" table={@table} label="Agents">
    view cell(row, field) {
      agent = plan.team.get(row.place) else return
      match (field, Topic.from_name(field)) {
        (_, some(topic)) => <TrainingField place={row.place} agent={agent} topic={topic}/>
        ("languages", _) => <LanguageFields place={row.place} agent={agent}/>
        ("line", _) => <LineField place={row.place} agent={agent}/>
        else => <Who agent={agent}/>
      }
    }
  </data_table.Table>
  if @table.page.size < @rows.size { <data_table.Footer table={@table}/> }
}

view Who(agent: Agent) {
  <div class="who">
    <Avatar name={agent.name} aria-hidden="true"/>
    <span><b>{agent.name}</b><small>{agent.home.label}</small></span>
  </div>
}

view LanguageFields(place: Size, agent: Agent) {
  <div class="languages">
    for language in Language.all {
      <label>
        // Everyone keeps at least one language.
        <input
          type="checkbox"
          aria-label="{agent.name} speaks {language.label}"
          checked={agent.speaks(language)}
          disabled={agent.languages == [language]}
          on.change={edits.set_agent(place, agent.with_language(language, checked))}
        />
        {language.label}
      </label>
    }
  </div>
}

view TrainingField(place: Size, agent: Agent, topic: Topic) {
  <select
    class="level-{agent.skills.of(topic).name}"
    aria-label="{agent.name}'s {topic.name} training"
    value={agent.skills.of(topic)}
    on.change={edits.set_agent(place, agent.with_training(topic, value))}
  >
    for training in Training.all { <option value={training.name}>{training.label}</option> }
  </select>
}

view LineField(place: Size, agent: Agent) {
  <select
    aria-label="{agent.name}'s line"
    value={agent.line}
    on.change={edits.set_agent(place, Agent { ..agent, line: value })}
  >
    for line in Line.all { <option value={line.name}>{line.label}</option> }
  </select>
}
