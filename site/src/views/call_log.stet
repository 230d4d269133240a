// Every call of the shift, to sort, search and filter.
import fields
import extra/data_table { FilterOption, column }
import ../rules/replay { Replay }
import ../rules/waits { Outcome, Result }
import ../state/figures
import ../state/screen
import ./words

data CallRow {
  number: Int,
  title: Text,
  arrives: Int,
  language: Text,
  topic: Text,
  town: Text,
  waited: Int,
  outcome: Outcome,
  agents: Text,
}

CallRow is fields.Fields

fn row_of(ended: Result, replay: Replay) -> CallRow {
  names = replay.tickets[ended.place].connections.map(made => {
    name = replay.desks[made.agent].agent.name
    if made.is_cut_off_before(replay.shift.length) { "{name} (cut off)" } else { name }
  })

  CallRow {
    number: ended.place + 1,
    title: "Call {ended.place + 1}",
    arrives: ended.call.arrives,
    language: ended.call.language.label,
    topic: ended.call.topic.label,
    town: ended.call.town.label,
    waited: ended.waited,
    outcome: ended.outcome,
    agents: names.join(", "),
  }
}

const columns = [
  column("number", "Call", also_shows: ["title"]),
  column("arrives", "Rang at", searchable: false),
  column("language", "Language", filter: true),
  column("topic", "Topic", filter: true),
  column("town", "From"),
  column("waited", "Waited", searchable: false),
  column("outcome", "Outcome", options: Outcome.all.map(it => FilterOption {
    value: it.name,
    label: it.label,
  })),
  column("agents", "Agent", cell_class: "wrap"),
]

table tone(outcome: Outcome) -> Literal {
  :answered  => "success"
  :abandoned => "danger"
  :waiting   => "warning"
}

pub view CallLog() {
  live rows = figures.results.map(ended => row_of(ended, figures.played))
  live table = data_table.table(@rows, row => "{row.number}", columns, default_sort: "-waited")

  <section class="stack" aria-label="Every call">
    <h2>"Every call"</h2>
    <data_table.DataTable id="calls" class="in-pane" table={@table} label="Calls">
      view cell(row, field) {
        match field {
          "number" => <button
            class="link"
            aria-label="Watch call {row.number}"
            on.click={screen.watch(row.number - 1)}
          >
            {row.title}
          </button>
          "arrives" => "{words.exact_clock(row.arrives)}"
          "waited" => "{words.minutes(row.waited)}"
          "outcome" => <span class="status {tone(row.outcome)}">{row.outcome.label}</span>
          else => "{@table.cell_text(row, field)}"
        }
      }
    </data_table.DataTable>
  </section>
}
