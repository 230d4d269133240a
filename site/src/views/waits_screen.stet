// The waits of each group of callers, as pictures and as figures.
import fields
import extra/data_table { column }
import ../rules/mornings
import ../rules/waits { Group, Grouping, Outcome, Result, Tally }
import ../state/figures
import ../state/screen
import ./call_log { CallLog }
import ./words

data GroupRow {
  label: Text,
  calls: Int,
  answered: Int,
  abandoned: Int,
  waiting: Int,
  median: Int?,
  most: Int?,
  longest: Int?,
}

GroupRow is fields.Fields

fn row_of(group: Group, results: [Result]) -> GroupRow {
  tally = Tally(group.among(results))
  GroupRow {
    label: group.label(),
    calls: tally.calls(),
    answered: tally.answered,
    abandoned: tally.abandoned,
    waiting: tally.waiting,
    median: tally.wait_of(50),
    most: tally.wait_of(90),
    longest: tally.wait_of(100),
  }
}

const columns = [
  column("label", "Callers"),
  column("calls", "Calls"),
  column("answered", "Answered"),
  column("abandoned", "Abandoned"),
  column("waiting", "Still waiting"),
  column("median", "Median wait"),
  column("most", "9 in 10 within"),
  column("longest", "Longest"),
]

var grouping = Grouping.language

pub view WaitsScreen() {
  <header class="row">
    <div class="segmented" role="group" aria-label="Group the callers">
      for choice in Grouping.all {
        <button aria-pressed={choice == @grouping} on.click={@grouping = choice}>
          "By {choice.name}"
        </button>
      }
    </div>
    <div class="legend end">
      for outcome in Outcome.all {
        <span><i class="was-{outcome.name}"></i>{outcome.label}</span>
      }
    </div>
  </header>
  <div class="plots">
    for group in @grouping.groups() key group.label() { <Plot group={group}/> }
  </div>
  <p class="hint">
    "Each dot is a call, placed by when it rang and how long it waited. Click one to watch it. "
    "The waits include callers who hung up."
  </p>
  <GroupTable/>
  <CallLog/>
}

// Every plot has the same scale, under every draft, so that they can be compared by eye.
view Plot(group: Group) {
  <figure>
    <figcaption>{group.label()}</figcaption>
    <div class="plot" role="img" aria-label="Waits of the {group.label()} group">
      for seconds in 0..=mornings.most_patience by 120 {
        <span class="level" style.bottom="{words.percent(seconds, mornings.most_patience)}%">
          "{seconds / 60} min"
        </span>
      }
      for ended in group.among(figures.results) { <Dot ended={ended}/> }
    </div>
    <div class="axis">
      for time in 0..=figures.shift.length by mornings.hour { <span>{words.clock(time)}</span> }
    </div>
  </figure>
}

// The Tab key skips the dots, since the list of calls does the same job.
view Dot(ended: Result) {
  <button
    class="plain dot was-{ended.outcome.name}"
    tabindex="-1"
    aria-label="Call {ended.place + 1}"
    data-tip="Call {ended.place + 1}: {ended.outcome.label} after {words.minutes(ended.waited)}"
    style.left="{words.percent(ended.call.arrives, figures.shift.length).round_to(1)}%"
    style.bottom="{words.percent(ended.waited, mornings.most_patience).round_to(1)}%"
    on.click={screen.watch(ended.place)}
  ></button>
}

view GroupTable() {
  live rows = @grouping.groups().map(group => row_of(group, figures.results))
  live table = data_table.table(@rows, row => row.label, columns)

  <data_table.Table id="groups" class="in-pane" table={@table} label="Waits by group">
    view cell(row, field) {
      match field {
        "label" => <b>{row.label}</b>
        "abandoned" => "{row.abandoned} ({words.share(row.abandoned, row.calls)})"
        "median" => "{words.minutes_or_dash(row.median)}"
        "most" => "{words.minutes_or_dash(row.most)}"
        "longest" => "{words.minutes_or_dash(row.longest)}"
        else => "{@table.cell_text(row, field)}"
      }
    }
  </data_table.Table>
}
