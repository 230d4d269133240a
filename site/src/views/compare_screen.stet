// All of the drafts side by side, on the same morning.
import fields
import icons { Icon }
import extra/data_table { column }
import ../rules/replay { Replay }
import ../rules/scorecard { Measure, Unit }
import ../state/plan
import ./words

data MeasureRow { measure: Measure }

MeasureRow is fields.Fields

// The other drafts are kept apart, so that editing the chosen one doesn't replay them all.
live other_drafts = plan.drafts[..plan.chosen] + plan.drafts[plan.chosen + 1..]

pub view CompareScreen() {
  live others = @other_drafts.map(draft => scores_of(Replay(plan.shift, draft.clauses)))
  live cards = @others[..plan.chosen] + [scores_of(plan.played)] + @others[plan.chosen..]
  live draft_columns = List.filled_by(plan.drafts.size, place => {
    column("{place}", "{words.letter(place)}: {plan.drafts[place].name}", has_data: false)
  })

  live columns = [column("measure", "Measure", sortable: false)] + @draft_columns
  live table = data_table.table(
    Measure.all.map(measure => MeasureRow { measure }),
    row => row.measure.name,
    @columns,
  )

  <p class="hint">
    "Every draft gets the same {plan.shift.calls.size} calls and the same dropped lines. "
    "The waits include callers who hung up. "
    "A small lead may be luck, so try New calls and the other mornings too."
  </p>
  <data_table.Table
    id="scores"
    class="pin-first"
    cards={false}
    table={@table}
    label="Drafts compared"
  >
    view cell(row, field) {
      if field.to_int() is some(place) {
        <Score
          measure={row.measure}
          scores={@cards.map(card => card[Int(row.measure)])}
          place={place}
        />
      } else {
        {row.measure.label}
      }
    }
  </data_table.Table>
}

fn scores_of(replay: Replay) -> List<Int?> { Measure.all.map(measure => measure.score(replay)) }

view Score(measure: Measure, scores: [Int?], place: Int) {
  some(some(score)) = scores.get(place) else return
  known = scores.filter_map(it => it)
  is_best = measure.best(known) == score

  <div class="score" class.best={is_best}>
    <span class="amount">{written(score, measure.unit)}</span>
    // Every bar gets the same room, however wide its column is.
    <span class="bar" style.width="calc({72 / scores.size}cqw - 5.2rem)">
      <span style.width="{words.percent(score, max(1, known.max() else 1)).round()}%"></span>
    </span>
    if is_best {
      <span role="img" aria-label="Best"><Icon name={icons.check}/></span>
    }
  </div>
}

fn written(score: Int, unit: Unit) -> Text {
  match unit {
    :count => "{score}"
    :time => words.minutes(score)
    :percent => "{score}%"
  }
}
