// All of the drafts side by side, on the same morning.
import fields
import icons { Icon }
import extra/data_table { column }
import ../rules/replay { Replay }
import ../rules/scorecard { Measure, Scorecard, Unit }
import ../state/figures
import ../state/plan
import ./draft_columns
import ./words

data MeasureRow { measure: Measure }

MeasureRow is fields.Fields

// The other drafts are kept apart, so that editing the chosen one doesn't replay them all.
live other_drafts = plan.drafts[..plan.chosen] + plan.drafts[plan.chosen + 1..]

pub view CompareScreen() {
  live others =
    @other_drafts.map(draft => Scorecard(Replay(figures.shift, draft.applied_clauses())))
  live cards = @others[..plan.chosen] + [Scorecard(figures.played)] + @others[plan.chosen..]
  live columns = [column("measure", "Measure", sortable: false)] + draft_columns.all
  live table = data_table.table(
    Measure.all.map(measure => MeasureRow { measure }),
    row => row.measure.name,
    @columns,
  )

  <p class="hint">
    "Every draft gets the same {figures.shift.calls.size} calls and the same dropped lines. "
    "The waits include callers who hung up. "
    "A small lead may be luck, so try New calls and the other mornings too."
  </p>
  <LeftOut cards={@cards}/>
  <data_table.Table
    id="scores"
    class="pin-first"
    cards={false}
    table={@table}
    label="Drafts compared"
  >
    // The table's own header can only have a tooltip if it sorts.
    view header(index, heading) {
      if heading.has_data {
        <data_table.Header table={@table} index={index} column={heading}/>
      } else {
        <th scope="col" data-tip={heading.label}><span>{heading.label}</span></th>
      }
    }
    view cell(row, field) {
      if draft_columns.draft_of(field) is some(place) {
        <Score measure={row.measure} cards={@cards} place={place}/>
      } else {
        {row.measure.label}
      }
    }
  </data_table.Table>
}

view LeftOut(cards: [Scorecard]) {
  if not cards.any(card => card.is_left_out()) { return }

  <div class="alert warning left-out" role="status">
    for place, card in cards if card.is_left_out() key place {
      <p>
        "Draft {words.letter(place)} is left out of the Best marks, since it had "
        "{words.calls(card.misunderstood)} taken in the wrong language."
      </p>
    }
  </div>
}

view Score(measure: Measure, cards: [Scorecard], place: Int) {
  score = cards.get(place)?.score(measure) else return
  known = cards.filter_map(card => card.score(measure))
  is_best = measure.marks(cards, place)

  <div class="score" class.best={is_best}>
    <span class="amount">{written(score, measure.unit)}</span>
    // Every bar gets the same room, however wide its column is.
    <span class="bar" style.width="calc({72 / cards.size}cqw - 5.2rem)">
      <span style.width="{words.percent(score, max(1, known.max() else 1)).round()}%"></span>
    </span>
    if is_best {
      <span role="img" aria-label="Best"><Icon name={icons.check}/></span>
    }
  </div>
}

fn written(score: Int, unit: Unit) -> Text {
  match unit {
    :count => "{score}"
    :time => words.minutes(score)
    :percent => "{score}%"
  }
}
