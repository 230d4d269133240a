// The chosen draft's main figures, for the whole shift.
import ../rules/load { overwork_percent }
import ../state/figures
import ../state/plan
import ./words

pub view Headline() {
  live calls = figures.tally.calls()

  <p id="whose-figures" class="whose">
    <b>"Draft {words.letter(plan.chosen)} on morning {plan.morning_number}"</b>
    <span>" · {plan.morning_kind.label} · {plan.name}"</span>
  </p>
  <dl aria-labelledby="whose-figures">
    <Figure label="Answered" figure="{figures.tally.answered}" note="of {@calls} calls"/>
    <Figure
      label="Abandoned"
      figure="{figures.tally.abandoned}"
      note="{words.share(figures.tally.abandoned, @calls)} hung up"
    />
    <Figure
      label="Still waiting"
      figure="{figures.tally.waiting}"
      note="at the {words.clock(figures.shift.length)} close"
    />
    <Figure
      label="Median wait"
      figure={words.minutes_or_dash(figures.tally.wait_of(50))}
      note="9 in 10 within {words.minutes_or_dash(figures.tally.wait_of(90))}"
    />
    <Figure
      label="Overworked"
      figure="{figures.loads.count(it => it.is_overworked())}"
      note="of {figures.loads.size}, at {overwork_percent}% or more"
    />
  </dl>
}

view Figure(label: Str, figure: Str, note: Str) {
  <div>
    <dt>{label}</dt>
    <dd class="figure">{figure}</dd>
    <dd class="figure-note">{note}</dd>
  </div>
}
