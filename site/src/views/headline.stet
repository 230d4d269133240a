// The chosen draft's main figures, for the whole shift.
import ../rules/load { overwork_percent }
import ../state/plan
import ./words

pub view Headline() {
  live calls = plan.tally.calls()

  <p id="whose-figures" class="whose">
    <b>"Draft {words.letter(plan.chosen)} on morning {plan.seed}"</b>
    <span>" · {plan.morning.label} · {plan.name}"</span>
  </p>
  <dl aria-labelledby="whose-figures">
    <Figure label="Answered" figure="{plan.tally.answered}" note="of {@calls} calls"/>
    <Figure
      label="Abandoned"
      figure="{plan.tally.abandoned}"
      note="{words.share(plan.tally.abandoned, @calls)} hung up"
    />
    <Figure
      label="Still waiting"
      figure="{plan.tally.waiting}"
      note="at the {words.clock(plan.shift.length)} close"
    />
    <Figure
      label="Median wait"
      figure={words.minutes_or_dash(plan.tally.wait_of(50))}
      note="9 in 10 within {words.minutes_or_dash(plan.tally.wait_of(90))}"
    />
    <Figure
      label="Overworked"
      figure="{plan.loads.count(it => it.is_overworked())}"
      note="of {plan.loads.size}, at {overwork_percent}% or more"
    />
  </dl>
}

view Figure(label: Str, figure: Str, note: Str) {
  <div>
    <dt>{label}</dt>
    <dd class="figure">{figure}</dd>
    <dd class="figure-note">{note}</dd>
  </div>
}
