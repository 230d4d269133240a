// What the page should show on a first visit, as the plain model works it out.
import ./rules/clauses { Clause }
import ./rules/drafts
import ./rules/model { Model }
import ./rules/mornings { MorningKind }
import ./rules/shift { Shift }
import ./rules/team { usual_team }

pub fn first_shift() -> Shift { MorningKind.ordinary.shift(1, usual_team) }

pub fn first_clauses() -> List<Clause> { drafts.examples[0].clauses }

pub fn as_time(seconds: Int) -> Text { "{seconds / 60}:{seconds % 60 / 10}{seconds % 10}" }

// The least wait that covers this percentage of the callers.
pub fn covering(waits: [Int], percent: Int) -> Text {
  var limit = 0
  while waits.count(wait => wait <= limit) * 100 < waits.size * percent { limit += 1 }
  as_time(limit)
}

// The five figures at the top of the page.
pub fn headline(shift: Shift, clauses: [Clause], last_resort: Int? = none) -> List<Text> {
  model = Model(shift, clauses, shift.length, last_resort: last_resort)
  abandoned = model.calls.count(call => call.has_hung_up)
  overworked =
    model.agents.count(it => it.busy_seconds * 100 >= 85 * (shift.length - it.offline_seconds))
  [
    "{model.calls.size - abandoned - model.queue.size}",
    "{abandoned}",
    "{model.queue.size}",
    covering(model.calls.map(call => call.waited), 50),
    "{overworked}",
  ]
}
