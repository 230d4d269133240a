// What's wrong with the chosen draft, on any morning.
import ../rules/pool { Gap }
import ../state/plan

pub view Warnings() {
  live gaps = pool.gaps(plan.applied_clauses, plan.team)
  live at_risk =
    pool.languages_at_risk(plan.applied_clauses, plan.team).map(language => language.label)

  if not @gaps.is_empty() {
    <p class="alert danger" role="status">
      "The essential clauses leave nobody to take {@gaps.map(describe).join("; ")}."
    </p>
  }
  if not @at_risk.is_empty() {
    <p class="alert warning" role="status">
      "A caller in {@at_risk.join(" or ")} may get an agent who doesn't speak it. "
      "Make language essential for all calls about anything to prevent that."
    </p>
  }
}

fn describe(gap: Gap) -> Text {
  calls = "{gap.language.label} {gap.topic.name} calls"
  regions = gap.regions else return calls
  "{calls} ({regions.map(region => region.label).join(", ")})"
}
