// The replay of the chosen draft on the morning that's on show, and the figures that come of it.
import ../rules/load
import ../rules/replay { Replay }
import ../rules/waits { Tally }
import ./plan

pub live shift = plan.morning_kind.shift(plan.morning_number, plan.team)
pub live played = Replay(@shift, plan.applied_clauses)
pub live results = waits.results(@played)
pub live tally = Tally(@results)
pub live loads = load.loads(@played)
