// What the controls do to the workspace. Rename and Delete have dialogs, and are in picking.stet.
import ../rules/clauses { Clause, Need }
import ../rules/drafts { LastResort }
import ../rules/mornings { MorningKind }
import ../rules/people { Agent }
import ../rules/targets { Target }
import ../rules/team { usual_team }
import ./history { add_to_step, end_step, make_step }
import ./saving

// Looking at another draft isn't a step to undo.
pub fn choose(place: Size) {
  end_step()
  saving.try_change(it => it.choose(place))
}

pub fn set_morning_kind(kind: MorningKind) { make_step(it => it.morning_kind = kind) }

pub fn go_to_next_morning() { make_step(it => it.morning_number = it.morning_number +% 1) }

// It's only a step to undo if the morning changes. Returns false if the tab had to catch up
// instead.
pub fn go_to_morning(draft: Size, morning_number: Int) -> Bool {
  make_step(it => {
    it.choose(draft)
    it.morning_number = morning_number
  })
}

pub fn add_clause(need: Need) { make_step(it => it.draft().add_clause(need)) }

pub fn set_clause(place: Size, clause: Clause) {
  make_step(it => it.draft().set_clause(place, clause))
}

pub fn slide_clause(place: Size, clause: Clause) {
  add_to_step(it => it.draft().set_clause(place, clause))
}

pub fn remove_clause(place: Size) { make_step(it => it.draft().remove_clause(place)) }

pub fn switch_last_resort(is_on: Bool) { make_step(it => it.draft().switch_last_resort(is_on)) }

pub fn slide_last_resort(wait: LastResort) { add_to_step(it => it.draft().last_resort = wait) }

pub fn add_target(target: Target) { make_step(it => it.add_target(target)) }

pub fn set_target(place: Size, target: Target) { make_step(it => it.set_target(place, target)) }

pub fn remove_target(place: Size) { make_step(it => it.remove_target(place)) }

pub fn copy_draft() { make_step(it => it.copy_draft()) }

pub fn set_agent(place: Size, agent: Agent) { make_step(it => it.team[place] = agent) }

pub fn reset_team() { make_step(it => it.team = usual_team) }
