// The parts of the workspace on show. Each is a live value of its own, so that an edit to one part
// doesn't work out or draw again what rests on another.
import ./saving

pub live drafts = saving.current.drafts
pub live chosen = saving.current.chosen
pub live chosen_draft = saving.current.draft()
pub live name = saving.current.draft().name
pub live last_resort = saving.current.draft().last_resort
pub live morning_kind = saving.current.morning_kind
pub live morning_number = saving.current.morning_number
pub live team = saving.current.team
pub live targets = saving.current.targets

// The clauses that calls are routed by, with the last resort worked in. Every screen goes by these.
// Only the editor wants the draft's own, which keep the waits that were set.
pub live applied_clauses = saving.current.draft().applied_clauses()
