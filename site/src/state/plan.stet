// The workspace, and the replay of its chosen draft.
import ../rules/clauses { Clause, Need }
import ../rules/load
import ../rules/mornings { Morning }
import ../rules/replay { Replay }
import ../rules/waits { Tally }
import ../rules/workspace { Workspace }

var current = Workspace {}

pub live drafts = @current.drafts
pub live chosen = @current.chosen
pub live name = @current.draft().name
pub live clauses = @current.draft().clauses
pub live morning = @current.morning
pub live seed = @current.seed
pub live team = @current.team

pub live shift = @morning.shift(@seed, @team)
pub live played = Replay(@shift, @clauses)
pub live results = waits.results(@played)
pub live tally = Tally(@results)
pub live loads = load.loads(@played)

pub fn choose(place: Size) { @current.choose(place) }

pub fn set_morning(kind: Morning) { @current.morning = kind }

pub fn deal_new_calls() { @current.seed += 1 }

pub fn add_clause(need: Need) { @current.draft().add_clause(need) }

pub fn set_clause(place: Size, clause: Clause) { @current.draft().set_clause(place, clause) }

pub fn remove_clause(place: Size) { @current.draft().remove_clause(place) }

pub fn copy_draft() { @current.copy_draft() }

pub fn rename_draft(new_name: Str) { @current.draft().name = new_name }

pub fn delete_draft() { @current.delete_draft() }
