// A draft is one attempt at the rules.
import ./clauses { Clause, Need, allow, longest_hold }
import ./people { Agent, Caller }

pub const last_resort_step = 5
const first_last_resort = 120

// The whole wait at which every preference relaxes, if it hasn't already.
pub type LastResort = Int where 0 <= it <= longest_hold and it % last_resort_step == 0

// `last_resort` is none while it's switched off.
pub data Draft { name: Text, clauses: List<Clause>, last_resort: LastResort? = none }

const own_language = Clause { need: :language, is_essential: true }

// A first visit has one balanced draft, and the two extremes to compare it with.
pub const examples: List<Draft> = [
  Draft {
    name: "Widen in steps",
    clauses: [
      own_language,
      Clause { need: :specialist, hold: 30 },
      Clause { need: :spare_cree, hold: 90 },
      Clause { need: :trained, hold: 150 },
    ],
  },
  Draft {
    name: "Hold out for the best",
    clauses: [
      own_language,
      Clause { need: :specialist, is_essential: true },
      Clause { need: :no_satellite, hold: 120 },
    ],
  },
  Draft { name: "Anyone who's free", clauses: [own_language] },
]

// The clauses that calls are routed by. Each keeps its place, and so its number on the page.
pub fn Draft.applied_clauses(self) -> List<Clause> {
  claim if @last_resort is none { result == @clauses }
  claim result.size == @clauses.size
  claim every place, clause in @clauses { Clause { ..result[place], hold: clause.hold } == clause }

  // An essential clause is no matter of a better match, so the last resort leaves it alone.
  limit = @last_resort else return @clauses
  @clauses.map(it => if it.is_essential { it } else { Clause { ..it, hold: min(it.hold, limit) } })
}

pub spec fn Draft.is_last_resort_reached(self, waited: Int) -> Bool {
  @last_resort is some(limit) and waited >= limit
}

// Until a caller reaches the last resort, the clauses treat them as they would without it. From
// that second on, only the essential clauses keep anyone out.
pub proof fn the_last_resort_begins_on_time(
  draft: Draft,
  caller: Caller,
  waited: Int,
  agent: Agent,
  rest: Int,
) {
  spec meets_essentials = every clause in draft.clauses {
    if clause.is_essential and clause.covers(caller) { clause.need.is_met(caller, agent, rest) }
  }

  claim allow(draft.applied_clauses(), caller, waited, agent, rest)
    == if draft.is_last_resort_reached(waited) {
      meets_essentials
    } else {
      allow(draft.clauses, caller, waited, agent, rest)
    }
}

// Whether the last resort ends the clause in this place before its own wait is up.
pub fn Draft.cuts_short(self, place: Size) -> Bool {
  claim result == (place < @clauses.size and @applied_clauses()[place] != @clauses[place])

  clause = @clauses.get(place) else return false
  not clause.is_essential and @last_resort is some(limit) and limit < clause.hold
}

// A language clause begins as essential, and any other as a preference.
pub fn Draft.add_clause(edit self, need: Need) {
  claim @clauses.size == old @clauses.size + 1 and @clauses[..old @clauses.size] == old @clauses

  @clauses.push(Clause { need, is_essential: need == :language })
}

// A place that's out of range is ignored, since another tab may have just removed the clause.
pub fn Draft.set_clause(edit self, place: Size, clause: Clause) {
  claim @clauses.size == old @clauses.size
  claim every at, was in old @clauses {
    @clauses[at] == if at == place { clause } else { was }
  }

  if place < @clauses.size { @clauses[place] = clause }
}

pub fn Draft.remove_clause(edit self, place: Size) {
  spec before = old @clauses
  claim @clauses == if place < before.size { before[..place] + before[place + 1..] } else { before }

  if place < @clauses.size { @clauses.remove(place) }
}

pub fn Draft.switch_last_resort(edit self, is_on: Bool) {
  claim @clauses == old @clauses and @name == old @name

  @last_resort = if is_on { first_last_resort } else { none }
}
