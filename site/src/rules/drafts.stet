// A draft is one attempt at the rules.
import ./clauses { Clause, Need }

pub data Draft { name: Text, clauses: List<Clause> }

const own_language = Clause { need: :language, is_essential: true }

// A first visit has one balanced draft, and the two extremes to compare it with.
pub const examples: List<Draft> = [
  Draft {
    name: "Widen in steps",
    clauses: [
      own_language,
      Clause { need: :specialist, hold: 30 },
      Clause { need: :spare_cree, hold: 90 },
      Clause { need: :trained, hold: 150 },
    ],
  },
  Draft {
    name: "Hold out for the best",
    clauses: [
      own_language,
      Clause { need: :specialist, is_essential: true },
      Clause { need: :no_satellite, hold: 120 },
    ],
  },
  Draft { name: "Anyone who's free", clauses: [own_language] },
]

// A language clause begins as essential, and any other as a preference.
pub fn Draft.add_clause(edit self, need: Need) {
  claim @clauses.size == old @clauses.size + 1 and @clauses[..old @clauses.size] == old @clauses

  @clauses.push(Clause { need, is_essential: need == :language })
}

// A place that's out of range is ignored, since another tab may have just removed the clause.
pub fn Draft.set_clause(edit self, place: Size, clause: Clause) {
  claim @clauses.size == old @clauses.size
  claim every at, was in old @clauses {
    @clauses[at] == if at == place { clause } else { was }
  }

  if place < @clauses.size { @clauses[place] = clause }
}

pub fn Draft.remove_clause(edit self, place: Size) {
  spec before = old @clauses
  claim @clauses == if place < before.size { before[..place] + before[place + 1..] } else { before }

  if place < @clauses.size { @clauses.remove(place) }
}
