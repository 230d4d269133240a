// A draft is one attempt at the rules.
import ./clauses { Clause }

pub data Draft { name: Text, clauses: List<Clause> }

const own_language = Clause { need: :language, is_essential: true }

// A first visit has one balanced draft, and the two extremes to compare it with.
pub const examples: List<Draft> = [
  Draft {
    name: "Widen in steps",
    clauses: [
      own_language,
      Clause { need: :specialist, hold: 30 },
      Clause { need: :spare_cree, hold: 90 },
      Clause { need: :trained, hold: 150 },
    ],
  },
  Draft {
    name: "Hold out for the best",
    clauses: [
      own_language,
      Clause { need: :specialist, is_essential: true },
      Clause { need: :no_satellite, hold: 120 },
    ],
  },
  Draft { name: "Anyone who's free", clauses: [own_language] },
]
