// Little shifts and drafts in which everything that a rule can look at varies. They're drawn from a
// seed, since a generated list of clauses would often let nobody take any call.
import random { Rng }
import ./clauses { Clause, Need }
import ./people { Agent, Language, Line, Skills, Topic, Training }
import ./places { Town }
import ./shift { Call, Seat, Shift, Span }

// Two share a region, so that being local isn't the same as being a neighbour.
const towns: List<Town> = [:hearst, :roberval, :nain, :falher]

pub data Drawn { shift: Shift, clauses: List<Clause> }

// A shift may last several minutes, so that a rest can run out, and may close partway through one.
pub fn Drawn.new(seed: Int) -> Drawn {
  var rng = random.new(seed)
  length = rng.between(1, 240)
  seats = List.filled_by(rng.between(0, 5), place => draw_seat(edit rng, "{place}", length))
  calls = List.filled_by(rng.between(0, 25), _ => draw_call(edit rng, length))
  Drawn {
    shift: Shift { length, seats, calls: calls.sorted_by(call => call.arrives) },
    clauses: List.filled_by(rng.between(0, 4), _ => draw_clause(edit rng)),
  }
}

// The outages may touch, be empty, run past the close, and come in any order.
fn draw_seat(edit rng: Rng, name: Str, length: Int) -> Seat {
  agent = Agent {
    name,
    home: pick(edit rng, towns),
    languages: Language.all.filter(_ => rng.chance(0.6)),
    skills: Skills {
      billing: pick(edit rng, Training.all),
      claims: pick(edit rng, Training.all),
      roadside: pick(edit rng, Training.all),
    },
    line: pick(edit rng, Line.all),
  }

  times = List.filled_by(2 * rng.between(0, 4), _ => rng.between(0, length + 5)).sorted()
  var outages =
    List.filled_by(times.size / 2, at => Span { from: times[2 * at], to: times[2 * at + 1] })
  rng.shuffle(edit outages)
  Seat { agent, outages }
}

fn draw_call(edit rng: Rng, length: Int) -> Call {
  Call {
    language: pick(edit rng, Language.all),
    topic: pick(edit rng, Topic.all),
    town: pick(edit rng, towns),
    arrives: rng.below(length),
    work: rng.between(1, 40),
    patience: rng.between(1, 80),
  }
}

fn draw_clause(edit rng: Rng) -> Clause {
  Clause {
    need: pick(edit rng, Need.all),
    language: if rng.chance(0.3) { pick(edit rng, Language.all) } else { none },
    topic: if rng.chance(0.3) { pick(edit rng, Topic.all) } else { none },
    is_essential: rng.chance(0.3),
    hold: rng.between(0, 40),
  }
}

fn pick<T: Copy>(edit rng: Rng, items: [T]) -> T { items[rng.below(items.size)] }
