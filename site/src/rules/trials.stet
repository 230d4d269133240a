// The twenty mornings that each draft is tried on, as far as they've been played. A logbook is
// filed under all that it depends on, so after an edit the old ones can't be found.
import ./clauses { Clause }
import ./logbook { Logbook }
import ./mornings { MorningKind }
import ./people { Agent }
import ./replay { Replay }
import ./targets { mornings_judged }

pub data Setup { morning_kind: MorningKind, team: List<Agent>, clauses: List<Clause> }

fn Setup.play(self, morning_number: Int) -> Logbook {
  // The claims below all rest on this, so they'd agree on a slip in it.
  claim result == Logbook(Replay(@morning_kind.shift(morning_number, @team), @clauses))

  Logbook(Replay(@morning_kind.shift(morning_number, @team), @clauses))
}

// One morning, on its way back from wherever it was played.
pub type Played { pub readonly setup: Setup, pub readonly morning_number: Int, book: Logbook }
  claim @book == @setup.play(@morning_number)

pub fn Played.new(setup: Setup, morning_number: Int) -> Played {
  Played { setup, morning_number, book: setup.play(morning_number) }
}

pub type Trials { books: Map<Setup, List<Logbook>> = Map() }
  claim every setup, books in @books {
    books.size <= mornings_judged and every place, book in books { book == setup.play(place + 1) }
  }

pub fn Trials.new() -> Trials { Trials {} }

pub fn Trials.mornings_played(self, setup: Setup) -> Size { @books.get(setup)?.size else 0 }

// It's none until all twenty have been played.
pub fn Trials.finished(self, setup: Setup) -> read List<Logbook>? {
  claim (result is none) == (@mornings_played(setup) < 20)

  // They're mornings 1 to 20, each replayed with just this kind of morning, team and clauses.
  claim if result is some(books) {
    books.size == 20 and every place, book in books { book == setup.play(place + 1) }
  }

  books = try @books.get(setup)
  if books.size < mornings_judged { return none }
  books
}

// Only a setup's next morning is taken, so none is skipped or counted twice.
pub fn Trials.add(edit self, played: Played) {
  spec before = (old self).mornings_played(played.setup)
  claim @mornings_played(played.setup) == before + Int(played.morning_number == before + 1 <= 20)

  if played.morning_number == @mornings_played(played.setup) + 1
      and played.morning_number <= mornings_judged {
    @books.get_or_insert(played.setup, []).push(played.book)
  }
}

pub fn Trials.keep_only(edit self, wanted: [Setup]) {
  claim every setup in wanted { @mornings_played(setup) == (old self).mornings_played(setup) }

  @books.retain((setup, _) => wanted.has(setup))
}
