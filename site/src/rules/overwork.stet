// Who is overworked most often, over several mornings.
import ./logbook { Logbook }

// The agent is overworked on this many `mornings`, and `worst` is the place of their heaviest.
pub data Overwork { agent: Size, mornings: Size, worst: Size }

// It's none if nobody ever is.
pub fn most_overworked(books: [Logbook]) -> Overwork? {
  require has_one_team(books)
  claim (result is none) == every book in books {
    every load in book.loads { not load.is_overworked() }
  }

  // Nobody is overworked more often, and nobody who is listed earlier is as often.
  claim if result is some(found) {
    found.mornings == times_overworked(books, found.agent) and every other: Size {
      times_overworked(books, other) + Int(other < found.agent) <= found.mornings
    }
  }

  // No morning has a higher load for them, and no earlier one is as high.
  claim if result is some(found) {
    found.worst < books.size and every place, book in books {
      found.agent < book.loads.size
        and book.loads[found.agent].percent() + Int(place < found.worst)
          <= books[found.worst].loads[found.agent].percent()
    }
  }

  team = try books.first()?.loads
  counts = List.filled_by(team.size, it => Int(count_mornings(books, it)))
  agent = try place_of_highest(counts)
  if counts[agent] == 0 { return none }
  worst = try place_of_highest(books.map(book => book.loads[agent].percent()))
  Overwork { agent, mornings: counts[agent], worst }
}

pub fn has_one_team(books: [Logbook]) -> Bool {
  books.all(book => book.loads.size == books[0].loads.size)
}

pub spec fn times_overworked(books: [Logbook], agent: Size) -> Int {
  books.count(book => agent < book.loads.size and book.loads[agent].is_overworked())
}

fn count_mornings(books: [Logbook], agent: Size) -> Size {
  claim result == times_overworked(books, agent)

  books.count(book => book.loads[agent].is_overworked())
}

// A tie goes to the first.
fn place_of_highest(numbers: [Int]) -> Size? { numbers.find(try numbers.max()) }
