// The measures by which drafts are compared.
import ./load
import ./people { Language }
import ./replay { Replay }
import ./ticket { Ticket }
import ./waits { Group, Result, Tally }

pub type Unit = count | time | percent
pub type Better = more | less | neither

pub table Measure | label: Str                     | unit: Unit | better: Better {
  answered        | "Answered"                     | :count     | :more
  abandoned       | "Abandoned"                    | :count     | :less
  waiting         | "Still waiting"                | :count     | :neither
  median          | "Median wait"                  | :time      | :less
  english         | "9 in 10 English waits within" | :time      | :less
  french          | "9 in 10 French waits within"  | :time      | :less
  cree            | "9 in 10 Cree waits within"    | :time      | :less
  specialist      | "Answered by a specialist"     | :count     | :more
  misunderstood   | "Taken in the wrong language"  | :count     | :less
  cut_off         | "Cut off by a dropped line"    | :count     | :less
  overworked      | "Agents overworked"            | :count     | :less
  heaviest        | "Heaviest load"                | :percent   | :less
}

// A wait is none if there were no such callers.
fn Measure.score(self, replay: Replay) -> Int? {
  results = waits.results(replay)
  loads = load.loads(replay)
  match self {
    :answered => Tally(results).answered
    :abandoned => Tally(results).abandoned
    :waiting => Tally(results).waiting
    :median => Tally(results).wait_of(50)
    :english => long_wait(results, :english)
    :french => long_wait(results, :french)
    :cree => long_wait(results, :cree)
    :specialist => results.count(ended => reached_specialist(replay, ended))
    :misunderstood => count_misunderstood(replay)
    :cut_off => loads.sum(it => it.cut_offs)
    :overworked => loads.count(it => it.is_overworked())
    :heaviest => loads.map(it => it.percent()).max()
  }
}

fn long_wait(results: [Result], language: Language) -> Int? {
  Tally(Group.language(language).among(results)).wait_of(90)
}

// If the call was cut off along the way, it's the last agent who counts.
fn reached_specialist(replay: Replay, ended: Result) -> Bool {
  made = replay.tickets[ended.place].connections.last() else return false
  training = replay.desks[made.agent].agent.skills.of(ended.call.topic)
  ended.outcome == :answered and training == :specialist
}

fn count_misunderstood(replay: Replay) -> Size {
  replay.tickets.count(ticket => waits.was_misunderstood(replay, ticket))
}

// One draft's column of the comparison. `misunderstood` counts its calls in the wrong language.
pub data Scorecard { scores: List<Int?>, misunderstood: Size } where scores.size == Measure.all.size

pub fn Scorecard.new(replay: Replay) -> Scorecard {
  claim (result.misunderstood == 0) == every ticket in replay.tickets {
    every made in ticket.connections {
      replay.desks[made.agent].agent.languages.has(ticket.call.language)
    }
  }

  Scorecard {
    scores: Measure.all.map(measure => measure.score(replay)),
    misunderstood: count_misunderstood(replay),
  }
}

pub fn Scorecard.score(self, measure: Measure) -> Int? { @scores[Int(measure)] }

// Its figures may only look good because callers got agents who couldn't understand them.
pub fn Scorecard.is_left_out(self) -> Bool { @misunderstood > 0 }

// Whether the draft in this place gets the measure's Best mark.
pub fn Measure.marks(self, cards: [Scorecard], place: Size) -> Bool {
  require place < cards.size

  // A draft with a call in the wrong language never does.
  claim if cards[place].misunderstood > 0 { not result }

  // Any other does just when it beats one of the drafts that have no such call, and none beats it.
  claim if cards[place].misunderstood == 0 {
    wins = any other in cards { other.misunderstood == 0 and @prefers(cards[place], other) }
    loses = any other in cards { other.misunderstood == 0 and @prefers(other, cards[place]) }
    result == (wins and not loses)
  }

  score = cards[place].score(self) else return false
  rivals = cards.filter(card => not card.is_left_out())
  not cards[place].is_left_out() and @best(rivals.filter_map(card => card.score(self))) == score
}

spec fn Measure.prefers(self, card: Scorecard, other: Scorecard) -> Bool {
  (some(score), some(others)) = (card.score(self), other.score(self)) else return false
  (@better == :more and score > others) or (@better == :less and score < others)
}

// There's no best if they all tie.
fn Measure.best(self, scores: [Int]) -> Int? {
  if scores.min() == scores.max() { return none }
  match @better {
    :more => scores.max()
    :less => scores.min()
    :neither => none
  }
}

expect Measure.answered.best([3, 9, 5]) == 9 and Measure.median.best([3, 9, 5]) == 3
expect Measure.answered.best([4, 4]) is none and Measure.waiting.best([0, 1]) is none
expect Measure.all.filter(it => it.best([1, 2]) == 2) == [:answered, :specialist]
expect Measure.all.filter(it => it.best([1, 2]) is none) == [:waiting]
