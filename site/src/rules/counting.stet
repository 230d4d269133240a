// Counts the calls that a target is about, and says whether those counts meet it.
import ./logbook { Logbook, LoggedCall }
import ./targets { CallTarget }

// Of the `whole` number of calls that a target covers, `part` were in time, or hung up.
pub data Count { part: Size, whole: Size } where part <= whole

pub fn count_calls(target: CallTarget, book: Logbook) -> Count {
  // Callers who hung up or were still waiting stay in the total.
  claim result.whole == book.calls.count(call => is_covered(target, call))
  claim result.part
    == book.calls.count(call => is_covered(target, call) and is_counted(target, call))

  var part = 0, whole = 0
  for call in book.calls {
    if not covers(target, call) { continue }
    whole += 1
    if is_part(target, call) { part += 1 }
  }

  Count { part, whole }
}

pub spec fn is_covered(target: CallTarget, call: LoggedCall) -> Bool {
  not (target.language is some(language) and language != call.language)
    and not (target.topic is some(topic) and topic != call.topic)
}

pub spec fn is_counted(target: CallTarget, call: LoggedCall) -> Bool {
  if target.counted is :in_time(limit) {
    not (call.outcome is :abandoned | :waiting or call.waited > limit or call.was_misunderstood)
  } else {
    call.outcome is not :answered | :waiting
  }
}

fn covers(target: CallTarget, call: LoggedCall) -> Bool {
  (target.language is none or target.language == call.language)
    and (target.topic is none or target.topic == call.topic)
}

fn is_part(target: CallTarget, call: LoggedCall) -> Bool {
  match target.counted {
    :in_time(limit) =>
      call.outcome == :answered and call.waited <= limit and not call.was_misunderstood
    :hang_ups => call.outcome == :abandoned
  }
}

// An average of percentages would give a morning with two calls the weight of one with two hundred.
pub fn pooled(counts: [Count]) -> Count {
  claim result.part == counts.sum(it => it.part) and result.whole == counts.sum(it => it.whole)

  var total = Count { part: 0, whole: 0 }
  for it in counts {
    total = Count { part: total.part + it.part, whole: total.whole + it.whole }
  }

  total
}

pub fn is_met(target: CallTarget, count: Count) -> Bool {
  spec lead = count.part * 100 - target.percent * count.whole
  claim result == (lead == 0 or (lead < 0) == (target.counted == :hang_ups))

  match target.counted {
    :in_time(_) => count.part * 100 >= target.percent * count.whole
    :hang_ups => count.part * 100 <= target.percent * count.whole
  }
}

// The share in tenths of a percent, rounded against the draft. It's none if there were no calls.
pub fn tenths(target: CallTarget, count: Count) -> Int? {
  claim (result is none) == (count.whole == 0)
  claim if result is some(shown) {
    spec excess = shown * count.whole - count.part * 1000
    if target.counted == :hang_ups { 0 <= excess < count.whole } else { -count.whole < excess <= 0 }
  }

  // The figure on show never seems to meet a target that's missed, or to miss one that's met.
  claim if result is some(shown) {
    is_met(target, count)
      == if target.counted == :hang_ups {
        shown <= target.percent * 10
      } else {
        shown >= target.percent * 10
      }
  }

  if count.whole == 0 { return none }
  match target.counted {
    :in_time(_) => count.part * 1000 / count.whole
    :hang_ups => (count.part * 1000).ceil_div(count.whole)
  }
}

// The place of the worst share, or of the earliest on a tie. One with no calls has no share.
pub fn worst_share(target: CallTarget, counts: [Count]) -> Size? {
  claim (result is none) == every it in counts { it.whole == 0 }
  claim if result is some(worst) {
    worst < counts.size and counts[worst].whole > 0 and every place, other in counts {
      spec lead = other.part * counts[worst].whole - counts[worst].part * other.whole
      if other.whole > 0 {
        if lead == 0 { worst <= place } else { (lead < 0) == (target.counted == :hang_ups) }
      }
    }
  }

  var found: Size? = none
  for place, count in counts {
    if count.whole == 0 { continue }
    if found is some(worst) and not is_worse(target, count, counts[worst]) { continue }
    found = place
  }

  found
}

fn is_worse(target: CallTarget, count: Count, other: Count) -> Bool {
  match target.counted {
    :in_time(_) => count.part * other.whole < other.part * count.whole
    :hang_ups => count.part * other.whole > other.part * count.whole
  }
}
