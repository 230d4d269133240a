// How one draft does against each target, given the logbooks of its mornings.
import ./counting { Count, count_calls, is_counted, is_covered, is_met, pooled }
import ./load { Load }
import ./logbook { Logbook }
import ./overwork { has_one_team, most_overworked, times_overworked }
import ./targets { CallTarget, Target }

// What a strip says of one morning. A target about calls judges it alone, and has the first three.
// One about overwork has the last two, which are about the agent whom it names.
pub table Mark   | label: Str {
  met            | "Met"
  missed         | "Missed"
  no_calls       | "No such calls"
  not_overworked | "Not overworked"
  overworked     | "Overworked"
}

// There's no strip if nobody is ever overworked.
pub data Verdict { is_met: Bool, strip: List<Mark>? }

pub type Figure =
  | share(count: Count, tenths: Int?)
  | overworked(agent: Size, mornings: Size)
  | nobody_overworked

// `worst` is the place of the worst morning.
pub data Finding { figure: Figure, worst: Size?, verdict: Verdict? }

pub fn Finding.is_met(self) -> Bool { @verdict is some(verdict) and verdict.is_met }

// `misunderstood` counts the draft's calls in the wrong language, whatever the targets cover.
pub data Report { findings: List<Finding>, misunderstood: Size }

pub fn Report.new(targets: [Target], books: [Logbook]) -> Report {
  require has_one_team(books)
  claim result.misunderstood == books.sum(book => book.calls.count(call => call.was_misunderstood))
  claim result.findings.size == targets.size

  // A target reads Met just when the exact counts meet it, and no call was in the wrong language.
  claim every place, finding in result.findings {
    finding.is_met() == (result.misunderstood == 0 and meets(books, targets[place]))
  }

  // One such call, on any morning, takes away every verdict and strip.
  claim every finding in result.findings {
    (finding.verdict is none) == any book in books {
      any call in book.calls { call.was_misunderstood }
    }
  }

  misunderstood = books.sum(book => book.calls.count(call => call.was_misunderstood))
  findings = targets.map(target => {
    finding = judge(target, books)
    if misunderstood == 0 { finding } else { Finding { ..finding, verdict: none } }
  })

  Report { findings, misunderstood }
}

// How many targets the draft meets. It has no score if it had a call in the wrong language.
pub fn Report.score(self) -> Size? {
  claim (result is none) == (@misunderstood > 0)
  claim if result is some(met) { met == @findings.count(finding => finding.is_met()) }

  if @misunderstood > 0 { return none }
  @findings.count(finding => finding.is_met())
}

spec fn meets(books: [Logbook], target: Target) -> Bool {
  match target {
    :overwork(most) => every agent: Size { times_overworked(books, agent) <= most }
    :calls(about) => {
      whole = books.sum(book => book.calls.count(call => is_covered(about, call)))
      part = books.sum(book => {
        book.calls.count(call => is_covered(about, call) and is_counted(about, call))
      })

      match about.counted {
        :in_time(_) => part * 100 >= about.percent * whole
        :hang_ups => part * 100 <= about.percent * whole
      }
    }
  }
}

fn judge(target: Target, books: [Logbook]) -> Finding {
  claim result.verdict is some(verdict) and verdict.is_met == meets(books, target)

  match target {
    :calls(about) => judge_calls(about, books)
    :overwork(most) => judge_overwork(most, books)
  }
}

fn judge_calls(target: CallTarget, books: [Logbook]) -> Finding {
  claim result.verdict is some(verdict) and verdict.is_met == meets(books, :calls(target))

  // Each morning is judged alone, and one with no such calls is neither met nor missed.
  claim result.verdict is some(verdict)
    and verdict.strip is some(marks)
    and marks.size == books.size
    and every place, book in books {
      spec has_calls = any call in book.calls { is_covered(target, call) }
      marks[place] is :met | :missed | :no_calls
        and (marks[place] == :no_calls) == not has_calls
        and (marks[place] == :met) == (has_calls and is_met(target, count_calls(target, book)))
    }

  counts = books.map(book => count_calls(target, book))
  count = pooled(counts)
  strip = counts.map(it => calls_mark(target, it))
  Finding {
    figure: :share(count, counting.tenths(target, count)),
    worst: counting.worst_share(target, counts),
    verdict: Verdict { is_met: is_met(target, count), strip },
  }
}

fn calls_mark(target: CallTarget, count: Count) -> Mark {
  if count.whole == 0 { return :no_calls }
  if is_met(target, count) { :met } else { :missed }
}

fn judge_overwork(most: Int, books: [Logbook]) -> Finding {
  found = most_overworked(books) else {
    verdict = Verdict { is_met: true, strip: none }
    return Finding { figure: :nobody_overworked, worst: none, verdict }
  }

  strip = books.map(book => overwork_mark(book.loads[found.agent]))
  Finding {
    figure: :overworked(found.agent, found.mornings),
    worst: found.worst,
    verdict: Verdict { is_met: found.mornings <= most, strip },
  }
}

fn overwork_mark(load: Load) -> Mark {
  if load.is_overworked() { :overworked } else { :not_overworked }
}
