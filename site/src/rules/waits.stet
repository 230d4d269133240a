// How the callers fared, all together or in groups.
import ./people { Language, Topic }
import ./places { Region }
import ./replay { Replay }
import ./shift { Call }
import ./ticket { Ticket, a_wait_is_the_time_queued }

pub table Outcome | label: Str {
  answered        | "Answered"
  abandoned       | "Abandoned"
  waiting         | "Still waiting"
}

// A caller who was cut off only counts as answered if they got through again.
pub fn outcome_of(ticket: Ticket, end: Int) -> Outcome {
  require ticket.call.arrives <= end
  spec got_through =
    ticket.latest(end) is some(made) and (made.work_left <= 0 or end < made.span.to)
  claim (result == :answered) == got_through
  claim (result == :waiting) == (not got_through and ticket.waited_by(end) < ticket.call.patience)

  match ticket.status_at(end) {
    :talking | :finished => :answered
    :abandoned => :abandoned
    :waiting => :waiting
    :expected => panic("the call hasn't arrived")
  }
}

// Any agent who had the call counts, even one who was cut off.
pub fn was_misunderstood(replay: Replay, ticket: Ticket) -> Bool {
  ticket.connections.any(made => not replay.desks[made.agent].agent.speaks(ticket.call.language))
}

// How one call stood when the shift ended. `place` is its place in the shift.
pub data Result { key place: Size, call: Call, outcome: Outcome, waited: Int }

pub fn results(replay: Replay) -> List<Result> {
  claim result.size == replay.shift.calls.size
  claim every place, it in result { it.place == place and it.call == replay.shift.calls[place] }

  // Each outcome and wait is as it stood in the shift's last second.
  spec close = replay.shift.length
  claim every place, it in result {
    (it.outcome == :answered) == any made in replay.tickets[place].connections {
      made.span.from < close and (made.work_left <= 0 or made.span.to >= close)
    }
  }

  claim every it in result {
    (it.outcome == :abandoned) == (it.waited == it.call.patience)
  }

  claim every place, it in result {
    it.waited == replay.tickets[place].seconds_queued(close - 1)
  } by {
    a_wait_is_the_time_queued(replay.tickets[place], close - 1)
  }

  end = replay.last_second()
  List.filled_by(replay.tickets.size, place => {
    ticket = replay.tickets[place]
    Result {
      place,
      call: ticket.call,
      outcome: outcome_of(ticket, end),
      waited: ticket.waited_by(end),
    }
  })
}

// The waits are those of every caller. Leaving out the ones who hung up would flatter a bad draft.
pub type Tally {
  pub readonly answered: Size,
  pub readonly abandoned: Size,
  pub readonly waiting: Size,
  pub readonly sorted_waits: List<Int>,
}
  claim @answered + @abandoned + @waiting == @sorted_waits.size
  claim every later in 0..@sorted_waits.size {
    every earlier in 0..later { @sorted_waits[earlier] <= @sorted_waits[later] }
  }

pub fn Tally.new(calls: [Result]) -> Tally {
  claim result.calls() == calls.size
  claim result.answered == calls.count(it => it.outcome == :answered)
  claim result.abandoned == calls.count(it => it.outcome == :abandoned)
  claim result.waiting == calls.count(it => it.outcome == :waiting)
  claim is_permutation(result.sorted_waits, calls.map(it => it.waited))

  Tally {
    answered: calls.count(it => it.outcome == :answered),
    abandoned: calls.count(it => it.outcome == :abandoned),
    waiting: calls.count(it => it.outcome == :waiting),
    sorted_waits: calls.map(it => it.waited).sorted(),
  }
}

pub fn Tally.calls(self) -> Size { @sorted_waits.size }

// The shortest time that at least this percentage of the callers waited no longer than. It's none
// if there were no callers.
pub fn Tally.wait_of(self, percent: Int) -> Int? {
  require 1 <= percent <= 100
  claim (result is none) == (@calls() == 0)
  claim if result is some(limit) {
    @sorted_waits.count(wait => wait <= limit) * 100 >= @calls() * percent
      and @sorted_waits.count(wait => wait < limit) * 100 < @calls() * percent
  }

  if @sorted_waits.is_empty() { return none }
  @sorted_waits[(@calls() * percent).ceil_div(100) - 1]
}

pub type Grouping = language | topic | region

pub type Group = language(Language) | topic(Topic) | region(Region)

pub fn Grouping.groups(self) -> List<Group> {
  match self {
    :language => Language.all.map(language => :language(language))
    :topic => Topic.all.map(topic => :topic(topic))
    :region => Region.all.map(region => :region(region))
  }
}

pub fn Group.label(self) -> Text {
  match self {
    :language(language) => language.label
    :topic(topic) => topic.label
    :region(region) => region.label
  }
}

pub fn Group.among(self, calls: [Result]) -> List<Result> {
  claim result == calls.filter(it => {
    self == :language(it.call.language)
      or self == :topic(it.call.topic)
      or self == :region(it.call.town.region)
  })

  calls.filter(it => match self {
    :language(language) => it.call.language == language
    :topic(topic) => it.call.topic == topic
    :region(region) => it.call.town.region == region
  })
}
