// What happens on a shift whatever the rules are: who rings, and whose line goes down. Times are in
// seconds from the start of the shift.
import ./people { Agent, Caller, Language, Topic }
import ./places { Town }

// The seconds from `from` up to, but not including, `to`.
pub data Span { from: Size, to: Size }

pub fn Span.has(self, time: Int) -> Bool { @from <= time < @to }

pub fn Span.overlaps(self, other: Span) -> Bool {
  claim result == any time: Size { @has(time) and other.has(time) }

  start = max(@from, other.from)
  @has(start) and other.has(start)
}

// How many of its seconds come before `end`.
pub fn Span.seconds_before(self, end: Int) -> Int { max(0, min(@to, end) - @from) }

// `work` is how long a specialist would need. The caller hangs up once their waiting adds up to
// their `patience`.
pub data Call {
  language: Language,
  topic: Topic,
  town: Town,
  arrives: Size,
  work: Int,
  patience: Int,
} where patience > 0

pub fn Call.caller(self) -> Caller {
  // The replay and the promises both see a call through this, so they'd agree on a slip in it.
  claim result.language == @language and result.topic == @topic and result.region == @town.region

  Caller { language: @language, topic: @topic, region: @town.region }
}

// If two outages overlapped, a load would count the same second offline twice.
pub data Seat { agent: Agent, outages: List<Span> = [] } where are_apart(outages)

pub fn are_apart(spans: [Span]) -> Bool {
  claim result == every later in 0..spans.size {
    every earlier in 0..later { not spans[earlier].overlaps(spans[later]) }
  }

  for later, span in spans {
    if spans[..later].any(earlier => earlier.overlaps(span)) { return false }
  }

  true
}

// The calls are served in the order that they're listed, so that has to be the order of arrival.
pub data Shift { length: Size, seats: List<Seat>, calls: List<Call> }
  where calls.all(call => call.arrives < length) and are_in_order(calls)

pub fn are_in_order(calls: [Call]) -> Bool {
  claim result == every later in 0..calls.size {
    every earlier in 0..later { calls[earlier].arrives <= calls[later].arrives }
  }

  for at in 1..calls.size {
    if calls[at].arrives < calls[at - 1].arrives { return false }
  }

  true
}

// One stretch of talk between a caller and an agent, who are known by their places in the shift.
// `waited` is the caller's wait when it began, and `rest` is the agent's rest. If the agent's line
// drops, it ends early and has some `work_left`.
pub data Connection { call: Size, agent: Size, span: Span, waited: Size, rest: Int, work_left: Int }

pub fn Connection.is_cut_off(self) -> Bool { @work_left > 0 }

pub fn Connection.is_cut_off_before(self, end: Int) -> Bool { @is_cut_off() and @span.to < end }
