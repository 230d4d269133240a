// Makes up a morning's calls and outages. A morning has a kind, such as an ice storm, and a number.
// The same kind and number always give the same morning.
import random { Rng }
import ./people { Agent, Language, Line, Topic }
import ./places { Town }
import ./shift { Call, Seat, Shift, Span, are_apart, are_in_order }
import ./team { usual_team }

pub const hour = 3600
pub const shift_length = 3 * hour
pub const most_patience = 600

// Calls come at `quiet_rate` an hour as the shift begins and ends, and at `peak_rate` in the
// middle. Half of them are about the `main_topic`. `weather` multiplies how often lines drop.
pub table MorningKind | label: Str | quiet_rate: F64 | peak_rate: F64 | main_topic: Topic
    | weather: F64 {
  ordinary | "Ordinary Tuesday" | 70.0  | 160.0 | :claims   | 1.0
  quiet    | "Quiet Sunday"     | 40.0  | 80.0  | :roadside | 1.0
  renewals | "Renewal week"     | 120.0 | 180.0 | :billing  | 1.0
  storm    | "Ice storm"        | 70.0  | 210.0 | :roadside | 3.0
}

table drops_an_hour(line: Line) -> F64 {
  :fibre     => 0.1
  :tower     => 0.5
  :satellite => 1.4
}

// Callers don't ring from the agents' own towns, where the map would hide them behind a house.
const calling_towns: List<Town> = Town.all.filter(town => usual_team.all(it => it.home != town))

pub table towns_of(language: Language) -> List<Town> {
  :english => calling_towns
  :french  => [:gravelbourg, :fermont, :roberval, :cheticamp]
  :cree    => [:fort_chipewyan, :norway_house, :fort_severn]
}

// The calls and each agent's outages have random numbers of their own, so a change to one agent
// leaves the rest of the morning as it was.
pub fn MorningKind.shift(self, morning_number: Int, team: [Agent]) -> Shift {
  claim result.length == shift_length and result.seats.map(seat => seat.agent) == team

  var seats = List<Seat>()
  for index, agent in team {
    rate = drops_an_hour(agent.line) * @weather
    var outage_rng = random.stream(morning_number, index + 1)
    seats.push(Seat { agent, outages: make_outages(edit outage_rng, rate) })
  }

  var call_rng = random.stream(morning_number, 0)
  Shift { length: shift_length, seats, calls: @calls(edit call_rng) }
}

fn MorningKind.calls(self, edit rng: Rng) -> List<Call> {
  claim are_in_order(result) and every call in result { call.arrives < shift_length }

  var calls = List<Call>()
  for time in 0..shift_length {
    invariant are_in_order(calls) and every call in calls { call.arrives < time }

    if rng.chance(@rate_at(time) / F64(hour)) { calls.push(@call(edit rng, time)) }
  }

  calls
}

fn MorningKind.rate_at(self, time: Int) -> F64 {
  progress = F64(time) / F64(shift_length)
  @quiet_rate + (@peak_rate - @quiet_rate) * 4.0 * progress * (1.0 - progress)
}

fn MorningKind.call(self, edit rng: Rng, arrives: Int) -> Call {
  language: Language = match rng.below(100) {
    0..=62 => :english
    63..=90 => :french
    else => :cree
  }

  other_topics = Topic.all.filter(topic => topic != @main_topic)
  Call {
    language,
    topic: if rng.chance(0.5) { @main_topic } else { pick(edit rng, other_topics) },
    town: pick(edit rng, towns_of(language)),
    arrives,
    work: rng.between(40, 170) + rng.between(40, 170),
    patience: rng.between(30, 240) + rng.between(30, most_patience - 240),
  }
}

fn pick<T: Copy>(edit rng: Rng, items: [T]) -> T { items[rng.below(items.size)] }

fn make_outages(edit rng: Rng, hourly_rate: F64) -> List<Span> {
  claim are_apart(result)

  var outages = List<Span>(), time = 0
  loop {
    invariant are_apart(outages) and every outage in outages { outage.to <= time }

    gap = -F64(hour) / hourly_rate * (1.0 - rng.float()).ln()
    from = time + gap.to_int_clamped(1, shift_length)
    if from >= shift_length { return outages }
    time = from + rng.between(90, 480)
    outages.push(Span { from, to: time })
  }
}
