// Finds the holdups, which are the stretches in which a call waits although some agent is idle.
import ./lists { places_where }
import ./queue { idle_at }
import ./replay { Replay }
import ./ticket { an_ended_call_stays_ended }

// A holdup is known by its call, and the second at which it begins.
pub data Holdup { time: Int, call: Size }

fn is_held_up(replay: Replay, call: Size, time: Int) -> Bool {
  spec is_anyone_idle = any desk in replay.desks { desk.status_at(time) == :idle }
  claim result == (replay.tickets[call].status_at(time) == :waiting and is_anyone_idle)

  replay.tickets[call].status_at(time) == :waiting and not idle_at(replay, time).is_empty()
}

spec fn holdup_begins(replay: Replay, call: Size, time: Int) -> Bool {
  is_held_up(replay, call, time) and not is_held_up(replay, call, time - 1)
}

// Those that share a second are in the order of their calls.
spec fn Holdup.is_before(self, time: Int, call: Int) -> Bool {
  @time < time or (@time == time and @call < call)
}

// The first of the call's holdups that begins at `from` or later.
pub fn first_holdup(replay: Replay, call: Size, from: Int = 0) -> Holdup? {
  require call < replay.tickets.size
  claim if result is some(it) {
    it.call == call
      and from <= it.time < replay.shift.length
      and holdup_begins(replay, call, it.time)
  }

  claim every time in from..(result?.time else replay.shift.length) {
    not holdup_begins(replay, call, time)
  }

  ticket = replay.tickets[call]
  for time in max(from, ticket.call.arrives)..replay.shift.length {
    if ticket.is_over(time) {
      prove every later in time..replay.shift.length { ticket.is_over(later) } by {
        an_ended_call_stays_ended(ticket, time, later)
      }

      break
    }

    if is_held_up(replay, call, time) and not is_held_up(replay, call, time - 1) {
      return Holdup { time, call }
    }
  }

  none
}

pub fn next_holdup(replay: Replay, shown: Holdup) -> Holdup? {
  require 0 <= shown.time < replay.shift.length
  claim if result is some(next) {
    next.call < replay.tickets.size
      and next.time < replay.shift.length
      and shown.is_before(next.time, next.call)
      and holdup_begins(replay, next.call, next.time)
  }

  // It skips no holdup of any call.
  claim every call in 0..replay.tickets.size {
    every time in 0..replay.shift.length {
      if shown.is_before(time, call) and holdup_begins(replay, call, time) {
        result is some(next) and next.is_before(time, call + 1)
      }
    }
  }

  prove every ticket in replay.tickets {
    every later in shown.time..replay.shift.length {
      if ticket.is_over(shown.time) { ticket.is_over(later) }
    }
  } by {
    an_ended_call_stays_ended(ticket, shown.time, later)
  }

  holdups = lists
    .places_where(replay.tickets, ticket => not ticket.is_over(shown.time))
    .filter_map(call => first_holdup(replay, call, from: shown.time + Int(call <= shown.call)))
  holdups.min_by(it => (it.time, it.call))
}

// The second that best explains a call.
pub fn moment_to_watch(replay: Replay, call: Size) -> Int {
  require call < replay.tickets.size
  claim replay.tickets[call].call.arrives <= result < replay.shift.length

  // If the caller was ever held up, or ever waited at all, it shows that.
  claim every time in 0..replay.shift.length {
    if holdup_begins(replay, call, time) { is_held_up(replay, call, result) }
  }

  claim every time in 0..replay.shift.length {
    if replay.tickets[call].status_at(time) == :waiting {
      replay.tickets[call].status_at(result) == :waiting
    }
  }

  if first_holdup(replay, call) is some(holdup) { return holdup.time }
  ticket = replay.tickets[call]
  for time in ticket.call.arrives..replay.shift.length {
    if ticket.status_at(time) == :waiting { return time }
  }

  ticket.call.arrives
}
