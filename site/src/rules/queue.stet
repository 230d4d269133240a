// Who is waiting, and who is idle, at a moment of the shift.
import ./lists { is_ascending, places_where }
import ./replay { Replay }

// The calls that are waiting, in the order that they'd be served.
pub fn queue_at(replay: Replay, time: Int) -> List<Size> {
  claim every call, ticket in replay.tickets {
    result.has(call) == (ticket.status_at(time) == :waiting)
  }

  claim is_ascending(result) and every call in result { call < replay.tickets.size }

  places_where(replay.tickets, ticket => ticket.status_at(time) == :waiting)
}

pub fn idle_at(replay: Replay, time: Int) -> List<Size> {
  places_where(replay.desks, desk => desk.status_at(time) == :idle)
}
