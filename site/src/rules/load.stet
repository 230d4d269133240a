// How hard each agent worked.
import ./clauses { rest_needed }
import ./desk { Desk }
import ./replay { Replay }

// An agent is overworked if calls take up at least this percentage of their time online.
pub const overwork_percent = 85

// `longest_run` is the longest that they went from call to call without a full rest.
pub data Load { calls: Size, cut_offs: Size, busy: Int, online: Int, longest_run: Int }

pub fn loads(replay: Replay) -> List<Load> {
  replay.desks.map(desk => Load(desk, replay.shift.length))
}

// A call or an outage may run past the end of the shift, and that part doesn't count.
fn Load.new(desk: Desk, end: Int) -> Load {
  Load {
    calls: desk.connections.size,
    cut_offs: desk.connections.count(made => made.is_cut_off_before(end)),
    busy: desk.connections.sum(made => made.span.seconds_before(end)),
    online: end - desk.outages.sum(outage => outage.seconds_before(end)),
    longest_run: longest_run(desk, end),
  }
}

fn longest_run(desk: Desk, end: Int) -> Int {
  var longest = 0, start = 0
  for made in desk.connections {
    if made.rest >= rest_needed { start = made.span.from }
    longest = max(longest, min(made.span.to, end) - start)
  }

  longest
}

// It's rounded down, so nobody is shown at the limit who is under it.
pub fn Load.percent(self) -> Int {
  if @online > 0 { @busy * 100 / @online } else { 0 }
}

pub fn Load.is_overworked(self) -> Bool { @percent() >= overwork_percent }
