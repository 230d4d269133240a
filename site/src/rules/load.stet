// How hard each agent worked.
import ./clauses { rest_needed }
import ./desk { AgentStatus, Desk }
import ./replay { Replay }
import ./shift { Span }

// An agent is overworked if calls take up at least this percentage of their time online.
pub const overwork_percent = 85

// `longest_run` is the longest that they went from call to call without a full rest.
pub data Load { calls: Size, cut_offs: Size, busy: Int, online: Int, longest_run: Int }

pub fn loads(replay: Replay) -> List<Load> {
  spec end = replay.shift.length
  claim result.size == replay.desks.size
  claim every agent, load in result {
    load.busy == seconds_spent(replay.desks[agent], :busy, end)
      and load.online == load.busy + seconds_spent(replay.desks[agent], :idle, end)
  }

  replay.desks.map(desk => Load(desk, replay.shift.length))
}

pub spec fn seconds_spent(desk: Desk, status: AgentStatus, end: Int) -> Int {
  range_list(0, end).count(time => desk.status_at(time) == status)
}

// A call or an outage may run past the end of the shift, and that part doesn't count.
fn Load.new(desk: Desk, end: Size) -> Load {
  claim result.busy == seconds_spent(desk, :busy, end)
  claim result.online == result.busy + seconds_spent(desk, :idle, end)

  proof each_second_counts_once(desk, end)
  Load {
    calls: desk.connections.size,
    cut_offs: desk.connections.count(made => made.is_cut_off_before(end)),
    busy: desk.connections.sum(made => made.span.seconds_before(end)),
    online: end - desk.outages.sum(outage => outage.seconds_before(end)),
    longest_run: longest_run(desk, end),
  }
}

fn longest_run(desk: Desk, end: Int) -> Int {
  var longest = 0, start = 0
  for made in desk.connections {
    if made.rest >= rest_needed { start = made.span.from }
    longest = max(longest, min(made.span.to, end) - start)
  }

  longest
}

// It's rounded down, so nobody is shown at the limit who is under it.
pub fn Load.percent(self) -> Int {
  claim if 0 <= @busy <= @online { 0 <= result <= 100 }
  claim if @busy >= 0 and @online > 0 { result * @online <= @busy * 100 < (result + 1) * @online }

  if @online > 0 { @busy * 100 / @online } else { 0 }
}

pub fn Load.is_overworked(self) -> Bool {
  claim result == (@online > 0 and @busy * 100 >= 85 * @online)

  @percent() >= overwork_percent
}

proof fn each_second_counts_once(desk: Desk, end: Size) {
  spec busy = desk.connections.sum(made => made.span.seconds_before(end))
  spec offline = desk.outages.sum(outage => outage.seconds_before(end))
  claim busy == seconds_spent(desk, :busy, end)
  claim end - offline - busy == seconds_spent(desk, :idle, end)

  if end > 0 {
    each_second_counts_once(desk, end - 1)
    one_more_second(desk.connections.map(made => made.span), end - 1)
    one_more_second(desk.outages, end - 1)
  }
}

proof fn one_more_second(spans: [Span], time: Size) {
  require every later in 0..spans.size {
    every earlier in 0..later { not (spans[earlier].has(time) and spans[later].has(time)) }
  }

  claim spans.sum(span => span.seconds_before(time + 1))
    == spans.sum(span => span.seconds_before(time)) + Int(any span in spans { span.has(time) })

  if not spans.is_empty() { one_more_second(spans[..spans.size - 1], time) }
}
