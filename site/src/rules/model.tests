// A slow, plain switchboard to compare the replay and the page with. It keeps a real queue and
// counts every second as it goes by, where the replay works everything out from its connections.
// It must call none of the rules' functions, or a slip there would be made here too.
import ./clauses { Clause, Need }
import ./people { Agent, Training }
import ./shift { Call, Shift }

pub data ModelCall {
  waited: Int = 0,
  work_left: Int,
  has_hung_up: Bool = false,
  agents: List<Int> = [],
  answered_at: List<Int> = [],
}

pub data ModelAgent {
  call: Int? = none,
  talked: Int = 0,
  rest: Int = 60,
  calls_taken: Int = 0,
  cut_offs: Int = 0,
  run: Int = 0,
  longest_run: Int = 0,
  busy_seconds: Int = 0,
  offline_seconds: Int = 0,
}

pub data Model {
  calls: List<ModelCall>,
  agents: List<ModelAgent>,
  last_resort: Int?,
  queue: List<Int> = [],
}

// Plays the first `seconds` of the shift.
pub fn Model.new(shift: Shift, clauses: [Clause], seconds: Int, last_resort: Int? = none) -> Model {
  var model = Model {
    calls: shift.calls.map(call => ModelCall { work_left: call.work }),
    agents: shift.seats.map(_ => ModelAgent {}),
    last_resort,
  }

  for now in 0..seconds {
    offline = shift.seats.map(seat => seat.outages.any(outage => outage.from <= now < outage.to))
    model.age_queue(shift)
    model.end_calls(shift, offline)
    for index, call in shift.calls {
      if call.arrives == now { model.queue.push(index) }
    }

    model.queue.sort()
    for index in copy model.queue { model.offer(shift, clauses, offline, index, now) }
    for index, is_offline in offline { model.agents[index].count_second(is_offline) }
  }

  model
}

fn ModelAgent.count_second(edit self, is_offline: Bool) {
  @run += 1
  if is_offline { @offline_seconds += 1 }
  if @call is none { return }
  @busy_seconds += 1
  @longest_run = max(@longest_run, @run)
}

fn Model.age_queue(edit self, shift: Shift) {
  var staying = List<Int>()
  for index in @queue {
    @calls[index].waited += 1
    @calls[index].has_hung_up = @calls[index].waited == shift.calls[index].patience
    if not @calls[index].has_hung_up { staying.push(index) }
  }

  @queue = staying
}

fn Model.end_calls(edit self, shift: Shift, offline: [Bool]) {
  for index, seat in shift.seats {
    edit agent = @agents[index]
    agent.rest += 1
    call = agent.call else continue
    agent.talked += 1
    done = agent.talked * 100 / (100 + percent_slower(training(seat.agent, shift.calls[call])))
    if done < @calls[call].work_left {
      if not offline[index] { continue }
      @calls[call].work_left -= done
      @queue.push(call)
      agent.cut_offs += 1
    }

    (agent.call, agent.talked, agent.rest) = (none, 0, 0)
  }
}

fn Model.offer(edit self, shift: Shift, clauses: [Clause], offline: [Bool], call: Int, now: Int) {
  has_waited_enough = @last_resort is some(enough) and @calls[call].waited >= enough
  var pool = List<(Int, Int)>()
  for index, agent in @agents {
    if offline[index] or agent.call is not none { continue }
    if may_take(
      clauses,
      shift.calls[call],
      @calls[call].waited,
      has_waited_enough,
      shift.seats[index].agent,
      agent.rest,
    ) {
      pool.push((-agent.rest, index))
    }
  }

  (_, chosen) = pool.min() else return
  @agents[chosen].call = call
  @agents[chosen].calls_taken += 1
  if @agents[chosen].rest >= 60 { @agents[chosen].run = 0 }
  @calls[call].agents.push(chosen)
  @calls[call].answered_at.push(now)
  @queue.retain(other => other != call)
}

fn may_take(
  clauses: [Clause],
  call: Call,
  waited: Int,
  has_waited_enough: Bool,
  agent: Agent,
  rest: Int,
) -> Bool {
  for clause in clauses {
    if (clause.language else call.language) != call.language { continue }
    if (clause.topic else call.topic) != call.topic { continue }
    if not clause.is_essential and (has_waited_enough or waited >= clause.hold) { continue }
    if lacks(agent, call, rest).has(clause.need) { return false }
  }

  true
}

fn lacks(agent: Agent, call: Call, rest: Int) -> List<Need> {
  var found = List<Need>()
  other_languages = agent.languages.filter(language => language != call.language)
  if other_languages == agent.languages { found.push(:language) }
  if other_languages.has(:french) { found.push(:spare_french) }
  if other_languages.has(:cree) { found.push(:spare_cree) }
  if training(agent, call) == :basic { found.push(:specialist) }
  if training(agent, call) == :untrained { found.extend([:specialist, :trained]) }
  if agent.line == :tower { found.push(:fibre) }
  if agent.line == :satellite { found.extend([:fibre, :no_satellite]) }
  if agent.home.region != call.town.region { found.push(:local) }
  if rest < 60 { found.push(:rested) }
  found
}

fn training(agent: Agent, call: Call) -> Training {
  match call.topic {
    :billing => agent.skills.billing
    :claims => agent.skills.claims
    :roadside => agent.skills.roadside
  }
}

table percent_slower(level: Training) -> Int {
  :specialist => 0
  :basic      => 30
  :untrained  => 80
}
