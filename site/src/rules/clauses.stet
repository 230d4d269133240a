// The clauses that say who may take a call. All times are in seconds.
import ./people { Agent, Caller, Language, Topic }

// An agent counts as rested after this long without a call.
pub const rest_needed = 60

pub const longest_hold = 300

// How long a caller waits before a preference relaxes.
pub type Hold = Int where 0 <= it <= longest_hold

// `demand` follows "the agent must", and `lack` says what's wrong with an agent who falls short.
pub table Need | demand: Str                      | lack: Str {
  language     | "speak the caller's language"    | "Doesn't speak the language"
  trained      | "be trained in the topic"        | "Isn't trained in the topic"
  specialist   | "be a specialist in the topic"   | "Isn't a specialist"
  local        | "live in the caller's region"    | "Lives in another region"
  no_satellite | "be on fibre or a tower"         | "Is on satellite"
  fibre        | "be on fibre"                    | "Isn't on fibre"
  rested       | "have had a minute's rest"       | "Hasn't had a minute's rest"
  spare_french | "not be kept for French callers" | "Is kept for French callers"
  spare_cree   | "not be kept for Cree callers"   | "Is kept for Cree callers"
}

// `rest` is how long it has been since the agent's last call.
pub fn Need.is_met(self, caller: Caller, agent: Agent, rest: Int) -> Bool {
  spec training = match caller.topic {
    :billing => agent.skills.billing
    :claims => agent.skills.claims
    :roadside => agent.skills.roadside
  }

  // An agent falls short just when what `lack` says of them is true.
  claim (not result) == match self {
    :language => every spoken in agent.languages { spoken != caller.language }
    :trained => training == :untrained
    :specialist => training is :untrained | :basic
    :local => agent.home.region != caller.region
    :no_satellite => agent.line is not :fibre | :tower
    :fibre => agent.line is :tower | :satellite
    :rested => rest < 60
    :spare_french => agent.languages.has(:french) and caller.language != :french
    :spare_cree => agent.languages.has(:cree) and caller.language != :cree
  }

  match self {
    :language => agent.speaks(caller.language)
    :trained => agent.skills.of(caller.topic) != :untrained
    :specialist => agent.skills.of(caller.topic) == :specialist
    :local => agent.home.region == caller.region
    :no_satellite => agent.line != :satellite
    :fibre => agent.line == :fibre
    :rested => rest >= rest_needed
    :spare_french => caller.language == :french or not agent.speaks(:french)
    :spare_cree => caller.language == :cree or not agent.speaks(:cree)
  }
}

// A clause with no language or no topic covers them all. An essential clause ignores its hold, but
// remembers it in case it's made a preference again.
pub data Clause {
  need: Need,
  language: Language? = none,
  topic: Topic? = none,
  is_essential: Bool = false,
  hold: Hold = 60,
}

pub fn Clause.covers(self, caller: Caller) -> Bool {
  spec names_another_language = @language is some(language) and language != caller.language
  spec names_another_topic = @topic is some(topic) and topic != caller.topic
  claim result == not (names_another_language or names_another_topic)

  (@language is none or @language == caller.language) and (@topic is none or @topic == caller.topic)
}

pub fn Clause.is_in_force(self, caller: Caller, waited: Int) -> Bool {
  @covers(caller) and (@is_essential or waited < @hold)
}

pub fn Clause.bars(self, caller: Caller, waited: Int, agent: Agent, rest: Int) -> Bool {
  @is_in_force(caller, waited) and not @need.is_met(caller, agent, rest)
}

// Whether the agent is in the pool of a caller who has waited this long.
pub fn allow(clauses: [Clause], caller: Caller, waited: Int, agent: Agent, rest: Int) -> Bool {
  not clauses.any(clause => clause.bars(caller, waited, agent, rest))
}

pub proof fn essentials_never_relax(
  clauses: [Clause],
  caller: Caller,
  waited: Int,
  agent: Agent,
  rest: Int,
) {
  require allow(clauses, caller, waited, agent, rest)
  claim every clause in clauses {
    if clause.is_essential and clause.covers(caller) { clause.need.is_met(caller, agent, rest) }
  }
}

pub proof fn the_pool_only_widens(
  clauses: [Clause],
  caller: Caller,
  waited: Int,
  longer: Int,
  agent: Agent,
  rest: Int,
) {
  require waited <= longer and allow(clauses, caller, waited, agent, rest)
  claim allow(clauses, caller, longer, agent, rest)
}

// In any draft, a preference shuts out an agent who fails it until its hold is up. From that second
// on, the draft is as it would be without it.
pub proof fn a_preference_relaxes_on_time(
  clauses: [Clause],
  place: Size,
  caller: Caller,
  waited: Int,
  agent: Agent,
  rest: Int,
) {
  require place < clauses.size and clauses[place].covers(caller) and not clauses[place].is_essential
  require not clauses[place].need.is_met(caller, agent, rest)

  spec others_allow = every at, other in clauses {
    at == place or not other.bars(caller, waited, agent, rest)
  }

  claim allow(clauses, caller, waited, agent, rest)
    == (waited >= clauses[place].hold and others_allow)
}
