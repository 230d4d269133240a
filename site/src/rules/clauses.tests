import ./people { Skills }

const luc = Agent {
  name: "Luc",
  home: :hearst,
  languages: [:french, :english],
  skills: Skills { claims: :specialist, billing: :basic },
  line: :tower,
}

const french_claim = Caller { language: :french, topic: :claims, region: :central }

fn unmet(caller: Caller, agent: Agent, rest: Int) -> List<Need> {
  Need.all.filter(need => not need.is_met(caller, agent, rest))
}

test "each need looks at its own fact" {
  expect unmet(french_claim, luc, 60) == [:fibre]
  expect unmet(french_claim, Agent { ..luc, line: :fibre }, 59) == [:rested]
  expect unmet(french_claim, Agent { ..luc, line: :satellite }, 60) == [:no_satellite, :fibre]
  expect unmet(french_claim, Agent { ..luc, languages: [:cree] }, 60)
    == [:language, :fibre, :spare_cree]
  expect unmet(Caller { ..french_claim, topic: :billing }, luc, 60) == [:specialist, :fibre]
  expect unmet(Caller { ..french_claim, topic: :roadside }, luc, 60)
    == [:trained, :specialist, :fibre]
  expect unmet(Caller { ..french_claim, region: :west }, luc, 60) == [:local, :fibre]
  expect unmet(Caller { ..french_claim, language: :english }, luc, 60) == [:fibre, :spare_french]
}

test "a preference relaxes at the second that its hold is up" {
  clauses = [Clause { need: :fibre, hold: 45 }]
  expect not allow(clauses, french_claim, 44, luc, 0)
  expect allow(clauses, french_claim, 45, luc, 0)
}

test "an essential clause outlasts its hold, and a preference for the same thing" {
  clauses = [Clause { need: :fibre, hold: 0 }, Clause { need: :fibre, hold: 0, is_essential: true }]
  expect not allow(clauses, french_claim, 1_000_000, luc, 0)
}

test "a clause covers only the callers who match both its language and its topic" {
  clause = Clause { need: :fibre, language: :french, topic: :claims }
  expect clause.covers(french_claim)
  expect not clause.covers(Caller { ..french_claim, language: :cree })
  expect not clause.covers(Caller { ..french_claim, topic: :billing })
}

test "with no clauses, anyone may take the call" {
  expect allow([], Caller { ..french_claim, language: :cree }, 0, luc, 0)
}
