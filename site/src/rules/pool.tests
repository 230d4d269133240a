import ./team { usual_team }

const own_language = Clause { need: :language, is_essential: true }

test "clauses that relax together make one step, and other callers' clauses make none" {
  clauses = [
    Clause { need: :trained, hold: 90 },
    own_language,
    Clause { need: :specialist, hold: 30 },
    Clause { need: :local, hold: 30 },
    Clause { need: :fibre, language: :cree, hold: 45 },
  ]

  found = steps(clauses, Caller { language: :french, topic: :claims, region: :central }, usual_team)
  expect found.map(it => (it.wait, it.size)) == [(0, 1), (30, 3), (90, 4)]
  expect found[1].relaxing == [2, 3]
  expect found[1].newcomers.map(agent => agent.name) == ["Gilles", "Renée"]
}

test "a gap names its regions only if some of its callers are served" {
  trained = Clause { need: :trained, is_essential: true }
  local = Clause { need: :local, language: :cree, is_essential: true }
  expect gaps([own_language, trained], usual_team).is_empty()
  expect gaps([own_language, trained, local], usual_team)
    == [Gap { language: :cree, topic: :roadside, regions: [:central] }]
  expect gaps([own_language, Clause { ..trained, need: :specialist }], usual_team)
    == [Gap { language: :cree, topic: :roadside, regions: none }]
}

test "a language is at risk unless an essential clause covers all of its calls" {
  expect languages_at_risk([own_language], usual_team).is_empty()
  expect languages_at_risk([Clause { ..own_language, language: :french }], usual_team)
    == [:english, :cree]
  expect languages_at_risk([Clause { ..own_language, topic: :claims }], usual_team) == Language.all
  expect languages_at_risk([Clause { need: :language, hold: 300 }], usual_team) == Language.all
}
