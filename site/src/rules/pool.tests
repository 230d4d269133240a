import ./drafts { LastResort }
import ./drawn { Drawn }
import ./team { usual_team }

const own_language = Clause { need: :language, is_essential: true }

test "clauses that relax together make one step, and other callers' clauses make none" {
  clauses = [
    Clause { need: :trained, hold: 90 },
    own_language,
    Clause { need: :specialist, hold: 30 },
    Clause { need: :local, hold: 30 },
    Clause { need: :fibre, language: :cree, hold: 45 },
  ]

  found = steps(clauses, Caller { language: :french, topic: :claims, region: :central }, usual_team)
  expect found.map(it => (it.wait, it.size)) == [(0, 1), (30, 3), (90, 4)]
  expect found[1].relaxing == [2, 3]
  expect found[1].newcomers.map(agent => agent.name) == ["Gilles", "Renée"]
}

test "a gap names its regions only if some of its callers are served" {
  trained = Clause { need: :trained, is_essential: true }
  local = Clause { need: :local, language: :cree, is_essential: true }
  expect gaps([own_language, trained], usual_team).is_empty()
  expect gaps([own_language, trained, local], usual_team)
    == [Gap { language: :cree, topic: :roadside, regions: [:central] }]
  expect gaps([own_language, Clause { ..trained, need: :specialist }], usual_team)
    == [Gap { language: :cree, topic: :roadside, regions: none }]
}

test "a language is at risk unless an essential clause covers all of its calls" {
  expect languages_at_risk([own_language], usual_team).is_empty()
  expect languages_at_risk([Clause { ..own_language, language: :french }], usual_team)
    == [:english, :cree]
  expect languages_at_risk([Clause { ..own_language, topic: :claims }], usual_team) == Language.all
  expect languages_at_risk([Clause { need: :language, hold: 300 }], usual_team) == Language.all
}

test "a preference with no hold relaxes in the first step" {
  caller = Caller { language: :french, topic: :claims, region: :central }
  found = steps([Clause { need: :fibre, hold: 0 }], caller, usual_team)
  expect found.map(it => (it.wait, it.relaxing.size, it.size)) == [(0, 1, 12)]
}

test "at any wait, the ladder so far has just the agents who are allowed" (
  seed: u32,
  caller: Caller,
) {
  clauses = Drawn(seed).clauses
  ladder = steps(clauses, caller, usual_team)
  for waited in 0..=41 {
    climbed = ladder.filter(step => step.wait <= waited)
    allowed = usual_team.filter(agent => allow(clauses, caller, waited, agent, 60))
    expect climbed.flat_map(step => step.newcomers).map(it => it.name).sorted()
      == allowed.map(it => it.name).sorted()
    expect climbed.last()?.size == allowed.size
  }
}

test "a last resort folds just the steps for longer waits, and is marked just if there are some" (
  clauses: List<Clause>,
  last_resort: LastResort,
  caller: Caller,
) {
  draft = Draft { name: "", clauses, last_resort }
  unfolded = steps(clauses, caller, usual_team)
  folded = steps(draft.applied_clauses(), caller, usual_team)
  marked = folded.filter(step => step.is_last_resort(draft))
  if unfolded.all(step => step.wait <= last_resort) {
    expect folded == unfolded and marked.is_empty()
    return
  }

  later = unfolded.filter(step => step.wait >= last_resort)
  expect marked == [
    Step {
      wait: last_resort,
      relaxing: later.flat_map(step => step.relaxing).sorted(),
      newcomers: usual_team.filter(agent => later.any(step => step.newcomers.has(agent))),
      size: later[later.size - 1].size,
    },
  ]

  expect folded == unfolded.filter(step => step.wait < last_resort) + marked
}

test "a last resort changes neither who is kept out for good nor the warnings" (
  clauses: List<Clause>,
  last_resort: LastResort,
  caller: Caller,
) {
  applied = Draft { name: "", clauses, last_resort }.applied_clauses()
  for agent in usual_team {
    expect kept_out_by(applied, caller, agent) == kept_out_by(clauses, caller, agent)
    expect (joins_after(applied, caller, agent) is none)
      == (joins_after(clauses, caller, agent) is none)
  }

  expect gaps(applied, usual_team) == gaps(clauses, usual_team)
  expect languages_at_risk(applied, usual_team) == languages_at_risk(clauses, usual_team)
}

test "the warnings name just the callers who can be stranded or misunderstood" (seed: u32) {
  it = Drawn(seed)
  team = it.shift.seats.map(seat => seat.agent)
  warned = gaps(it.clauses, team)
  for language in Language.all {
    var is_at_risk = false
    for topic in Topic.all {
      gap = warned.first_where(one => one.language == language and one.topic == topic)
      for town in towns_of(language) {
        caller = Caller { language, topic, region: town.region }
        widest = team.filter(agent => allow(it.clauses, caller, 1000, agent, 60))
        expect widest.is_empty()
          == (gap is some(named) and (named.regions?.has(town.region) else true))
        if widest.any(agent => not agent.languages.has(language)) { is_at_risk = true }
      }
    }

    expect languages_at_risk(it.clauses, team).has(language) == is_at_risk
  }
}
