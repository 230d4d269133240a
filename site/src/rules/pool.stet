// How a caller's pool widens as they wait, and where a draft leaves callers badly served. Nothing
// here depends on a shift, so every agent is taken to be rested.
import ./clauses { Clause, allow, longest_hold, rest_needed }
import ./drafts { Draft }
import ./lists { places_where }
import ./mornings { towns_of }
import ./people { Agent, Caller, Language, Topic }
import ./places { Region }

// The wait at which an agent joins the caller's pool, or none if they never do.
pub fn joins_after(clauses: [Clause], caller: Caller, agent: Agent) -> Int? {
  claim every waited: Size {
    allow(clauses, caller, waited, agent, rest_needed) == (result is some(wait) and waited >= wait)
  }

  var latest = 0
  for clause in clauses {
    if not clause.covers(caller) or clause.need.is_met(caller, agent, rest_needed) { continue }
    if clause.is_essential { return none }
    latest = max(latest, clause.hold)
  }

  latest
}

// The places of the clauses that keep an agent out of the caller's pool, however long the wait.
pub fn kept_out_by(clauses: [Clause], caller: Caller, agent: Agent) -> List<Size> {
  claim every place in result { place < clauses.size }
  claim every place, clause in clauses {
    result.has(place) == every waited: Size { clause.bars(caller, waited, agent, rest_needed) }
  }

  // An agent has such a clause just if they are still out once every preference has relaxed.
  claim result.is_empty() == allow(clauses, caller, longest_hold, agent, rest_needed)

  places_where(clauses, clause => {
    clause.is_essential and clause.bars(caller, 0, agent, rest_needed)
  })
}

// At this `wait`, the clauses in these places relax and the newcomers bring the pool to `size`.
pub data Step { key wait: Int, relaxing: List<Size>, newcomers: List<Agent>, size: Int }

pub fn steps(clauses: [Clause], caller: Caller, team: [Agent]) -> List<Step> {
  var waits = Set.of([0])
  for clause in clauses {
    if relaxes_for(clause, caller) { waits.add(clause.hold) }
  }

  var found = List<Step>(), size = 0
  for wait in waits.keys().sorted() {
    relaxing = places_where(clauses, clause => relaxes_for(clause, caller) and clause.hold == wait)
    newcomers = team.filter(agent => joins_after(clauses, caller, agent) == wait)
    size += newcomers.size
    found.push(Step { wait, relaxing, newcomers, size })
  }

  found
}

// The steps of a draft's applied clauses have its longer waits folded into the last resort's.
pub fn Step.is_last_resort(self, draft: Draft) -> Bool {
  @relaxing.any(place => draft.cuts_short(place))
}

fn relaxes_for(clause: Clause, caller: Caller) -> Bool {
  clause.covers(caller) and not clause.is_essential
}

// Calls that nobody on the team may ever take. `regions` is none if that's so wherever they're
// from.
pub data Gap { language: Language, topic: Topic, regions: List<Region>? }

pub fn gaps(clauses: [Clause], team: [Agent]) -> List<Gap> {
  var found = List<Gap>()
  for language in Language.all {
    spoken_in = regions_of(language)
    for topic in Topic.all {
      regions = spoken_in.filter(region => {
        team.all(agent => joins_after(clauses, Caller { language, topic, region }, agent) is none)
      })

      if regions.is_empty() { continue }
      found.push(Gap {
        language,
        topic,
        regions: if regions == spoken_in { none } else { regions },
      })
    }
  }

  found
}

// The languages whose callers could be given an agent who doesn't speak them.
pub fn languages_at_risk(clauses: [Clause], team: [Agent]) -> List<Language> {
  Language.all.filter(language => {
    callers = Topic.all.flat_map(topic => regions_of(language)
      .map(region => Caller { language, topic, region }))
    strangers = team.filter(agent => not agent.speaks(language))
    callers.any(caller => strangers.any(agent => joins_after(clauses, caller, agent) is not none))
  })
}

fn regions_of(language: Language) -> List<Region> {
  Region.all.filter(region => towns_of(language).any(town => town.region == region))
}
