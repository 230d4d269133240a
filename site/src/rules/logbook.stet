// What's kept of a replay, which is enough to judge any target without playing it again.
import ./load { Load }
import ./people { Language, Topic }
import ./replay { Replay }
import ./waits { Outcome }

pub data LoggedCall {
  language: Language,
  topic: Topic,
  outcome: Outcome,
  waited: Int,
  was_misunderstood: Bool,
}

pub data Logbook { calls: List<LoggedCall>, loads: List<Load> }

pub fn Logbook.new(replay: Replay) -> Logbook {
  // It has the same calls and loads as Who waits and Who's overworked do.
  spec ended = waits.results(replay)
  claim result.loads == load.loads(replay) and result.calls.size == replay.shift.calls.size
  claim every place, it in result.calls {
    it.language == replay.shift.calls[place].language
      and it.topic == replay.shift.calls[place].topic
      and it.outcome == ended[place].outcome
      and it.waited == ended[place].waited
  }

  // Any agent who had the call counts, even one who was cut off.
  claim every place, it in result.calls {
    it.was_misunderstood == any made in replay.tickets[place].connections {
      not replay.desks[made.agent].agent.languages.has(it.language)
    }
  }

  calls = waits.results(replay).map(it => LoggedCall {
    language: it.call.language,
    topic: it.call.topic,
    outcome: it.outcome,
    waited: it.waited,
    was_misunderstood: waits.was_misunderstood(replay, replay.tickets[it.place]),
  })

  Logbook { calls, loads: load.loads(replay) }
}
