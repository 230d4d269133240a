// Small shifts whose results can be worked out by hand.
import ./clauses { Clause }
import ./people { Agent, Language, Skills, Training }
import ./replay { Replay }
import ./shift { Call, Seat, Shift, Span }

pub fn seat(
  name: Str,
  language: Language = :english,
  claims: Training = :specialist,
  outages: List<Span> = [],
) -> Seat {
  agent = Agent {
    name,
    home: :hearst,
    languages: [language],
    skills: Skills { claims },
    line: :tower,
  }

  Seat { agent, outages }
}

pub fn call_at(
  arrives: Int,
  work: Int = 100,
  patience: Int = 1000,
  language: Language = :english,
) -> Call {
  Call { language, topic: :claims, town: :hearst, arrives, work, patience }
}

// Ada takes the first call. The second rings at 10, and goes to Cy at 40.
pub fn three_calls() -> Replay {
  seats = [
    seat("Ada"),
    seat("Bo", language: :french, claims: :basic),
    seat("Cy", claims: :basic),
    seat("Di", outages: [Span { from: 0, to: 500 }]),
  ]

  clauses = [Clause { need: :language, is_essential: true }, Clause { need: :specialist, hold: 30 }]
  Replay(Shift { length: 300, seats, calls: [call_at(0), call_at(10), call_at(50)] }, clauses)
}
