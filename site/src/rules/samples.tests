// Small shifts whose results can be worked out by hand.
import ./people { Agent, Language, Skills, Training }
import ./shift { Call, Seat, Span }

pub fn seat(
  name: Str,
  language: Language = :english,
  claims: Training = :specialist,
  outages: List<Span> = [],
) -> Seat {
  agent = Agent {
    name,
    home: :hearst,
    languages: [language],
    skills: Skills { claims },
    line: :tower,
  }

  Seat { agent, outages }
}

pub fn call_at(
  arrives: Int,
  work: Int = 100,
  patience: Int = 1000,
  language: Language = :english,
) -> Call {
  Call { language, topic: :claims, town: :hearst, arrives, work, patience }
}
