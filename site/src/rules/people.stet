// What the rules can know about an agent and about a caller.
import ./places { Region, Town }

pub table Language | label: Str {
  english          | "English"
  french           | "French"
  cree             | "Cree"
}

pub table Topic | label: Str {
  billing       | "Billing"
  claims        | "Claims"
  roadside      | "Roadside"
}

// `pace` is how long a call takes, as a percentage of the time that a specialist needs.
pub table Training | label: Str   | pace: Int {
  untrained        | "Untrained"  | 180
  basic            | "Basic"      | 130
  specialist       | "Specialist" | 100
}

// How an agent's home reaches the internet.
pub table Line | label: Str {
  fibre        | "Fibre"
  tower        | "Tower"
  satellite    | "Satellite"
}

pub data Skills {
  billing: Training = :untrained,
  claims: Training = :untrained,
  roadside: Training = :untrained,
}

pub fn Skills.of(self, topic: Topic) -> edit Training {
  match topic {
    :billing => @billing
    :claims => @claims
    :roadside => @roadside
  }
}

pub data Agent { name: Text, home: Town, languages: List<Language>, skills: Skills, line: Line }

pub fn Agent.speaks(self, language: Language) -> Bool { @languages.has(language) }

pub fn Agent.with_language(self, language: Language, is_spoken: Bool) -> Agent {
  claim result.speaks(language) == is_spoken
  claim every other: Language { other == language or result.speaks(other) == @speaks(other) }
  claim Agent { ..result, languages: @languages } == self

  languages = Language.all.filter(it => if it == language { is_spoken } else { @speaks(it) })
  Agent { ..self, languages }
}

pub fn Agent.with_training(self, topic: Topic, training: Training) -> Agent {
  claim result.skills.of(topic) == training
  claim every other: Topic {
    other == topic or result.skills.of(other) == @skills.of(other)
  }

  claim Agent { ..result, skills: @skills } == self

  var trained = self
  edit level = trained.skills.of(topic)
  level = training
  trained
}

pub data Caller { language: Language, topic: Topic, region: Region }
