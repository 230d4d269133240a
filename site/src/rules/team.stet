// The made-up agents of a rural insurer's help line.
import ./people { Agent, Language, Line, Skills, Training }
import ./places { Town }

table Member | label: Str | home: Town | line: Line | billing: Training | claims: Training
    | roadside: Training {
  hazel    | "Hazel"    | :dawson_city  | :satellite | :basic      | :specialist | :basic
  gurpreet | "Gurpreet" | :bella_coola  | :fibre     | :specialist | :basic      | :basic
  tom      | "Tom"      | :fort_simpson | :satellite | :basic      | :untrained  | :specialist
  odile    | "Odile"    | :falher       | :tower     | :specialist | :untrained  | :basic
  wapan    | "Wâpan"    | :la_ronge     | :tower     | :basic      | :specialist | :basic
  dale     | "Dale"     | :boissevain   | :fibre     | :basic      | :untrained  | :untrained
  luc      | "Luc"      | :hearst       | :fibre     | :basic      | :specialist | :specialist
  mary     | "Mary"     | :chisasibi    | :satellite | :specialist | :basic      | :untrained
  gilles   | "Gilles"   | :maniwaki     | :tower     | :basic      | :basic      | :basic
  renee    | "Renée"    | :caraquet     | :fibre     | :specialist | :basic      | :untrained
  joan     | "Joan"     | :shelburne    | :tower     | :untrained  | :specialist | :basic
  cyril    | "Cyril"    | :twillingate  | :tower     | :basic      | :basic      | :specialist
}

table languages_of(member: Member) -> List<Language> {
  :gilles                  => [:french]
  :odile or :luc or :renee => [:english, :french]
  :wapan or :mary          => [:english, :cree]
  else                     => [:english]
}

pub const usual_team: List<Agent> = Member.all.map(member => Agent {
  name: member.label,
  home: member.home,
  languages: languages_of(member),
  skills: Skills { billing: member.billing, claims: member.claims, roadside: member.roadside },
  line: member.line,
})
