// How one draft does against one target.
import icons { Icon }
import ../rules/lists { places_where }
import ../rules/report { Finding, Mark }
import ../state/plan
import ../state/screen { Screen }
import ./words

pub view TargetCell(draft: Size, finding: Finding?) {
  <div class="cell">
    <div class="top">
      <span class="token">{words.letter(draft)}</span>
      if finding?.verdict is some(verdict) { <Badge is_met={verdict.is_met}/> }
    </div>
    if finding is some(found) {
      <Details draft={draft} finding={found}/>
    } else {
      <span class="muted">"Replaying…"</span>
    }
  </div>
}

view Badge(is_met: Bool) {
  <b class="verdict" class.missed={not is_met}>
    if is_met { <Icon name={icons.check}/>"Met" } else { <Icon name={icons.x}/>"Missed" }
  </b>
}

view Details(draft: Size, finding: Finding) {
  match finding.figure {
    :share(count, tenths) => {
      <b class="result">{tenths.map(it => "{it / 10}.{it % 10}%") else "No such calls"}</b>
      <span class="counts">"{count.part} of {count.whole}"</span>
      if finding.verdict?.strip is some(marks) {
        <Strip marks={marks}/>
        <span class="met-on">{met_on(marks)}</span>
      }
      if finding.worst is some(worst) {
        <Worst draft={draft} morning_number={worst + 1} opens={:waits}/>
      }
    }
    :overworked(agent, mornings) => {
      <b class="result">{plan.team[agent].name}</b>
      <span class="counts">"overworked on {mornings}"</span>
      if finding.verdict?.strip is some(marks) { <Strip marks={marks}/> }
      if finding.worst is some(worst) {
        <Worst draft={draft} morning_number={worst + 1} opens={:load}/>
      }
    }
    :nobody_overworked => <span class="counts">"Nobody is ever overworked"</span>
  }
}

view Worst(draft: Size, morning_number: Int, opens: Screen) {
  <button
    class="link worst"
    data-tip="Open {opens.label} for draft {words.letter(draft)} on morning {morning_number}"
    on.click={screen.open_morning(opens, draft, morning_number)}
  >
    "worst: morning {morning_number}"
  </button>
}

// A bar goes up for a good morning, and down for a bad one.
view Strip(marks: [Mark]) {
  <div class="strip" role="img" aria-label={describe(marks)}>
    for place, mark in marks key place {
      <i class="mark-{mark.name}" data-tip="Morning {place + 1}: {mark.label}"></i>
    }
  </div>
}

fn describe(marks: [Mark]) -> Text {
  var sentences = List<Text>()
  for wanted in Mark.all {
    numbers = places_where(marks, mark => mark == wanted).map(place => "{place + 1}")
    if not numbers.is_empty() { sentences.push("{wanted.label} on {numbers.join(", ")}.") }
  }

  sentences.join(" ")
}

fn met_on(marks: [Mark]) -> Text {
  "met on {marks.count(mark => mark == :met)} of {marks.count(mark => mark != :no_calls)}"
}
