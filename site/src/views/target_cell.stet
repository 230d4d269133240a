// How one draft does against one target.
import icons { Icon }
import ../rules/replay { places_where }
import ../rules/report { Figure, Finding, Mark }
import ../state/plan
import ../state/screen { Screen }
import ./words

pub view TargetCell(draft: Size, finding: Finding?) {
  <div class="cell">
    <div class="top">
      <span class="token">{words.letter(draft)}</span>
      if finding?.verdict is some(verdict) { <Badge is_met={verdict.is_met}/> }
    </div>
    if finding is some(found) {
      <Figures figure={found.figure}/>
      is_of_calls = found.figure is :share(..)
      if found.verdict is some(verdict) and not verdict.strip.is_empty() {
        <Strip marks={verdict.strip} is_of_calls={is_of_calls}/>
        if is_of_calls { <span class="met-on">{met_on(verdict.strip)}</span> }
      }
      if found.worst is some(worst) {
        <Worst draft={draft} number={worst + 1} opens={if is_of_calls { :waits } else { :load }}/>
      }
    } else {
      <span class="muted">"Replaying…"</span>
    }
  </div>
}

view Badge(is_met: Bool) {
  <b class="verdict" class.missed={not is_met}>
    if is_met { <Icon name={icons.check}/>"Met" } else { <Icon name={icons.x}/>"Missed" }
  </b>
}

view Worst(draft: Size, number: Int, opens: Screen) {
  <button
    class="link worst"
    data-tip="Open {opens.label} for draft {words.letter(draft)} on morning {number}"
    on.click={screen.open_morning(opens, draft, number)}
  >
    "worst: morning {number}"
  </button>
}

view Figures(figure: Figure) {
  match figure {
    :share(count, tenths) => {
      <b class="result">{tenths.map(it => "{it / 10}.{it % 10}%") else "No such calls"}</b>
      <span class="counts">"{count.part} of {count.whole}"</span>
    }
    :overworked(agent, mornings) => {
      <b class="result">{plan.team[agent].name}</b>
      <span class="counts">"overworked on {mornings}"</span>
    }
    :nobody_overworked => <span class="counts">"Nobody is ever overworked"</span>
  }
}

// A bar goes up if the morning met the target, and down if it missed.
view Strip(marks: [Mark], is_of_calls: Bool) {
  <div class="strip" role="img" aria-label={describe(marks, is_of_calls)}>
    for place, mark in marks key place {
      <i class="mark-{mark.name}" data-tip="Morning {place + 1}: {label(mark, is_of_calls)}"></i>
    }
  </div>
}

table label(mark: Mark, is_of_calls: Bool) -> Str {
  :met      | true  => "Met"
  :missed   | true  => "Missed"
  :met      | false => "Not overworked"
  :missed   | false => "Overworked"
  :no_calls | _     => "No such calls"
}

fn describe(marks: [Mark], is_of_calls: Bool) -> Text {
  var sentences = List<Text>()
  for wanted in Mark.all {
    numbers = places_where(marks, mark => mark == wanted).map(place => "{place + 1}")
    if not numbers.is_empty() {
      sentences.push("{label(wanted, is_of_calls)} on {numbers.join(", ")}.")
    }
  }

  sentences.join(" ")
}

fn met_on(marks: [Mark]) -> Text {
  "met on {marks.count(mark => mark == :met)} of {marks.count(mark => mark != :no_calls)}"
}
