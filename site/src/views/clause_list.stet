// The editor, in which each clause reads as a sentence.
import icons { Icon }
import widgets/menus
import ../rules/clauses { Clause, Need }
import ../rules/people { Language }
import ../state/edits
import ../state/plan
import ./call_fields { CallFields }
import ./last_resort { LastResortCard }
import ./wait_slider { WaitSlider }
import ./words

// An edit to an applied clause would save the last resort's wait in place of the one that was set.
live own_clauses = plan.chosen_draft.clauses

pub view ClauseList() {
  <section class="stack" aria-label="Clauses" tabindex="-1">
    <header class="row">
      <h2>"Clauses"</h2>
      <menus.Menu class="small primary end">
        view label() { <Icon name={icons.plus}/>"Add clause" }
        for need in Need.all {
          <menus.MenuItem on.click={add(need)}>"Must {need.demand}"</menus.MenuItem>
        }
      </menus.Menu>
    </header>
    <LastResortCard/>
    for place, clause in @own_clauses key place {
      <ClauseCard place={place} clause={clause}/>
    }
    if @own_clauses.is_empty() {
      <p class="empty">"With no clauses, any agent may take any call."</p>
    }
  </section>
}

fn add(need: Need) {
  edits.add_clause(need)
  Window.focus("need-{@own_clauses.size}")
}

view ClauseCard(place: Size, clause: Clause) {
  live number = place + 1

  <div
    class="clause"
    class.essential={clause.is_essential}
    role="group"
    aria-label="Clause {@number}"
  >
    <span class="token" class.locked={clause.is_essential}>"{@number}"</span>
    <div class="sentence">
      <Audience place={place} clause={clause}/>
      <div class="phrase">
        "the agent must"
        <select
          id="need-{@number}"
          aria-label="Requirement of clause {@number}"
          value={clause.need}
          on.change={edits.set_clause(place, Clause { ..clause, need: value })}
        >
          for need in Need.all { <option value={need.name}>{need.demand}</option> }
        </select>
      </div>
      if kept_for(clause.need)?.label is some(language) {
        <p class="hint">"Keeps agents who speak {language} free for {language} callers."</p>
      }
    </div>
    <Strength place={place} clause={clause}/>
  </div>
}

table kept_for(need: Need) -> Language? {
  :spare_french => :french
  :spare_cree   => :cree
  else          => none
}

view Audience(place: Size, clause: Clause) {
  <div class="phrase">
    "For"
    <CallFields
      owner="clause {place + 1}"
      language={clause.language}
      topic={clause.topic}
      on.language={edits.set_clause(place, Clause { ..clause, language: value })}
      on.topic={edits.set_clause(place, Clause { ..clause, topic: value })}
    />
    // By the second half of a double click, the next clause has moved up into this card.
    <button
      class="ghost icon small remove"
      aria-label="Remove clause {place + 1}"
      on.click={if event.click_count <= 1 { edits.remove_clause(place) }}
    >
      <Icon name={icons.x}/>
    </button>
  </div>
}

view Strength(place: Size, clause: Clause) {
  live is_cut_short = plan.chosen_draft.cuts_short(place)

  <div class="strength">
    <label>
      <input
        type="checkbox"
        role="switch"
        aria-label="Clause {place + 1} is essential"
        checked={clause.is_essential}
        on.change={edits.set_clause(place, Clause { ..clause, is_essential: checked })}
      />
      "Essential"
    </label>
    if clause.is_essential {
      <span class="when"><Icon name={icons.lock}/>"Never relaxes"</span>
    } else {
      <WaitSlider
        step="5"
        aria-label="Wait before clause {place + 1} relaxes"
        aria-valuetext="{clause.hold} seconds"
        value={clause.hold}
        on.input={edits.slide_clause(place, Clause { ..clause, hold: value })}
      />
      <span class="when">
        if clause.hold == 0 {
          "Has no effect"
        } else if @is_cut_short {
          "Set to {words.minutes(clause.hold)}"
        } else {
          "Relaxes at {words.minutes(clause.hold)}"
        }
      </span>
    }
  </div>
  if @is_cut_short and plan.last_resort is some(wait) {
    <p class="cut-short warning">"Cut short at {words.minutes(wait)} by the last resort"</p>
  }
}
