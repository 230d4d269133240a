import icons { Icon }
import ../rules/mornings { MorningKind }
import ../state/edits
import ../state/history
import ../state/plan
import ./help { Help }

pub view Masthead() {
  var is_helping = false

  <header class="dark">
    <span class="mark"><Icon name={icons.phone_forwarded}/></span>
    <hgroup>
      <h1>"Call Overflow Rule Builder"</h1>
      <p>"Say who may take each call, loosen it as the caller waits, and replay the morning."</p>
    </hgroup>
    <div class="row">
      <button
        class="icon"
        aria-label="Undo"
        data-tip="Undo"
        disabled={not history.can_undo}
        on.click={history.undo_step()}
      >
        <Icon name={icons.undo_2}/>
      </button>
      <button
        class="icon"
        aria-label="Redo"
        data-tip="Redo"
        disabled={not history.can_redo}
        on.click={history.redo_step()}
      >
        <Icon name={icons.redo_2}/>
      </button>
      <select
        aria-label="Morning"
        value={plan.morning_kind}
        on.change={edits.set_morning_kind(value)}
      >
        for kind in MorningKind.all { <option value={kind.name}>{kind.label}</option> }
      </select>
      <b class="morning-number" aria-live="polite">"Morning {plan.morning_number}"</b>
      <button
        aria-label="New calls"
        data-tip="Go on to the next morning of this kind, for every draft"
        on.click={edits.go_to_next_morning()}
      >
        <Icon name={icons.dices}/><span class="wide-only">"New calls"</span>
      </button>
      <button
        class="icon"
        aria-label="How it works"
        data-tip="How it works"
        on.click={@is_helping = true}
      >
        <Icon name={icons.info}/>
      </button>
    </div>
  </header>
  if @is_helping { <Help on.close={@is_helping = false}/> }
}
