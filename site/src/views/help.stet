import widgets/dialog
import widgets/shortcuts
import ../state/commands

pub view Help(on.close) {
  <dialog.Dialog aria-label="Help" on.close={on.close()}>
    <div class="stack">
      <header class="row">
        <h2>"How it works"</h2>
        <button class="small end" on.click={on.close()}>"Close"</button>
      </header>
      <p>
        <b>"Clauses."</b>
        " An agent may take a call if they meet every clause that's in force for it. A preference"
        " relaxes once that caller has waited long enough. An essential clause never does."
        " To keep agents for French or Cree callers is to hold everyone who speaks that language"
        " back from other calls."
      </p>
      <p>
        <b>"Last resort."</b>
        " Once a caller's whole wait reaches it, every preference relaxes, and the call goes to"
        " whoever is free and meets the essential clauses. A preference that it cuts short keeps its"
        " own wait, for when you switch it off."
      </p>
      <p>
        <b>"Who goes first."</b>
        " The caller who rang first is served first, by the agent in their pool who has gone longest"
        " without a call. A caller with nobody to take them doesn't hold up the rest."
      </p>
      <p>
        <b>"The morning."</b>
        " It's all made up, and it's the same for every draft. Each caller hangs up when their"
        " patience runs out. If an agent's line drops, their caller goes back to the same place in"
        " the queue, and the wait goes on from where it stopped."
      </p>
      <p>
        <b>"Targets."</b>
        " They pool the calls of mornings 1 to 20. A call is in time if it ends up answered, its"
        " whole wait is within the limit, and every agent who had it speaks its language. Exact"
        " counts decide, and percentages are rounded against the draft."
      </p>
      <shortcuts.Sheet commands={commands.all}/>
    </div>
  </dialog.Dialog>
}
