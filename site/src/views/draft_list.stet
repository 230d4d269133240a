import ../state/plan
import ./words

pub view DraftList() {
  <section class="stack" aria-label="Drafts">
    <h2>"Drafts"</h2>
    <div class="drafts">
      for place, draft in plan.drafts key place {
        <button
          class="plain draft"
          aria-label="Draft {words.letter(place)}: {draft.name}"
          aria-pressed={place == plan.chosen}
          on.click={plan.choose(place)}
        >
          <span class="token">{words.letter(place)}</span>
          <span class="draft-name">{draft.name}</span>
          <small>{draft.clauses.size.with_noun("clause", "clauses")}</small>
        </button>
      }
    </div>
  </section>
}
