// Every draft against every target, over twenty mornings.
import fields
import extra/data_table { column }
import ../rules/targets { mornings_judged, most_targets }
import ../state/plan
import ./target_sentence { AddTarget, TargetSentence }

data TargetRow { place: Size }

TargetRow is fields.Fields

pub view TargetsScreen() {
  <section class="stack" aria-label="Service targets" tabindex="-1">
    <header class="row">
      <p class="hint">
        "Every draft gets mornings 1 to {mornings_judged} of {plan.morning.label}, with your team. "
        "You can have {most_targets} targets."
      </p>
      <AddTarget/>
    </header>
    if plan.targets.is_empty() {
      <p class="empty">"You have no targets. Add one to see which drafts meet it."</p>
    } else {
      <TargetTable/>
    }
  </section>
}

view TargetTable() {
  live rows = List.filled_by(plan.targets.size, place => TargetRow { place })
  live columns = [column("target", "Target", has_data: false)]
  live table = data_table.table(@rows, row => "{row.place}", @columns)

  <data_table.Table id="targets" cards={false} table={@table} label="Drafts against targets">
    view cell(row, _) { <TargetSentence place={row.place}/> }
  </data_table.Table>
}
