// Every draft against every target, over twenty mornings.
import fields
import extra/data_table { column }
import ../rules/targets { mornings_judged, most_targets }
import ../state/judging
import ../state/plan
import ./draft_columns
import ./target_cell { TargetCell }
import ./target_sentence { AddTarget, TargetSentence }
import ./words

data TargetRow { place: Size }

TargetRow is fields.Fields

pub view TargetsScreen() {
  live kind = plan.morning_kind

  <section class="stack" aria-label="Service targets" tabindex="-1">
    <header class="row">
      <p class="hint">
        "Every draft gets mornings 1 to {mornings_judged} of {@kind.label}, with your team. "
        "You can have {most_targets} targets."
      </p>
      <AddTarget/>
    </header>
    if plan.targets.is_empty() {
      <p class="empty">"You have no targets. Add one to see which drafts meet it."</p>
    } else {
      <TargetTable/>
      <p class="hint">
        "A strip has a bar for each morning: up if it met the target, down if it missed it or the "
        "agent was overworked, and flat if it had no such calls. "
        "Callers who hung up or were still waiting stay in the totals."
      </p>
    }
  </section>
}

view TargetTable() {
  live rows = List.filled_by(plan.targets.size, place => TargetRow { place })
  live columns = [column("target", "Target", has_data: false)] + draft_columns.all
  live table = data_table.table(@rows, row => "{row.place}", @columns)

  <data_table.Table id="targets" cards={false} table={@table} label="Drafts against targets">
    view header(_, heading) {
      if draft_columns.draft_of(heading.field) is some(draft) {
        <th scope="col">
          <span class="heading" data-tip={heading.label}>{heading.label}</span>
          <Standing draft={draft}/>
        </th>
      } else {
        <th scope="col">{heading.label}</th>
      }
    }
    view cell(row, field) {
      if draft_columns.draft_of(field) is some(draft) {
        report = judging.reports.get(draft) else return
        <TargetCell draft={draft} finding={report?.findings.get(row.place)}/>
      } else {
        <TargetSentence place={row.place}/>
      }
    }
  </data_table.Table>
}

view Standing(draft: Size) {
  found = judging.reports.get(draft) else return

  <div class="standing">
    if found is some(report) {
      if report.score() is some(met) {
        <b>"Meets {met} of {report.findings.size}"</b>
      } else {
        <span class="warning">
          "No verdicts: {words.calls(report.misunderstood)} in the wrong language"
        </span>
      }
    } else {
      "Replayed {judging.progress[draft]} of {mornings_judged}"
      <progress
        aria-label="Mornings replayed for draft {words.letter(draft)}"
        max="{mornings_judged}"
        value="{judging.progress[draft]}"
      ></progress>
    }
  </div>
}
