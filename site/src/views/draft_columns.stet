// A column for each draft, for the tables that put the drafts side by side.
import extra/data_table { column }
import ../rules/workspace { most_drafts }
import ../state/plan
import ./words

const fields = List.filled_by(most_drafts, place => "draft-{place}")

pub live all = List.filled_by(plan.drafts.size, place => {
  column(fields[place], "{words.letter(place)}: {plan.drafts[place].name}", has_data: false)
})

// The place of the draft that a table's column is for. It's none for any other column.
pub fn draft_of(field: Str) -> Size? { fields.find_where(it => it == field) }
