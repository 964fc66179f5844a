// The Table tab and the Log tab each have a column for every stage. data_table knows a column only
// by the name of its field, so this gives each stage's position a name, and finds it again.
import extra/data_table
import ../rules/plan { Plan, max_stages }

const fields: List<Text> = List.filled_by(max_stages, at => "stage_{at}")

pub fn stage_columns(plan: Plan, numeric: Bool = false) -> List<data_table.Column> {
  plan.positions().map(at => {
    data_table.column(fields[at], plan.stage_name(at), numeric: numeric, has_data: false)
  })
}

// The position of a column's stage, or none for any other column.
pub fn stage_of(field: Str) -> Size? { fields.find_where(it => it == field) }
