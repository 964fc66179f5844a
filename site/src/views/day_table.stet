// The Table tab: the logged days and the planned ones, which download as a spreadsheet.
import icons { Icon }
import extra/data_table
import ../rules/outlook { Outlook }
import ../rules/plan { Plan }
import ../rules/preview { Preview }
import ../rules/worksheet { DayRow, day_rows, most_rows }
import ../state
import ./stage_columns { stage_columns, stage_of }
import ./words

// One page that holds every day lets the columns fit their contents, which an unpaged list doesn't.
const every_day = data_table.Query { page_size: most_rows }

pub view DayTable(outlook: Outlook, preview: Preview) {
  live columns = columns_for(outlook.plan)
  live table = data_table.table(
    day_rows(outlook, preview),
    row => "{row.date} {row.is_logged}",
    @columns,
    query: every_day,
  )

  <data_table.Table table={@table} label="Daily numbers" cards={false} class="pin-first day-table">
    view cell(row, field) { {cell_text(row, field)} }
  </data_table.Table>
  <button on.click={await state.download_spreadsheet()}>
    <Icon name={icons.download}/>"Download as a spreadsheet"
  </button>
}

fn columns_for(plan: Plan) -> List<data_table.Column> {
  var columns: List<data_table.Column> = [
    data_table.column("date", "Date", sortable: false),
    data_table.column("applicants", "Applicants", sortable: false),
    data_table.column("so_far", "So far", sortable: false),
  ]

  columns.extend(stage_columns(plan, numeric: true))
  columns.push(data_table.column("note", "Notes", sortable: false, cell_class: "wrap"))
  columns
}

fn cell_text(row: DayRow, field: Str) -> Text {
  if stage_of(field) is some(at) { return count_or_dash(row.seen[at]) }
  match field {
    "date" => words.short_date(row.date)
    "applicants" => count_or_dash(row.applicants)
    "so_far" => row.so_far.with_commas()
    else => row.note
  }
}

fn count_or_dash(count: Int) -> Text {
  if count == 0 { "–" } else { count.with_commas() }
}
