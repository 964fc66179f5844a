// The daily numbers, as a calendar or as a table, and the log of the days so far.
import icons { Icon }
import time { Date }
import extra/data_table
import widgets/tabs
import ../rules/outlook { Outlook }
import ../rules/plan { Plan }
import ../rules/preview { Preview }
import ../rules/worksheet { DayRow, day_rows, most_rows }
import ../state
import ./calendar { Calendar }
import ./log { LogTab, field_id }
import ./pace { PaceControl, PaceResult }
import ./steady
import ./words

// One page that holds every day lets the columns fit their contents, which an unpaged list doesn't.
const every_day = data_table.Query { page_size: most_rows }

table Layout | label: Str {
  calendar   | "Calendar"
  list       | "Table"
  log        | "Log"
}

var layout = Layout.calendar
pub live is_log_open = @layout == :log

// Opens the log at a date's applicants, or at one of its stages.
pub fn go_to_entry(date: Date, stage: Size? = none) {
  @layout = :log
  Window.focus(field_id(date, stage))
}

// There's no outlook or preview while there's no answer.
pub view DaysPanel(outlook: Outlook?, preview: Preview?) {
  <section class="panel" style.margin-top="{steady.room_above}px">
    <header>
      <h2 class="sr-only">"Day by day"</h2>
      <tabs.Tabs
        id="days"
        aria-label="Day by day"
        items={Layout.all}
        selected={@layout}
        on.select={@layout = value}
      >
        view label(it) { {it.label} }
      </tabs.Tabs>
      if @layout != :log and outlook is some(ahead) and preview is some(run) {
        <PaceControl outlook={ahead} preview={run}/>
      }
    </header>
    if @layout != :log and outlook is some(ahead) and preview is some(run) {
      <PaceResult outlook={ahead} preview={run}/>
    }
    <tabs.Panel id="days" class="day-by-day">
      match (@layout, outlook, preview) {
        (:log, _, _) => <LogTab outlook={outlook}/>
        (:calendar, some(ahead), some(run)) => <Calendar outlook={ahead} preview={run}/>
        (:list, some(ahead), some(run)) => <DayTable outlook={ahead} preview={run}/>
        else => <p class="empty">"The days to come are shown once there’s an answer."</p>
      }
    </tabs.Panel>
  </section>
}

view DayTable(outlook: Outlook, preview: Preview) {
  live columns = columns_for(outlook.plan)
  live table = data_table.table(
    day_rows(outlook, preview),
    row => "{row.date} {row.is_logged}",
    @columns,
    query: every_day,
  )

  <data_table.Table table={@table} label="Daily numbers" cards={false} class="pin-first day-table">
    view cell(row, field) { {cell_text(row, field)} }
  </data_table.Table>
  <button on.click={await state.download_spreadsheet()}>
    <Icon name={icons.download}/>"Download as a spreadsheet"
  </button>
}

// A stage's column is known by its position.
fn columns_for(plan: Plan) -> List<data_table.Column> {
  var columns: List<data_table.Column> = [
    data_table.column("date", "Date", sortable: false),
    data_table.column("applicants", "Applicants", sortable: false),
    data_table.column("so_far", "So far", sortable: false),
  ]

  for at in plan.positions() {
    columns.push(data_table.column("{at}", plan.stage_name(at), numeric: true, has_data: false))
  }

  columns.push(data_table.column("note", "Notes", sortable: false, cell_class: "wrap"))
  columns
}

fn cell_text(row: DayRow, field: Str) -> Text {
  match field {
    "date" => words.short_date(row.date)
    "applicants" => count_or_dash(row.applicants)
    "so_far" => row.so_far.with_commas()
    "note" => row.note
    else => count_or_dash(row.seen.get(field.to_int() else -1) else 0)
  }
}

fn count_or_dash(count: Int) -> Text {
  if count == 0 { "–" } else { count.with_commas() }
}
