// The Log tab: what really happened on each day.
import icons { Icon }
import time { Date }
import extra/data_table
import ../rules/log { Count, Entry, Results }
import ../rules/logbook
import ../rules/plan { Plan }
import ../state
import ./layout
import ./stage_columns { stage_columns, stage_of }
import ./tally { WhereEveryoneIs }
import ./words

// What became of someone whom a stage saw. Each stage has a field for each.
table Outcome | label: Str {
  passed      | "Passed"
  failed      | "Failed"
  to_come     | "To come"
}

fn Outcome.count_in(self, results: Results) -> Count? {
  match self {
    :passed => results.passed
    :failed => results.failed
    :to_come => results.to_come
  }
}

fn Outcome.set_in(self, edit results: Results, count: Count?) {
  match self {
    :passed => results.passed = count
    :failed => results.failed = count
    :to_come => results.to_come = count
  }
}

// `children` are drawn just under the rows, which typing/steady.stet finds by `data-steady`.
pub view LogTab(children: view()) {
  live rows = logbook.rows(state.plan, state.today)
  live columns = columns_for(state.plan)
  live table = data_table.table(@rows, row => "{row.date}", @columns, query: data_table.Query {
    page_size: max(@rows.size, 1),
  })

  <div class="log" id="log" tabindex="-1">
    <header>
      <p class="muted">
        "For each stage, enter what became of those it saw that day. A dropout has failed. When a result comes, correct its row."
      </p>
      <button class="small" disabled={state.plan.log.is_empty()} on.click={clear()}>
        <Icon name={icons.eraser}/>"Clear the log"
      </button>
    </header>
    <TypedIn people={logbook.typed_in(state.plan)}/>
    if @rows.is_empty() {
      <p class="empty">"There’s nothing to log until recruiting begins."</p>
    } else {
      <data_table.Table
        table={@table}
        label="Daily log"
        class="pin-first log-table"
        data-steady="rows"
      >
        view header(index, column) {
          if stage_of(column.field) is not none {
            <StageHeading name={column.label}/>
          } else {
            <data_table.Header table={@table} index={index} column={column}/>
          }
        }
        view cell(entry, field) { <Cell entry={entry} field={field}/> }
      </data_table.Table>
    }
    children()
    <WhereEveryoneIs data-steady="last"/>
  </div>
}

view TypedIn(people: Int) {
  if people > 0 {
    <p class="typed-in">
      <b>"{people.with_noun("person is", "people are")} typed in by hand."</b>
      " Logging their earlier steps would count them twice."
    </p>
  }
}

// The button is then disabled, so it can't keep the focus.
fn clear() {
  state.change(plan => plan.log = [])
  Window.focus("log")
}

fn columns_for(plan: Plan) -> List<data_table.Column> {
  [
    data_table.column("date", "Date", sortable: false),
    data_table.column("applicants", "Applicants", sortable: false),
  ] + stage_columns(plan)
}

// Opens the log at a date's applicants, or at one of its stages.
pub fn go_to_entry(date: Date, stage: Size? = none) {
  layout.show(:log)
  Window.focus(field_id(date, stage))
}

// The id of a date's field for applicants, or of a stage's first field.
fn field_id(date: Date, stage: Size?) -> HtmlName {
  if stage is some(at) { "log-{date}-stage-{at}" } else { "log-{date}" }
}

view StageHeading(name: Str) {
  <th scope="col" class="stage-heading">
    <span>{name}</span>
    <div class="counts" aria-hidden="true">
      for outcome in Outcome.all { <small>{outcome.label}</small> }
    </div>
  </th>
}

view Cell(entry: Entry, field: Str) {
  date = entry.date
  day = words.short_date(date)

  if field == "date" {
    <span class="day">{day}</span>
    if date == state.today {
      <small class="note today">"Today"</small>
    } else if date > state.today {
      <small class="muted note">"Counts from that day"</small>
    }
  } else if stage_of(field) is some(at) {
    results = entry.stages.get(at) else return
    <StageCell date={date} at={at} results={results}/>
  } else {
    <span class="card-label">"Applicants"</span>
    <CountField
      id={field_id(date, none)}
      aria-label="{day}: applicants"
      count={entry.applicants}
      on.enter={state.change_entry(date, it => it.applicants = value)}
    />
  }
}

view StageCell(date: Date, at: Size, results: Results) {
  name = "{words.short_date(date)}, {state.plan.stage_name(at)}"
  mistake = if state.standing is :mistaken(it) and it.date == date and it.stage == at {
    some(it)
  } else {
    none
  }

  <span class="card-label">{state.plan.stage_name(at)}</span>
  <div class="counts">
    for outcome in Outcome.all {
      <label>
        <small>{outcome.label}</small>
        <CountField
          id={if outcome == :passed { field_id(date, at) } else { none }}
          aria-label="{name}: {outcome.label.lower_ascii()}"
          aria-invalid={mistake is not none}
          count={outcome.count_in(results)}
          on.enter={state.change_entry(date, it => outcome.set_in(edit it.stages[at], value))}
        />
      </label>
    }
  </div>
  if mistake is some(it) {
    <p class="mistake">"Saw {it.seen.with_commas()}, but had only {it.had.with_commas()}"</p>
  }
}

view CountField(count: Count?, on.enter: Count?, ...input) {
  <input
    type="number"
    inputmode="numeric"
    min="0"
    max="999"
    value={count}
    on.change={on.enter(value)}
    ...
  />
}
