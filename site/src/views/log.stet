// The Log tab: what really happened on each day.
import icons { Icon }
import time { Date }
import extra/data_table
import ../rules/log { Count, Entry, Results }
import ../rules/logbook
import ../rules/plan { Plan }
import ../state
import ./layout
import ./tally { WhereEveryoneIs }
import ./words

// `children` are drawn just under the rows, which typing/steady.stet finds by `data-steady`.
pub view LogTab(children: view()) {
  live rows = logbook.rows(state.plan, state.today)
  live columns = columns_for(state.plan)
  live table = data_table.table(@rows, row => "{row.date}", @columns, query: data_table.Query {
    page_size: max(@rows.size, 1),
  })

  <div class="log" id="log" tabindex="-1">
    <header>
      <p class="muted">
        "For each stage, enter what became of those it saw that day. A dropout has failed. When a result comes, correct its row."
      </p>
      <button class="small" disabled={state.plan.log.is_empty()} on.click={clear()}>
        <Icon name={icons.eraser}/>"Clear the log"
      </button>
    </header>
    <TypedIn people={logbook.typed_in(state.plan)}/>
    if @rows.is_empty() {
      <p class="empty">"There’s nothing to log until recruiting begins."</p>
    } else {
      <data_table.Table
        table={@table}
        label="Daily log"
        class="pin-first log-table"
        data-steady="rows"
      >
        view header(index, column) {
          if column.field.to_int() is not none {
            <StageHeading name={column.label}/>
          } else {
            <data_table.Header table={@table} index={index} column={column}/>
          }
        }
        view cell(entry, field) { <Cell entry={entry} field={field}/> }
      </data_table.Table>
    }
    children()
    <WhereEveryoneIs data-steady="last"/>
  </div>
}

view TypedIn(people: Int) {
  if people > 0 {
    <p class="typed-in">
      <b>"{people.with_noun("person is", "people are")} typed in by hand."</b>
      " Logging their earlier steps would count them twice."
    </p>
  }
}

// The button is then disabled, so it can't keep the focus.
fn clear() {
  state.change(plan => plan.log = [])
  Window.focus("log")
}

// A stage's column is known by its position.
fn columns_for(plan: Plan) -> List<data_table.Column> {
  stages =
    plan.positions().map(at => data_table.column("{at}", plan.stage_name(at), has_data: false))
  [
    data_table.column("date", "Date", sortable: false),
    data_table.column("applicants", "Applicants", sortable: false),
  ] + stages
}

// Opens the log at a date's applicants, or at one of its stages.
pub fn go_to_entry(date: Date, stage: Size? = none) {
  layout.show(:log)
  Window.focus(field_id(date, stage))
}

// The id of a date's field for applicants, or of a stage's first field.
fn field_id(date: Date, stage: Size?) -> HtmlName {
  if stage is some(at) { "log-{date}-stage-{at}" } else { "log-{date}" }
}

view StageHeading(name: Str) {
  <th scope="col" class="stage-heading">
    <span>{name}</span>
    <div class="counts" aria-hidden="true">
      <small>"Passed"</small><small>"Failed"</small><small>"To come"</small>
    </div>
  </th>
}

view Cell(entry: Entry, field: Str) {
  date = entry.date
  day = words.short_date(date)

  if field == "date" {
    <span class="day">{day}</span>
    if date == state.today {
      <small class="note today">"Today"</small>
    } else if date > state.today {
      <small class="muted note">"Counts from that day"</small>
    }
  } else if field.to_int() is some(at) {
    results = entry.stages.get(at) else return
    <StageCell date={date} at={at} results={results}/>
  } else {
    <span class="card-label">"Applicants"</span>
    <CountField
      id={field_id(date, none)}
      aria-label="{day}: applicants"
      count={entry.applicants}
      on.enter={state.change_entry(date, it => it.applicants = value)}
    />
  }
}

view StageCell(date: Date, at: Size, results: Results) {
  name = "{words.short_date(date)}, {state.plan.stage_name(at)}"
  mistake = if state.standing is :mistaken(it) and it.date == date and it.stage == at {
    some(it)
  } else {
    none
  }

  <span class="card-label">{state.plan.stage_name(at)}</span>
  <div class="counts">
    <label>
      <small>"Passed"</small>
      <CountField
        id={field_id(date, at)}
        aria-label="{name}: passed"
        aria-invalid={mistake is not none}
        count={results.passed}
        on.enter={state.change_entry(date, it => it.stages[at].passed = value)}
      />
    </label>
    <label>
      <small>"Failed"</small>
      <CountField
        aria-label="{name}: failed"
        aria-invalid={mistake is not none}
        count={results.failed}
        on.enter={state.change_entry(date, it => it.stages[at].failed = value)}
      />
    </label>
    <label>
      <small>"To come"</small>
      <CountField
        aria-label="{name}: to come"
        aria-invalid={mistake is not none}
        count={results.to_come}
        on.enter={state.change_entry(date, it => it.stages[at].to_come = value)}
      />
    </label>
  </div>
  if mistake is some(it) {
    <p class="mistake">"Saw {it.seen.with_commas()}, but had only {it.had.with_commas()}"</p>
  }
}

view CountField(count: Count?, on.enter: Count?, ...input) {
  <input
    type="number"
    inputmode="numeric"
    min="0"
    max="999"
    value={count}
    on.change={on.enter(value)}
    ...
  />
}
