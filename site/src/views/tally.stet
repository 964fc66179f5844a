// Where the log leaves everyone.
import extra/data_table
import ../rules/tally { StageTally, Tally }
import ../state

pub view WhereEveryoneIs(...section) {
  <section class="tally" ...>
    <h3>"Where everyone is now"</h3>
    match Tally.of(state.plan, state.today) {
      some(tally) => <Counts tally={tally}/>
      none => <p class="muted">"They’re counted once the marked entry is put right."</p>
    }
  </section>
}

view Counts(tally: Tally) {
  live columns: List<data_table.Column> = [
    data_table.column("name", "Stage", sortable: false, cell_class: "wrap"),
    data_table.column("in_line", "In line", sortable: false),
    data_table.column("in_wait", "In its wait", sortable: false),
    data_table.column("too_late", "Of those, couldn’t finish", sortable: false),
  ]

  live table = data_table.table(tally.stages, row => "{row.stage}", @columns)

  <data_table.Table table={@table} label="People at each stage" cards={false} class="by-stage">
    view cell(row, field) { {cell_text(row, field)} }
  </data_table.Table>
  <dl>
    <div><dt>"Everyone entered"</dt><dd>{tally.everyone().with_commas()}</dd></div>
    <div><dt>"Failed"</dt><dd>{tally.failed.with_commas()}</dd></div>
    <div><dt>"Hired"</dt><dd>{tally.hired.with_commas()}</dd></div>
    <div>
      <dt>"Couldn’t finish, even with no line"</dt>
      <dd class.too-late={tally.too_late() > 0}>{tally.too_late().with_commas()}</dd>
    </div>
  </dl>
}

fn cell_text(row: StageTally, field: Str) -> Text {
  match field {
    "in_line" => row.in_line.with_commas()
    "in_wait" => row.in_wait.with_commas()
    "too_late" => row.too_late.with_commas()
    else => row.name
  }
}
