// Keeps the log's rows where they are on the screen, while the answer above them changes its
// height. Otherwise a click that was meant for one day could land on another.
//
// The rows are drawn in a `Panel`, and after each change the page scrolls to put them back. The
// panel keeps room above and below for that. Other views mark their parts with `data-steady`:
// - "rows" is what's held still.
// - "last" is the last thing under the rows, from which steady.css measures the room below.
// - "elsewhere" has controls that a scroll would move, so nothing is held while one is in use.
//
// Only the rows' top is held, so the log has to keep each row's height the same.
import browser
import page
import ../state
import ../views/layout

const the_rows = "[data-steady='rows']"
const a_control_elsewhere = "[data-steady='elsewhere'] :focus"

// This makes up what a scroll can't: part of a pixel, or an answer that shrinks at the page's top.
var room_above = 0.0

pub view Panel(children: view()) {
  <section class="panel" style.margin-top="{@room_above}px">children()</section>
}

// This starts before a change is drawn, and ends before the browser shows it.
task hold_the_rows_still {
  restart on state.plan, state.reading, state.today, layout.is_log_open

  before = top_of_rows_in_use()
  await next_draw()
  (some(top), some(rows)) = (before, rows_box()) else {
    @room_above = 0.0
    return
  }

  if rows.y == top { return }
  wanted = window.scroll_y + rows.y - top - @room_above
  scroll = max(wanted.ceil(), 0.0)
  @room_above = scroll - wanted
  await next_draw()
  window.scroll_to(top: scroll, behavior: :instant)
}

fn rows_box() -> page.Rect? {
  if page.exists(the_rows) { page.rect(the_rows) } else { none }
}

// There's none while they're out of sight, or a control elsewhere is in use.
fn top_of_rows_in_use() -> F64? {
  if page.exists(a_control_elsewhere) { return none }
  rows = try rows_box()
  if -rows.height < rows.y < F64(Window.size().1) { rows.y } else { none }
}
