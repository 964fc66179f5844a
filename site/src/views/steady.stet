// Keeps the log's rows where they are on the screen, while the answer above them changes its
// height. Otherwise a click that was meant for one day could land on another.
import browser
import page
import ../state
import ./layout

// This makes up what a scroll can't: part of a pixel, or an answer that shrinks at the page's top.
pub var room_above = 0.0

// This starts before a change is drawn, and ends before the browser shows it.
task hold_the_rows_still {
  restart on state.plan, state.reading, state.today, layout.is_log_open

  before = top_of_rows_in_use()
  await next_draw()
  (some(top), some(rows)) = (before, rows_box()) else {
    @room_above = 0.0
    return
  }

  if rows.y == top { return }
  wanted = window.scroll_y + rows.y - top - @room_above
  scroll = max(wanted.ceil(), 0.0)
  @room_above = scroll - wanted
  await next_draw()
  window.scroll_to(top: scroll, behavior: :instant)
}

fn rows_box() -> page.Rect? {
  if page.exists(".log-table") { page.rect(".log-table") } else { none }
}

// There's none while they're out of sight, or the controls in use are ones that a scroll would
// move.
fn top_of_rows_in_use() -> F64? {
  if page.exists(".masthead :focus, .inputs :focus") { return none }
  rows = try rows_box()
  if -rows.height < rows.y < F64(Window.size().1) { rows.y } else { none }
}
