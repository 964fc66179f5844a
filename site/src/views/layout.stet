// Which of the three tabs is open.

pub table Layout | label: Str {
  calendar       | "Calendar"
  list           | "Table"
  log            | "Log"
}

pub var current = Layout.calendar
pub live is_log_open = @current == :log

pub fn show(layout: Layout) { @current = layout }
