import test_tabs { css }
import ../page_helpers { click, enter, leave_the_field, open_plan, sure_plan }
import ../rules/cases { small_plan }
import ../rules/plan { Plan }

with test_tabs

test "a number that's out of range changes nothing" {
  tab = open_plan(sure_plan())
  enter(tab, "Workers promised", each("0", "501", "2.5", ""))
  expect tab.is_visible("To start 11 workers on Monday, Mar 8")
}

test "a number that's out of range gets a message with its field's name and the limit it passed" {
  set_time_limit(3m)
  tab = open_plan(Plan { ..small_plan(), workers: 8 })
  for (field, text, limit) in [
    ("Confidence, %", "49", "50"),
    ("Confidence, %", "100", "99"),
    ("First-day no-shows, %", "100", "99"),
    ("Already hired", "1000", "999"),
    ("Check: pass, %", "0", "1"),
    ("Check: wait, days", "61", "60"),
    ("Check: in line", "1000", "999"),
    ("Orientation: per day", "1000", "999"),
  ] {
    before = tab.value(field)
    tab.type(field, text)
    leave_the_field(tab)
    [message] = tab.texts(css("#notices")) else panic("the page has one place for these")
    expect message.starts_with("{field}: ") and message.contains(" {limit}.")
    expect tab.value(field) == before and tab.is_disabled("Undo")
    click(tab, "Dismiss")
  }
}
