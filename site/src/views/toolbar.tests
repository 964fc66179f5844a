import test_tabs
import ../page_helpers { click, enter, headline, open_example, open_plan, settle, sure_plan }

with test_tabs

test "a change can be undone and redone, by the buttons or the keys" {
  tab = open_plan(sure_plan())
  expect tab.is_disabled("Undo") and tab.is_disabled("Redo")
  enter(tab, "Workers promised", "6")
  click(tab, "Remove Interview")

  click(tab, "Undo")
  expect tab.value("Interview: per day") == "5" and tab.value("Workers promised") == "6"
  tab.press("control+z")
  settle()
  expect headline(tab) == "You need 11 applicants by Wednesday, Mar 3" and tab.is_disabled("Undo")
  click(tab, "Redo")
  expect headline(tab) == "You need 6 applicants by Wednesday, Mar 3"
}

test "another tab's change shows here, and can't be undone from here" {
  set_time_limit(120s)
  (first, second) = (open_example(), open_example())
  enter(first, "Workers promised", "30")
  enter(second, "Confidence, %", "75")
  expect second.value("Workers promised") == "30" and first.value("Confidence, %") == "75"
  expect first.is_disabled("Undo")
}

test "each example shows what its title says, and Undo brings one's own plan back" {
  set_time_limit(120s)
  (title, order, verdict) = each(
    ("Warehouse: 40 pickers in three weeks", "40 workers on Monday, Mar 22", "You need"),
    ("Call center: too few interviewers", "25 workers on Monday, Mar 22", "No number"),
    ("Drivers: 120 for the peak season", "120 workers on Monday, Apr 12", "You need"),
    ("Festival: 60 stewards by Saturday", "60 workers on Saturday, Mar 6", "You need"),
  )
  tab = open_plan(sure_plan())
  tab.type("Pace", "2")
  tab.click("Examples")
  click(tab, title)
  click(tab, "Open it")
  expect tab.is_visible("To start {order}") and headline(tab).starts_with(verdict)
  expect tab.is_visible("Interview is holding things up") == (verdict == "No number")
  expect tab.is_disabled("Reset")

  click(tab, "Undo")
  expect tab.value("Name of stage 1") == "Call"
}

test "a look at an example doesn't cost the plan that was saved" {
  tab = open_plan(sure_plan())
  tab.click("Examples")
  click(tab, "Festival: 60 stewards by Saturday")
  tab.reload()
  expect tab.value("Name of stage 1") == "Call"
}
