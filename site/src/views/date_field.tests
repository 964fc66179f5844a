import test_tabs { css }
import ../page_helpers {
  click, headline, leave_the_field, messages, open_example, open_plan, settle, type_date,
}
import ../rules/cases { march, small_plan }
import ../rules/course { date_on }
import ../rules/plan { Group, Plan }

with test_tabs

const refusal = "That date is unfinished, or doesn’t exist."

test "a date that doesn't exist is turned down with a message, and the old one stays" {
  set_time_limit(3m)
  (field, digits, kept) =
    each(("Start date", "04312027", "2027-03-22"), ("Recruit from", "02302027", "2027-03-01"))
  tab = open_example()
  type_date(tab, field, digits)
  leave_the_field(tab)
  expect tab.value(field) == kept and messages(tab).contains(refusal)
  tab.reload()
  settle()
  expect tab.value(field) == kept and headline(tab) == "You need 204 applicants by Monday, Mar 8"
}

test "a typed date waits for Enter, and is one step of Undo" {
  set_time_limit(3m)
  tab = open_example()
  type_date(tab, "Start date", "04152027")
  expect tab.is_visible("To start 40 workers on Monday, Mar 22")
  tab.press("enter")
  settle()
  expect tab.is_visible("To start 40 workers on Thursday, Apr 15")
  click(tab, "Undo")
  expect tab.value("Start date") == "2027-03-22" and tab.is_disabled("Undo")
}

fn plan_with_a_late_group() -> Plan {
  var plan = Plan { ..small_plan(), workers: 8, start_date: date_on(march(31), 12) }
  plan.stages[0].groups = [Group { people: 8, wait_ends: date_on(march(31), 24), has_passed: true }]
  plan
}

test "a slip in a group's date doesn't make late people count" {
  set_time_limit(3m)
  tab = open_plan(plan_with_a_late_group())
  type_date(tab, "Check, group 1: wait ends", "04312027")
  leave_the_field(tab)
  expect tab.value("Check, group 1: wait ends") == "2027-04-24" and messages(tab).contains(refusal)
  expect tab.count(css(".too-late")) == 1 and headline(tab).starts_with("You need 8 applicants")
}
