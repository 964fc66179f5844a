import json
import random
import test_tabs { css }
import ../page_helpers {
  click, headline, leave_the_field, messages, open_example, open_plan, press_and_release, settle,
  type_date,
}
import ../rules/cases { march, passed, small_plan }
import ../rules/course { date_on }
import ../rules/plan { Group, Plan }

with test_tabs

const refusal = "That date is unfinished, or doesn’t exist."

test "a date that doesn't exist is turned down with a message, and the old one stays" {
  set_time_limit(3m)
  (field, digits, kept) =
    each(("Start date", "04312027", "2027-03-22"), ("Recruit from", "02302027", "2027-03-01"))
  tab = open_example()
  type_date(tab, field, digits)
  leave_the_field(tab)
  expect tab.value(field) == kept and messages(tab).contains(refusal)
  tab.reload()
  settle()
  expect tab.value(field) == kept and headline(tab) == "You need 204 applicants by Monday, Mar 8"
}

test "a typed date waits for Enter, and is one step of Undo" {
  set_time_limit(3m)
  tab = open_example()
  type_date(tab, "Start date", "04152027")
  expect tab.is_visible("To start 40 workers on Monday, Mar 22")
  tab.press("enter")
  settle()
  expect tab.is_visible("To start 40 workers on Thursday, Apr 15")
  click(tab, "Undo")
  expect tab.value("Start date") == "2027-03-22" and tab.is_disabled("Undo")
}

fn plan_with_a_late_group() -> Plan {
  var plan = Plan { ..small_plan(), workers: 8, start_date: date_on(march(31), 12) }
  plan.stages[0].groups = [Group { people: 8, wait_ends: date_on(march(31), 24), has_passed: true }]
  plan
}

test "a slip in a group's date doesn't make late people count" {
  set_time_limit(3m)
  tab = open_plan(plan_with_a_late_group())
  type_date(tab, "Check, group 1: wait ends", "04312027")
  leave_the_field(tab)
  expect tab.value("Check, group 1: wait ends") == "2027-04-24" and messages(tab).contains(refusal)
  expect tab.count(css(".too-late")) == 1 and headline(tab).starts_with("You need 8 applicants")
}

test "a date that's being typed when its group is removed doesn't go to the next group" {
  set_time_limit(3m)
  var plan = Plan { ..small_plan(), workers: 8, start_date: march(15) }
  plan.stages[0].groups = [passed(5, march(3)), passed(7, march(4))]
  tab = open_plan(plan)
  type_date(tab, "Check, group 1: wait ends", "03102027")
  press_and_release(tab, "Remove Check, group 1")
  leave_the_field(tab)
  expect tab.count(css(".groups > div")) == 1 and tab.value("Check, group 1: people") == "7"
  expect tab.value("Check, group 1: wait ends") == "2027-03-04"
}

test "whatever keys are pressed in a date, only what it shows at the end is saved, if it's whole" {
  set_time_limit(10m)
  fields = ["Recruit from", "Start date", "Check, group 1: wait ends"]
  keys = ["0", "1", "2", "3", "9", "up", "down", "left", "right", "backspace"]
  (at, presses_enter) = (each(0..3), each(true, false))
  tab = open_plan(plan_with_a_late_group())
  expect tab.count(css("input[type='date']")) == fields.size

  field = fields[at]
  (old_date, old_plan) = (tab.value(field), tab.stored(:local, "plan"))
  var rng = random.new(if presses_enter { at } else { at + 3 })
  for _ in 0..5 {
    type_date(tab, field, "")
    for _ in 0..1 + rng.below(6) {
      tab.press(keys[rng.below(keys.size)])
      expect tab.stored(:local, "plan") == old_plan
    }

    shown = tab.value(field)
    if presses_enter { tab.press("enter") }
    leave_the_field(tab)
    is_whole = shown.size == 10 and not shown.starts_with("0")
    expect tab.value(field) == if is_whole { shown } else { old_date }
    expect messages(tab).contains(refusal) == not is_whole

    if not is_whole { click(tab, css(".toast button")) }
    if tab.value(field) != old_date { click(tab, "Undo") }
    expect tab.stored(:local, "plan") == old_plan and tab.is_disabled("Undo")
  }
}

test "a date from the browser's calendar counts at once, even after typing" {
  set_time_limit(3m)
  tab = open_plan(small_plan())
  type_date(tab, "Start date", each("", "03"))
  tab.press("space")
  settle()
  for key in ["right", "enter"] { tab.press(key) }
  settle()
  expect tab.is_visible("To start 10 workers on Tuesday, Mar 9") and messages(tab) == ""
}

test "a date that's still being typed isn't saved by a reload, or by going to another window" {
  set_time_limit(3m)
  tab = open_plan(small_plan())
  type_date(tab, "Start date", "043")
  tab.fire_event("Start date", "blur")
  expect tab.value("Start date") == "2027-04-03"
  tab.reload()
  expect tab.value("Start date") == "2027-03-08"
}

test "leaving a date that wasn't typed in keeps another tab's change" {
  tab = open_plan(small_plan())
  tab.focus("Start date")
  tab.store(:local, "plan", json.encode(Plan { ..small_plan(), start_date: march(9) }))
  leave_the_field(tab)
  expect tab.value("Start date") == "2027-03-09" and tab.is_disabled("Undo")
}

test "a typed date is saved however its field is left" {
  set_time_limit(5m)
  tab = open_plan(small_plan())
  tab.resize(1280, 1200)
  for at, target in [
    "Workers promised",
    css("label", text: "Confidence, %"),
    css("label", text: "Recruit from"),
    "Check: per day",
    "Check: Saturday",
    "Table",
  ] {
    type_date(tab, "Start date", "031{at}")
    press_and_release(tab, target)
    expect tab.texts(css(".verdict .lead"))[0].ends_with(", Mar 1{at}")
  }

  type_date(tab, "Start date", "0319")
  for _ in 0..2 { tab.press("tab") }
  settle()
  expect tab.is_visible("To start 10 workers on Friday, Mar 19")
}
