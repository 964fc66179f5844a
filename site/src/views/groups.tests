import test_tabs { BrowserTab, css, wait }
import time { Date }
import ../page_helpers {
  click, enter, figures, headline, open_copied_link, open_example, open_log, open_plan, row, settle,
  sure_plan,
}
import ../rules/cases { march, passed }
import ../rules/examples
import ../rules/plan { Plan }

with test_tabs

// Nobody who applies can finish, so only the groups count.
fn groups_only_plan(checked: List<Group>, oriented: List<Group> = []) -> Plan {
  Plan {
    ..sure_plan(),
    workers: 10,
    stages: [
      Stage { id: 1, name: "Check", pass_rate: 100, wait: 10, groups: checked },
      Stage { id: 2, name: "Orientation", pass_rate: 100, wait: 1, capacity: 4, groups: oriented },
    ],
  }
}

// Each of a stage's groups, as its fields and its mark read.
fn groups_of(tab: BrowserTab, stage: Str) -> List<Text> {
  rows = "[aria-label='People in the wait after {stage}'] > div"
  List.filled_by(tab.count(css(rows)), at => {
    fields = ["people", "wait ends", "result"].map(it => tab.value("{stage}, group {at + 1}: {it}"))
    (fields + tab.texts(css("{rows}:nth-child({at + 1}) .too-late"))).join(", ")
  })
}

test "background checks that come back after the last orientation aren't counted" {
  set_time_limit(2m)
  tab = open_example()
  enter(tab, "Workers promised", "10")
  enter(tab, "Start date", "2027-03-08")
  click(tab, "Add a group to Background check")
  enter(tab, "Background check, group 1: people", "20")
  enter(tab, "Background check, group 1: wait ends", "2027-03-05")
  expect tab.texts(css(".too-late")) == ["Too late to finish by the start date"]
  expect headline(tab) == "No number of applicants is enough"
  expect tab.texts(css(".workers")) == ["0 workers for 10 places"]

  click(tab, "Start on Wed, Mar 10")
  expect tab.value("Background check, group 1: wait ends") == "2027-03-05"
  expect tab.count(css(".too-late")) == 0
  expect headline(tab) == "The people you already have are enough"
}

test "checks that come back on the day of the orientation are enough" {
  set_time_limit(2m)
  var plan = Plan { ..examples.warehouse(march(1)), workers: 10, start_date: march(8) }
  plan.stages[2].groups = [Group { people: 20, wait_ends: march(4) }]
  tab = open_plan(plan)
  expect headline(tab) == "The people you already have are enough"

  // The true chances are 94.7% and 99.8%.
  expect figures(tab)[1] is "93%" | "94%" | "95%" | "96%"
  expect row(tab, 4) == ". . . 17 . . . ."
  enter(tab, "Background check, group 1: result", "Passed")
  expect figures(tab)[1] is "98%" | "99%" | ">99%"
  expect row(tab, 4) == ". . . 20 . . . ."
}

test "groups take none of their own stage's places, and stand in line for the next" {
  set_time_limit(2m)
  tab = open_plan(groups_only_plan([passed(6, march(2)), passed(9, march(5))]))
  expect row(tab, 1) == ". . . . . . . ." and row(tab, 2) == ". 4 2 . 4 . . ."
  expect tab.texts(css(".workers")) == ["10 workers for 10 places"]
  expect headline(tab) == "The people you already have are enough"

  enter(tab, "Workers promised", "11")
  expect headline(tab) == "No number of applicants is enough"
  expect tab.texts(css(".remedies button"))[0] == "Raise Orientation to 5 a day"
}

test "a wait may have ended already, or end on the start date, and a reload or a link keeps it" {
  set_time_limit(2m)
  february_26 = Date.of(2027, 2, 26) else panic("that's a date")
  tab = open_plan(
    groups_only_plan([passed(5, february_26)], [passed(3, march(8)), passed(6, march(9))])
  )
  enter(tab, "Orientation, group 2: people", "7")
  theirs = open_copied_link(tab)
  tab.reload()
  settle()

  for it in [tab, theirs] {
    expect row(it, 2) == "4 1 . . . . . ."
    expect it.texts(css(".workers")) == ["8 workers for 10 places"]
    expect groups_of(it, "Check") == ["5, 2027-02-26, passed"]
    expect groups_of(it, "Orientation")
      == ["3, 2027-03-08, passed", "7, 2027-03-09, passed, Too late to finish by the start date"]
  }
}

test "a large group that's too late leaves the answer as it was" {
  var plan = examples.warehouse(march(1))
  plan.stages[0].groups = [Group { people: 999, wait_ends: march(19) }]
  tab = open_plan(plan)
  expect groups_of(tab, "Phone screen")
    == ["999, 2027-03-19, to come, Too late to finish by the start date"]
  expect headline(tab) == "You need 204 applicants by Monday, Mar 8"
  expect figures(tab) == ["34", "90%", "97%", "Mon, Mar 8"]
  expect tab.texts(css(".workers")) == ["48 workers for 40 places"]
}

test "a new group's result is still to come, and a stage can have ten" {
  set_time_limit(2m)
  tab = open_plan(sure_plan())
  click(tab, "Add a group to Call")
  expect groups_of(tab, "Call") == ["1, 2027-03-03, to come"]
  for _ in 0..9 { tab.click("Add a group to Call") }
  settle()
  expect groups_of(tab, "Call").size == 10 and tab.is_disabled("Add a group to Call")
  expect headline(tab) == "You need 1 applicant by Monday, Mar 1"
  expect not tab.is_disabled("Add a group to Interview")
}

test "a group's size and date turn down what's out of range or half typed" {
  tab = open_plan(groups_only_plan([passed(6, march(2))]))
  (field, text) = each(("people", "0"), ("people", "1000"), ("wait ends", "0020-03-02"))
  enter(tab, "Check, group 1: {field}", text)
  tab.reload()
  expect groups_of(tab, "Check") == ["6, 2027-03-02, passed"]
}

test "removing a group leaves the others as they were, and can be undone" {
  set_time_limit(2m)
  tab = open_plan(groups_only_plan([Group { people: 6, wait_ends: march(2) }, passed(9, march(5))]))
  click(tab, "Remove Check, group 1")
  expect groups_of(tab, "Check") == ["9, 2027-03-05, passed"] and row(tab, 2) == ". . . . 4 . . ."
  click(tab, "Undo")
  expect groups_of(tab, "Check") == ["6, 2027-03-02, to come", "9, 2027-03-05, passed"]
}

test "groups move with their stage, and go when it's removed" {
  set_time_limit(2m)
  tab = open_plan(groups_only_plan([passed(6, march(8))]))
  expect groups_of(tab, "Check") == ["6, 2027-03-08, passed, Too late to finish by the start date"]
  tab.press_in("Move Check", "space")
  tab.press("down")
  tab.press("space")
  settle()
  expect groups_of(tab, "Check") == ["6, 2027-03-08, passed"]
  expect tab.texts(css(".workers")) == ["6 workers for 10 places"]

  click(tab, "Remove Check")
  expect tab.count(css(".groups > div")) == 0
}

test "a group is marked when the days go by, even once there's no answer to show" {
  tab = open_plan(Plan { ..groups_only_plan([passed(4, march(1))]), start_date: march(2) })
  expect tab.count(css(".too-late")) == 0
  wait(16h)
  expect headline(tab) == "There are no days left to recruit" and tab.count(css(".too-late")) == 1
}

test "a group's fields fit a phone, and the column beside the answer" {
  set_time_limit(2m)
  tab = open_plan(groups_only_plan([passed(999, march(30))]))
  for width in [360, 1024] {
    tab.resize(width, 740)
    expect not tab.overflows_horizontally(css("html"))
    expect not tab.overflows_horizontally(css(".inputs"))
  }
}

test "a group isn't called too late once the log says that the next stage saw it" {
  set_time_limit(2m)
  groups: List<Group> = [
    passed(3, march(6)),
    passed(2, march(7)),
    Group { people: 1, wait_ends: march(6) },
  ]
  tab = open_log(groups_only_plan(groups))
  expect tab.count(css(".groups .too-late")) == 3
  enter(tab, "Tue, Mar 2, Orientation: passed", "3")
  expect groups_of(tab, "Check").map(it => it.contains("Too late")) == [false, true, true]
}
