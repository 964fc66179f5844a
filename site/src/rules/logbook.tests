import ./cases {
  log_day, march, small_plan, small_plan_after_february, small_plan_oriented,
  warehouse_after_three_days,
}
import ./plan { Group }

fn row_dates(plan: Plan, today: Date) -> List<Date> { rows(plan, today).map(row => row.date) }

test "there's a row for each date of recruiting up to today, open or not" {
  expect row_dates(small_plan(), date_on(march(1), -1)).is_empty()
  expect row_dates(small_plan(), march(1)) == [march(1)]
  expect row_dates(small_plan(), march(8)) == march(1).through(march(8))
}

test "the rows go back 120 days" {
  days = each(120, 121, 5000)
  expect row_dates(small_plan(), date_on(march(1), days))
    == date_on(march(1), days - 120).through(date_on(march(1), days))
}

test "any other date with an entry has a row too" {
  var plan = Plan { ..small_plan(), recruit_from: march(3) }
  for day in [1, 4, 9] { log_day(edit plan, march(day), day, []) }
  expect rows(plan, march(5)).map(row => (row.date.day, row.applicants else 0))
    == [(1, 1), (3, 0), (4, 4), (5, 0), (9, 9)]
}

test "the first day that isn't logged has a stage open, and not even a 0" {
  var plan = Plan { ..small_plan(), days_off: [march(3)] }
  expect first_unlogged(plan, march(1)) is none and first_unlogged(plan, march(8)) == march(1)
  log_day(edit plan, march(1), 0, [])
  log_day(edit plan, march(2), none, [Results {}, Results { to_come: 0 }])
  expect first_unlogged(plan, march(4)) is none and first_unlogged(plan, march(8)) == march(4)
  for day in [4, 5] { log_day(edit plan, march(day), 1, []) }
  expect first_unlogged(plan, march(8)) is none
  plan.stages[1].weekdays = [:sunday]
  expect first_unlogged(plan, march(8)) == march(7)
  expect first_unlogged(small_plan_after_february(), march(4)) == march(1)
}

test "no day before the first entry is named while anyone is typed in by hand" {
  var plan = small_plan()
  match each(0..3) {
    0 => plan.hired = 1
    1 => plan.stages[1].waiting = 1
    else => plan.stages[0].groups = [Group { people: 1, wait_ends: march(9) }]
  }

  expect first_unlogged(plan, march(4)) is none
  log_day(edit plan, march(2), 0, [])
  expect first_unlogged(plan, march(1)) is none and first_unlogged(plan, march(3)) is none
  expect first_unlogged(plan, march(4)) == march(3)
}

test "those typed in are the lines, the groups and the hires, whatever the log has done with them" {
  var plan = small_plan_oriented()
  plan.stages[0].groups = [Group { people: 10, wait_ends: march(2), has_passed: true }]
  plan.stages[1].groups = [Group { people: 100, wait_ends: march(30) }]
  expect typed_in(plan) == 115 and typed_in(small_plan_after_february()) == 0
}

test "a stage's share is of the results up to today's" {
  plan = warehouse_after_three_days()
  expect Share.of(plan, 0, march(4)) == Share { passed: 46, results: 95 }
  expect Share.of(plan, 0, march(2)) == Share { passed: 31, results: 60 }
  expect Share.of(plan, 0, march(1)) == Share { passed: 19, results: 34 }
  expect Share.of(plan, 2, march(4)) is none
}

test "a share rounds halves up, and is offered as a rate from 20 results, at least 1" {
  expect [(1, 8), (1, 3), (2, 3), (199, 200), (1, 201)].map(
    ((passed, results)) => Share { passed, results }.percent()
  ) == [13, 33, 67, 100, 0]
  expect Share { passed: 10, results: 19 }.pass_rate() is none
  expect Share { passed: 10, results: 20 }.pass_rate() == 50
  expect Share { passed: 0, results: 20 }.pass_rate() == 1
}
