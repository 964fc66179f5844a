import ./cases { log_day, march, small_plan }

fn dates(plan: Plan, today: Date) -> List<Date> { rows(plan, today).map(row => row.date) }

test "there's a row for each past date of recruiting, open or not" {
  expect dates(small_plan(), march(1)).is_empty()
  expect dates(small_plan(), march(8)) == march(1).through(march(7))
}

test "the rows go back 120 days" {
  days = each(120, 121, 5000)
  expect dates(small_plan(), date_on(march(1), days))
    == date_on(march(1), days - 120).through(date_on(march(1), days - 1))
}

test "any other date with an entry has a row too" {
  var plan = Plan { ..small_plan(), recruit_from: march(3) }
  for day in [1, 4, 9] { log_day(edit plan, march(day), day, []) }
  expect rows(plan, march(5)).map(row => (row.date.day, row.applicants else 0))
    == [(1, 1), (3, 0), (4, 4), (9, 9)]
}
