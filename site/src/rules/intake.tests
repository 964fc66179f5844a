import ./outset { Outset }
import ./plan { Stage }
import ./samples { daily_stage, on_monday, week_plan }

test "applicants come on open days until there are enough, and never after the deadline" {
  plan = week_plan([
    Stage { ..daily_stage(1), wait: 3, weekdays: [:monday, :wednesday, :friday, :saturday] },
  ])
  course = Course.of(plan, on_monday(plan))
  expect steady(10).applied(course) == [10, 10, 20, 20, 30, 30, 30, 30]
  expect Intake { pace: 10, total: 14 }.applied(course) == [10, 10, 14, 14, 14, 14, 14, 14]
}

fn course_after(applied_today: Int, stage: Stage = daily_stage(1)) -> Course {
  plan = week_plan([Stage { ..stage, wait: 5, waiting: applied_today }])
  Course.of(plan, Outset { ..on_monday(plan), applied_today })
}

test "those who have come today are part of today's pace, and not of tomorrow's or of the total" {
  expect steady(34).applied(course_after(20))[..3] == [14, 48, 82]
  expect steady(34).applied(course_after(each(34, 35, 999)))[..3] == [0, 34, 68]
  expect Intake { pace: 34, total: 50 }.applied(course_after(20))[..3] == [14, 48, 50]
}

test "those who come while the first stage is closed take nothing from its next day" {
  closed_today = Stage { ..daily_stage(1), weekdays: [:tuesday] }
  expect steady(34).applied(course_after(20, stage: closed_today))[..3] == [0, 34, 34]
}
