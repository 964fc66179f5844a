import ./plan { Stage }
import ./samples { daily_stage, january, on_monday, week_plan }

test "applicants come on open days until there are enough, and never after the deadline" {
  plan = week_plan([
    Stage { ..daily_stage(1), wait: 3, weekdays: [:monday, :wednesday, :friday, :saturday] },
  ])
  course = Course.of(plan, on_monday(plan))
  expect steady(10).applied(course) == [10, 10, 20, 20, 30, 30, 30, 30]
  expect Intake { pace: 10, total: 14 }.applied(course) == [10, 10, 14, 14, 14, 14, 14, 14]
}
