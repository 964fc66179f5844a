import random
import ./cases {
  log_day, march, small_plan_after_february, small_plan_checked, small_plan_oriented,
}
import ./examples
import ./intake { steady }
import ./log { Results }
import ./plan { Stage, max_stages }
import ./rule_helpers { calendar, outlook_on }
import ./samples { Day, Sketch, daily_stage, on_monday, week_plan }

fn expect_a_usual_turnout(plan: Plan, intake: Intake) {
  preview = Preview.of(plan, on_monday(plan), intake)
  expect preview.spread.low <= preview.schedule.workers <= preview.spread.high
}

test "the calendar ends with a turnout that most rehearsals come near" (sketch: Sketch, pace: Day) {
  set_time_limit(3m)
  expect_a_usual_turnout(sketch.plan(), steady(pace))
}

test "the calendar ends with a usual turnout when a handful of people go through many stages" {
  set_time_limit(3m)
  var rng = random.new(each(0..150))
  stages = List.filled_by(rng.between(3, max_stages), id => {
    Stage { ..daily_stage(id), pass_rate: [50, 60, 80, 90, 90, 95, 95, 99][rng.below(8)] }
  })

  expect_a_usual_turnout(week_plan(stages), Intake { pace: 3, total: rng.between(1, 15) })
}

test "logged people who can't finish aren't counted, and the rest keep to a stage's capacity" {
  (plan, seen, workers) = each(
    (small_plan_checked(), [4, 4], 8),
    (small_plan_oriented(), [2, 4], 14),
    (small_plan_after_february(), [4, 4], 88),
  )
  schedule = calendar(outlook_on(march(4), plan)).schedule
  expect schedule.stages[1].days[..2].map(day => day.seen) == seen and schedule.workers == workers
}

test "today's pace holds, though the first stage has no places left today" {
  var plan = examples.warehouse(march(1))
  plan.stages[0].waiting = 20
  log_day(edit plan, march(1), 20, [Results { passed: 22, failed: 18 }])
  schedule = Preview.of(plan, outlook_on(march(1), plan).outset, steady(34)).schedule
  expect schedule.applied[..2] == [14, 34]
  expect schedule.stages[0].days[..2].map(day => day.seen) == [0, 40]
}
