import random
import ./intake { steady }
import ./plan { Stage, max_stages }
import ./samples { Day, Sketch, daily_stage, on_monday, week_plan }

fn expect_a_usual_turnout(plan: Plan, intake: Intake) {
  preview = Preview.of(plan, on_monday(plan), intake)
  expect preview.spread.low <= preview.schedule.workers <= preview.spread.high
}

test "the calendar ends with a turnout that most rehearsals come near" (sketch: Sketch, pace: Day) {
  set_time_limit(3m)
  expect_a_usual_turnout(sketch.plan(), steady(pace))
}

test "so it does when a handful of people go through many stages" {
  set_time_limit(3m)
  var rng = random.new(each(0..150))
  stages = List.filled_by(rng.between(3, max_stages), id => {
    Stage { ..daily_stage(id), pass_rate: [50, 60, 80, 90, 90, 95, 95, 99][rng.below(8)] }
  })

  expect_a_usual_turnout(week_plan(stages), Intake { pace: 3, total: rng.between(1, 15) })
}
