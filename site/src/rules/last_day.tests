import ./deck { even_decks, shuffled_decks }
import ./plain { workers_one_by_one }
import ./plan { Stage }
import ./samples { Sketch, daily_stage, january, week_plan }

test "there's a last day even if no rehearsal gets an applicant through" {
  stages = List.filled_by(5, id => Stage { ..daily_stage(id), pass_rate: 1, capacity: 1 })
  plan = week_plan(stages)
  decks = shuffled_decks(plan)
  forecast = Forecast.of(plan, january(4), decks)
  expect forecast.endless_turnouts().sum() == 0 and last_day_to_apply(forecast) == 6
}

test "with no luck involved, it's the last day on which one more applicant is one more worker" (
  sketch: Sketch,
) {
  plan = sketch.sure_plan()
  helps = List.filled_by(plan.start_date.day - 3, day => {
    workers_one_by_one(plan, [day]) > workers_one_by_one(plan, [])
  })

  expect last_day_to_apply(Forecast.of(plan, january(4), even_decks(plan)))
    == helps.find_last_where(it => it).map(day => Int(day))
}
