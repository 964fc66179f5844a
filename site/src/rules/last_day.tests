import ./deck { even_decks, shuffled_decks }
import ./plain { workers_one_by_one }
import ./plan { Group, Stage }
import ./samples {
  Sketch, daily_stage, january, later_on_monday, on_monday, week_plan, without_groups,
}

test "there's a last day even if no rehearsal gets an applicant through" {
  stages = List.filled_by(5, id => Stage { ..daily_stage(id), pass_rate: 1, capacity: 1 })
  plan = week_plan(stages)
  decks = shuffled_decks(plan)
  forecast = Forecast.of(plan, on_monday(plan), decks)
  expect forecast.endless_turnouts().sum() == 0 and last_day_to_apply(forecast) == 6
}

test "with no luck involved, it's the last day on which one more applicant is one more worker" (
  sketch: Sketch,
) {
  plan = without_groups(sketch.sure_plan())
  helps = List.filled_by(plan.start_date.day - 3, day => {
    workers_one_by_one(plan, [day]) > workers_one_by_one(plan, [])
  })

  expect last_day_to_apply(Forecast.of(plan, on_monday(plan), even_decks(plan)))
    == helps.find_last_where(it => it).map(day => Int(day))
}

test "with groups, there's one if any applicant would add a worker, and it's for someone who finds no line" (
  sketch: Sketch,
) {
  plan = sketch.sure_plan()
  can_help = workers_one_by_one(plan, [0]) > workers_one_by_one(plan, [])
  unlimited = plan.without_limits()
  finishes = List.filled_by(plan.start_date.day - 3, day => {
    workers_one_by_one(unlimited, [day]) > workers_one_by_one(unlimited, [])
  })

  expect last_day_to_apply(Forecast.of(plan, on_monday(plan), even_decks(plan)))
    == if can_help { finishes.find_last_where(it => it).map(day => Int(day)) } else { none }
}

test "a group that fills a stage's last days leaves a day to apply, unless it fills them all" {
  // Applicants reach the second stage from Wednesday the 6th.
  (wait_ends, last_day) = each((7, some(4)), (6, none))
  groups: List<Group> = [Group { people: 50, wait_ends: january(wait_ends), has_passed: true }]
  plan = week_plan([
    Stage { ..daily_stage(1), wait: 2, groups },
    Stage { ..daily_stage(2), capacity: 2 },
  ])

  expect last_day_to_apply(Forecast.of(plan, on_monday(plan), even_decks(plan))) == last_day
}

test "once the stages have seen people today, there's one just if an applicant would add a worker" (
  sketch: Sketch,
  seen: List<samples.Day>,
) {
  (plan, seen_today) = (sketch.sure_plan(), seen.map(count => count / 2))
  can_help = workers_one_by_one(plan, [0], seen_today: seen_today)
    > workers_one_by_one(plan, [], seen_today: seen_today)
  forecast = Forecast.of(plan, later_on_monday(plan, seen_today), even_decks(plan))
  expect (last_day_to_apply(forecast) is not none) == can_help
}

test "today is the last day only until its places are gone" {
  (seen, last_day) = each((1, some(0)), (2, none))
  plan = week_plan([Stage { ..daily_stage(1), wait: 7, capacity: 2 }])
  expect last_day_to_apply(Forecast.of(plan, later_on_monday(plan, [seen]), even_decks(plan)))
    == last_day
}
