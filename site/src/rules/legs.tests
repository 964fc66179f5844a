import ./deck { even_decks }
import ./intake { Intake, steady }
import ./plan { Stage }
import ./samples { Day, Sketch, daily_stage, january, week_plan }

test "a day's applicants are split over the days on which they're seen" {
  plan = week_plan([Stage { ..daily_stage(1), capacity: 4, waiting: 1, wait: 6 }])
  (course, decks) = (Course.of(plan, january(4)), even_decks(plan))
  legs = find_legs(course, decks, Schedule.of(course, decks, Intake { pace: 5, total: 5 }))
  expect legs.map(leg => (leg.to_stage, leg.from_day, leg.to_day, leg.people))
    == [(0, 0, 0, 3), (0, 0, 1, 2), (1, 0, 7, 1), (1, 0, 7, 3), (1, 1, 7, 2)]
}

test "the legs add up to the schedule, and nobody skips a wait" (sketch: Sketch, pace: Day) {
  plan = sketch.plan()
  (course, decks) = (Course.of(plan, january(4)), even_decks(plan))
  schedule = Schedule.of(course, decks, steady(pace))
  legs = find_legs(course, decks, schedule)

  for at, row in schedule.stages {
    seen = row.days.sum(day => day.seen)
    expect legs.filter(leg => leg.to_stage == at).sum(leg => leg.people)
      == max(seen - plan.stages[at].waiting, 0)
  }

  expect legs.filter(leg => leg.to_stage == plan.stages.size).sum(leg => leg.people)
    == schedule.ready - plan.hired
  expect legs.all(
    leg => leg.to_day
      >= leg.from_day + if leg.to_stage == 0 { 0 } else { plan.stages[leg.to_stage - 1].wait }
  )
}
