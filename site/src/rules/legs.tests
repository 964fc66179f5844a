import ./deck { even_decks }
import ./intake { Intake, steady }
import ./plan { Group, Stage }
import ./samples { Day, Sketch, daily_stage, january, on_monday, week_plan }

test "a day's applicants are split over the days on which they're seen" {
  plan = week_plan([Stage { ..daily_stage(1), capacity: 4, waiting: 1, wait: 6 }])
  (course, decks) = (Course.of(plan, on_monday(plan)), even_decks(plan))
  legs = find_legs(course, decks, Schedule.of(course, decks, Intake { pace: 5, total: 5 }))
  expect legs.map(leg => (leg.to_stage, leg.from_day, leg.to_day, leg.people))
    == [(0, 0, 0, 3), (0, 0, 1, 2), (1, 0, 7, 1), (1, 0, 7, 3), (1, 1, 7, 2)]
}

test "a group joins the next line on its date, behind applicants who got there first" {
  groups: List<Group> = [Group { people: 3, wait_ends: january(6), has_passed: true }]
  plan = week_plan([
    Stage { ..daily_stage(1), wait: 1, groups },
    Stage { ..daily_stage(2), capacity: 4 },
  ])

  (course, decks) = (Course.of(plan, on_monday(plan)), even_decks(plan))
  legs = find_legs(course, decks, Schedule.of(course, decks, Intake { pace: 6, total: 6 }))
  expect legs
      .filter(leg => leg.to_stage == 1)
      .map(leg => (leg.from_day, leg.to_day, leg.people, leg.applied_on is none))
    == [(0, 1, 4, false), (0, 2, 2, false), (2, 2, 2, true), (2, 3, 1, true)]
}

test "the legs add up to the schedule, and nobody skips a wait" (sketch: Sketch, pace: Day) {
  plan = sketch.plan()
  (course, decks) = (Course.of(plan, on_monday(plan)), even_decks(plan))
  schedule = Schedule.of(course, decks, steady(pace))
  legs = find_legs(course, decks, schedule)

  for at, row in schedule.stages {
    seen = row.days.sum(day => day.seen)
    expect legs.filter(leg => leg.to_stage == at).sum(leg => leg.people)
      == max(seen - plan.stages[at].waiting, 0)
  }

  expect legs.filter(leg => leg.to_stage == plan.stages.size).sum(leg => leg.people)
    == schedule.ready - plan.hired

  // A group's leg begins on the day that its wait ends.
  for leg in legs {
    if leg.to_stage == 0 {
      expect leg.to_day >= leg.from_day
      continue
    }

    before = leg.to_stage - 1
    is_a_group = leg.applied_on is none and schedule.stages[before].days[leg.from_day].released > 0
    expect leg.to_day >= leg.from_day + if is_a_group { 0 } else { plan.stages[before].wait }
  }
}
