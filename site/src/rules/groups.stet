// Who can't finish by the start date.
import time { Date }
import ./course { Course, a_stage_leaves_time_for_its_wait, date_on }
import ./outset { Outset }
import ./plan { Group, Plan }

// Whether a group in the wait of the stage at `at` couldn't finish, even with no line.
pub fn is_too_late(plan: Plan, at: Size, group: Group, today: Date) -> Bool {
  require at < plan.stages.size
  spec begins = if today > plan.recruit_from { today } else { plan.recruit_from }
  spec released = max(time.days_between(begins, group.wait_ends), 0)
  claim result
    == (begins > plan.start_date
      or not Course.of(plan, Outset.as_typed(plan, begins)).can_finish(at + 1, released))

  cannot_finish(plan, at + 1, group.wait_ends, today)
}

// The same, for anyone who's ready for the stage at `at` on a date. This follows the dates, since
// it's also asked of a plan that's too long to lay out as a course.
pub fn cannot_finish(plan: Plan, at: Size, ready_on: Date, today: Date) -> Bool {
  require at <= plan.stages.size
  spec begins = if today > plan.recruit_from { today } else { plan.recruit_from }
  spec released = max(time.days_between(begins, ready_on), 0)
  claim result
    == (begins > plan.start_date
      or not Course.of(plan, Outset.as_typed(plan, begins)).can_finish(at, released))

  first_date = plan.planning_begins(today)
  start_day = time.days_between(first_date, plan.start_date)
  var day = max(time.days_between(first_date, ready_on), 0)
  for later in at..plan.stages.size {
    invariant if start_day >= 0 {
      course = Course.of(plan, Outset.as_typed(plan, first_date))
      course.can_finish(at, released) == course.can_finish(later, day)
    }

    stage = plan.stages[later]
    while day < start_day and not plan.is_open(stage, date_on(first_date, day)) {
      invariant day >= 0
        and if start_day >= 0 {
          course = Course.of(plan, Outset.as_typed(plan, first_date))
          course.can_finish(at, released) == course.can_finish(later, day)
        }

      day += 1
    }

    // The first open day is as good as any later one.
    prove if start_day >= 0 {
      course = Course.of(plan, Outset.as_typed(plan, first_date))
      if course.can_finish(later, day) { day + stage.wait <= course.deadline(later + 1) }
    } by {
      if start_day >= 0 {
        a_stage_leaves_time_for_its_wait(Course.of(plan, Outset.as_typed(plan, first_date)), later)
      }
    }

    if day >= start_day { return true }
    day += stage.wait
  }

  day > start_day
}
