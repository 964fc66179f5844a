// What follows for a plan that differs from another in its limits, or in groups that are too late.
// None of this runs.
import time { Date }
import ./course { Course, due_by, endless }
import ./deck { Deck, rehearsals }
import ./forecast { Forecast }
import ./groups { is_too_late }
import ./intake { Intake, flood }
import ./model { feeding_the_first_stage_is_enough, is_schedule }
import ./outset { Outset }
import ./plan { Group, Plan, Stage }

// Whether two courses have the same waits, and are open on the same days.
spec fn have_the_same_days(course: Course, other: Course) -> Bool {
  course.lanes.size == other.lanes.size
    and course.start_day == other.start_day
    and every stage, lane in course.lanes {
      lane.wait == other.lanes[stage].wait
        and every day, slots in lane.slots { (slots > 0) == (other.lanes[stage].slots[day] > 0) }
    }
}

proof fn the_same_people_finish(course: Course, other: Course, stage: Int, day: Int) {
  require have_the_same_days(course, other) and 0 <= stage <= course.lanes.size and day >= 0
  claim course.can_finish(stage, day) == other.can_finish(stage, day)
  decreases (course.lanes.size - stage, max(course.start_day + 1 - day, 0))

  if day > course.start_day or stage == course.lanes.size { return }
  the_same_people_finish(course, other, stage + 1, day + course.lanes[stage].wait)
  the_same_people_finish(course, other, stage, day + 1)
}

proof fn the_same_people_apply(course: Course, other: Course, intake: Intake) {
  require have_the_same_days(course, other)
  claim intake.applied(course) == intake.applied(other)

  prove every day in 0..=course.start_day {
    course.can_finish(0, day) == other.can_finish(0, day)
  } by {
    the_same_people_finish(course, other, 0, day)
  }

  prove every day in 0..=course.start_day {
    intake.applied(course)[day] == intake.applied(other)[day]
  }
}

proof fn a_better_course_never_hurts(worse: Forecast, better: Forecast, applied: [Int]) {
  require better.decks == worse.decks and better.course.is_as_good_as(worse.course)
  require is_schedule(worse.course, applied)
  claim every rehearsal in 0..rehearsals {
    worse.rehearse(applied)[rehearsal] <= better.rehearse(applied)[rehearsal]
  }

  prove every rehearsal in 0..rehearsals {
    worse.rehearse(applied)[rehearsal] <= better.rehearse(applied)[rehearsal]
  } by {
    feeding_the_first_stage_is_enough(worse.run(applied, rehearsal), better.run(applied, rehearsal))
  }
}

pub spec fn only_raises_capacities(before: Plan, after: Plan) -> Bool {
  after.stages.size == before.stages.size
    and after == Plan { ..before, stages: after.stages }
    and every at, stage in after.stages {
      stage == Stage { ..before.stages[at], capacity: stage.capacity }
        and (stage.capacity else endless) >= (before.stages[at].capacity else endless)
    }
}

pub proof fn higher_limits_never_hurt(before: Plan, after: Plan, outset: Outset, decks: [Deck]) {
  require only_raises_capacities(before, after)
  require outset.fits(before) and decks.size == before.stages.size + 1

  spec (lower, higher) = (Forecast.of(before, outset, decks), Forecast.of(after, outset, decks))
  claim if lower.is_reachable() { higher.is_reachable() }

  the_same_people_apply(lower.course, higher.course, flood)
  a_better_course_never_hurts(lower, higher, flood.applied(lower.course))
}

spec fn groups_in_time(plan: Plan, at: Size, today: Date) -> [Group] {
  require at < plan.stages.size

  plan.stages[at].groups.filter(group => not is_too_late(plan, at, group, today))
}

spec fn differ_only_in_late_groups(plan: Plan, other: Plan, today: Date) -> Bool {
  other.stages.size == plan.stages.size
    and other == Plan { ..plan, stages: other.stages }
    and every at, stage in other.stages {
      stage == Stage { ..plan.stages[at], groups: stage.groups }
        and groups_in_time(other, at, today) == groups_in_time(plan, at, today)
    }
}

// However many groups are marked as too late, the same people apply, the same number of workers
// start in each rehearsal, and the answer is the same.
pub proof fn late_groups_never_count(plan: Plan, other: Plan, today: Date, decks: [Deck]) {
  spec first_date = if today > plan.recruit_from { today } else { plan.recruit_from }

  require first_date <= plan.start_date and decks.size == plan.stages.size + 1
  require differ_only_in_late_groups(plan, other, today)

  spec (ours, theirs) = (
    Forecast.of(plan, Outset.as_typed(plan, first_date), decks),
    Forecast.of(other, Outset.as_typed(other, first_date), decks),
  )
  claim every intake: Intake {
    intake.applied(ours.course) == intake.applied(theirs.course)
      and ours.turnouts(intake) == theirs.turnouts(intake)
  }

  claim ours.ceiling() == theirs.ceiling() and ours.solve() == theirs.solve()

  prove have_the_same_days(ours.course, theirs.course)
  prove every at in 0..plan.stages.size {
    every day in 0..=ours.course.start_day {
      (lane, their_lane) = (ours.course.lanes[at], theirs.course.lanes[at])
      ours.course.can_finish(at + 1, day) == theirs.course.can_finish(at + 1, day)
        and if ours.course.can_finish(at + 1, day) {
          lane.undecided[day] == their_lane.undecided[day]
            and lane.cleared[day] == their_lane.cleared[day]
        }
    }
  } by {
    the_same_people_finish(ours.course, theirs.course, at + 1, day)
    if ours.course.can_finish(at + 1, day) {
      only_groups_in_time_are_due(plan, at, today, day)
      only_groups_in_time_are_due(other, at, today, day)
    }
  }

  prove every applied: List<Int> {
    if is_schedule(ours.course, applied) { ours.rehearse(applied) == theirs.rehearse(applied) }
  } by {
    if is_schedule(ours.course, applied) {
      a_better_course_never_hurts(ours, theirs, applied)
      a_better_course_never_hurts(theirs, ours, applied)
    }
  }

  prove every intake: Intake {
    intake.applied(ours.course) == intake.applied(theirs.course)
      and ours.turnouts(intake) == theirs.turnouts(intake)
  } by {
    the_same_people_apply(ours.course, theirs.course, intake)
  }
}

proof fn only_groups_in_time_are_due(plan: Plan, at: Size, today: Date, day: Int) {
  spec first_date = if today > plan.recruit_from { today } else { plan.recruit_from }

  require first_date <= plan.start_date and at < plan.stages.size
  require day >= 0 and Course.of(plan, Outset.as_typed(plan, first_date)).can_finish(at + 1, day)

  spec day_number = first_date.day_number() + day
  claim every has_passed: Bool {
    due_by(plan.stages[at].groups, has_passed, day_number)
      == due_by(groups_in_time(plan, at, today), has_passed, day_number)
  }

  prove day <= Course.of(plan, Outset.as_typed(plan, first_date)).deadline(at + 1)
}
