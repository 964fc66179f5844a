// What follows for a plan that differs from another in its limits, or in its people. None of this
// runs.
import time { Date }
import ./course { Course, due_by, endless }
import ./deck { Deck, rehearsals }
import ./forecast { Forecast }
import ./groups { cannot_finish, is_too_late }
import ./intake { Intake, flood }
import ./model { feeding_the_first_stage_is_enough, is_schedule }
import ./outset { Outset }
import ./plan { Group, Plan, Stage }
import ./standing { set_out }

// Whether two courses have the same waits, and are open on the same days.
spec fn have_the_same_days(course: Course, other: Course) -> Bool {
  course.lanes.size == other.lanes.size
    and course.start_day == other.start_day
    and every stage, lane in course.lanes {
      lane.wait == other.lanes[stage].wait
        and every day, slots in lane.slots { (slots > 0) == (other.lanes[stage].slots[day] > 0) }
    }
}

proof fn the_same_people_finish(course: Course, other: Course, stage: Int, day: Int) {
  require have_the_same_days(course, other) and 0 <= stage <= course.lanes.size and day >= 0
  claim course.can_finish(stage, day) == other.can_finish(stage, day)
  decreases (course.lanes.size - stage, max(course.start_day + 1 - day, 0))

  if day > course.start_day or stage == course.lanes.size { return }
  the_same_people_finish(course, other, stage + 1, day + course.lanes[stage].wait)
  the_same_people_finish(course, other, stage, day + 1)
}

proof fn the_same_people_apply(course: Course, other: Course, intake: Intake) {
  require have_the_same_days(course, other)
  require course.applied_today == other.applied_today or not course.can_finish(0, 0)
  claim intake.applied(course) == intake.applied(other)

  prove every day in 0..=course.start_day {
    course.can_finish(0, day) == other.can_finish(0, day)
  } by {
    the_same_people_finish(course, other, 0, day)
  }

  prove every day in 0..=course.start_day {
    intake.applied(course)[day] == intake.applied(other)[day]
  }
}

proof fn a_better_course_never_hurts(worse: Forecast, better: Forecast, applied: [Int]) {
  require better.decks == worse.decks and better.course.is_as_good_as(worse.course)
  require is_schedule(worse.course, applied)
  claim every rehearsal in 0..rehearsals {
    worse.rehearse(applied)[rehearsal] <= better.rehearse(applied)[rehearsal]
  }

  prove every rehearsal in 0..rehearsals {
    worse.rehearse(applied)[rehearsal] <= better.rehearse(applied)[rehearsal]
  } by {
    feeding_the_first_stage_is_enough(worse.run(applied, rehearsal), better.run(applied, rehearsal))
  }
}

pub spec fn only_raises_capacities(before: Plan, after: Plan) -> Bool {
  after.stages.size == before.stages.size
    and after == Plan { ..before, stages: after.stages }
    and every at, stage in after.stages {
      stage == Stage { ..before.stages[at], capacity: stage.capacity }
        and (stage.capacity else endless) >= (before.stages[at].capacity else endless)
    }
}

pub proof fn higher_limits_never_hurt(before: Plan, after: Plan, outset: Outset, decks: [Deck]) {
  require only_raises_capacities(before, after)
  require outset.fits(before) and decks.size == before.stages.size + 1

  spec (lower, higher) = (Forecast.of(before, outset, decks), Forecast.of(after, outset, decks))
  claim if lower.is_reachable() { higher.is_reachable() }

  the_same_people_apply(lower.course, higher.course, flood)
  a_better_course_never_hurts(lower, higher, flood.applied(lower.course))
}

pub proof fn no_raise_beats_lifting_every_limit(plan: Plan, outset: Outset, decks: [Deck]) {
  require outset.fits(plan) and decks.size == plan.stages.size + 1
  claim every raised: Plan {
    if only_raises_capacities(plan, raised) and Forecast.of(raised, outset, decks).is_reachable() {
      Forecast.of(plan.without_limits(), outset, decks).is_reachable()
    }
  }

  prove every raised: Plan {
    if only_raises_capacities(plan, raised) and Forecast.of(raised, outset, decks).is_reachable() {
      Forecast.of(plan.without_limits(), outset, decks).is_reachable()
    }
  } by {
    if only_raises_capacities(plan, raised) {
      higher_limits_never_hurt(raised, plan.without_limits(), outset, decks)
    }
  }
}

// Whether two plans are the same but for their people, whether typed or logged.
spec fn differ_only_in_people(plan: Plan, other: Plan) -> Bool {
  other.stages.size == plan.stages.size
    and other == Plan { ..plan, stages: other.stages, hired: other.hired, log: other.log }
    and every at, stage in other.stages {
      stage == Stage { ..plan.stages[at], waiting: stage.waiting, groups: stage.groups }
    }
}

// While today's row is blank, the same people get the same forecast however they're typed into a
// plan with no log.
pub proof fn typing_by_hand_is_the_same(plan: Plan, typed: Plan, outset: Outset, today: Date) {
  require set_out(plan, today) == :known(outset) and outset.fits(plan)
  require every entry in plan.log { entry.date != today }
  require differ_only_in_people(plan, typed)
    and typed.log.is_empty()
    and typed.hired == outset.hired
  require every at, stage in typed.stages {
    stage.waiting == outset.stages[at].waiting and every day_number: Int {
      due_by(stage.groups, true, day_number) == due_by(outset.stages[at].groups, true, day_number)
        and due_by(stage.groups, false, day_number)
          == due_by(outset.stages[at].groups, false, day_number)
    }
  }

  spec by_hand = Outset.as_typed(typed, outset.date)
  claim set_out(typed, today) == :known(by_hand)
  claim Course.of(typed, by_hand) == Course.of(plan, outset)

  prove outset.applied_today == 0 and every stage in outset.stages { stage.seen_today == 0 }
}

spec fn groups_in_time(plan: Plan, at: Size, groups: [Group], today: Date) -> [Group] {
  require at < plan.stages.size

  groups.filter(group => not is_too_late(plan, at, group, today))
}

// Whether someone whom a stage sees on the first day of planning is too late to finish.
spec fn is_seen_too_late(plan: Plan, at: Size, first_date: Date) -> Bool {
  require first_date <= plan.start_date and at < plan.stages.size

  not Course.of(plan, Outset.as_typed(plan, first_date)).can_finish(at + 1, plan.stages[at].wait)
}

spec fn differ_only_in_late_people(plan: Plan, outset: Outset, other: Outset, today: Date) -> Bool {
  require outset.fits(plan) and other.fits(plan)

  other.hired == outset.hired
    and (cannot_finish(plan, 0, today, today) or other.applied_today == outset.applied_today)
    and every at, stage in other.stages {
      (cannot_finish(plan, at, today, today) or stage.waiting == outset.stages[at].waiting)
        and (is_seen_too_late(plan, at, outset.date)
          or stage.seen_today == outset.stages[at].seen_today)
        and groups_in_time(plan, at, stage.groups, today)
          == groups_in_time(plan, at, outset.stages[at].groups, today)
    }
}

// However many people in lines and groups are called too late, whether typed or logged, and
// however many of them applied or were seen today, the same people are asked for, the same number
// of workers start in each rehearsal, and the answer is the same.
pub proof fn late_people_never_count(
  plan: Plan,
  outset: Outset,
  other_plan: Plan,
  other: Outset,
  today: Date,
  decks: [Deck],
) {
  spec first_date = if today > plan.recruit_from { today } else { plan.recruit_from }

  require outset.date == first_date and other.date == first_date
  require outset.fits(plan) and other.fits(plan) and decks.size == plan.stages.size + 1
  require differ_only_in_people(plan, other_plan)
  require differ_only_in_late_people(plan, outset, other, today)

  spec (ours, theirs) = (Forecast.of(plan, outset, decks), Forecast.of(other_plan, other, decks))
  claim every intake: Intake {
    intake.applied(ours.course) == intake.applied(theirs.course)
      and ours.turnouts(intake) == theirs.turnouts(intake)
  }

  claim ours.ceiling() == theirs.ceiling() and ours.solve() == theirs.solve()

  typed = Course.of(plan, Outset.as_typed(plan, first_date))
  prove have_the_same_days(ours.course, theirs.course) and have_the_same_days(ours.course, typed)
  prove every at in 0..plan.stages.size {
    every day in 0..=ours.course.start_day {
      (lane, their_lane) = (ours.course.lanes[at], theirs.course.lanes[at])
      ours.course.can_finish(at + 1, day) == theirs.course.can_finish(at + 1, day)
        and if ours.course.can_finish(at + 1, day) {
          lane.undecided[day] == their_lane.undecided[day]
            and lane.cleared[day] == their_lane.cleared[day]
        }
    }
  } by {
    the_same_people_finish(ours.course, theirs.course, at + 1, day)
    if ours.course.can_finish(at + 1, day) {
      the_same_people_finish(ours.course, typed, at + 1, day)
      only_groups_in_time_are_due(plan, at, outset.stages[at].groups, today, day)
      only_groups_in_time_are_due(plan, at, other.stages[at].groups, today, day)
    }
  }

  prove every at in 0..plan.stages.size {
    ours.course.can_finish(at, 0) == theirs.course.can_finish(at, 0)
      and if ours.course.can_finish(at, 0) {
        ours.course.lanes[at].waiting == theirs.course.lanes[at].waiting
      }
  } by {
    the_same_people_finish(ours.course, theirs.course, at, 0)
    the_same_people_finish(ours.course, typed, at, 0)
  }

  prove every at, stage in plan.stages {
    if ours.course.can_finish(at + 1, stage.wait) or theirs.course.can_finish(at + 1, stage.wait) {
      ours.course.lanes[at].seen_today == theirs.course.lanes[at].seen_today
    }
  } by {
    the_same_people_finish(ours.course, theirs.course, at + 1, stage.wait)
    the_same_people_finish(ours.course, typed, at + 1, stage.wait)
  }

  prove ours.course.applied_today == theirs.course.applied_today
      or not ours.course.can_finish(0, 0) by {
    the_same_people_finish(ours.course, typed, 0, 0)
  }

  prove every applied: List<Int> {
    if is_schedule(ours.course, applied) { ours.rehearse(applied) == theirs.rehearse(applied) }
  } by {
    if is_schedule(ours.course, applied) {
      a_better_course_never_hurts(ours, theirs, applied)
      a_better_course_never_hurts(theirs, ours, applied)
    }
  }

  prove every intake: Intake {
    intake.applied(ours.course) == intake.applied(theirs.course)
      and ours.turnouts(intake) == theirs.turnouts(intake)
  } by {
    the_same_people_apply(ours.course, theirs.course, intake)
  }
}

proof fn only_groups_in_time_are_due(plan: Plan, at: Size, groups: [Group], today: Date, day: Int) {
  spec first_date = if today > plan.recruit_from { today } else { plan.recruit_from }

  require first_date <= plan.start_date and at < plan.stages.size
  require day >= 0 and Course.of(plan, Outset.as_typed(plan, first_date)).can_finish(at + 1, day)

  spec day_number = first_date.day_number() + day
  claim every has_passed: Bool {
    due_by(groups, has_passed, day_number)
      == due_by(groups_in_time(plan, at, groups, today), has_passed, day_number)
  }

  prove day <= Course.of(plan, Outset.as_typed(plan, first_date)).deadline(at + 1)
}
