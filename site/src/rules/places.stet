// What follows from a stage's places, however many apply. None of this runs.
import ./course { Course, endless }
import ./deck { rehearsals }
import ./forecast { Forecast, keeping_up_fills_as_often, percent }
import ./intake { flood }
import ./model { Run, capacity_is_respected, totals_only_grow }

// The people who don't need a place at `stage`, since they're already past it.
pub spec fn people_past(course: Course, stage: Size) -> Int {
  require stage < course.lanes.size

  course.hired + course.on_their_way(course.lanes.size) - people_up_to(course, stage)
}

// Those who are already on their way, and whom `stage` has yet to see.
spec fn people_up_to(course: Course, stage: Size) -> Int {
  require stage < course.lanes.size

  course.on_their_way(stage) + course.lanes[stage].waiting
}

// This is the number that the page gives when it says that a stage is full.
pub proof fn a_stage_sees_only_its_places(run: Run, stage: Size) {
  require run.is_whole() and stage < run.course.lanes.size
  claim run.seen(stage, run.course.deadline(stage)) <= run.course.places_in_time(stage)

  seen_within_slots(run, stage, run.course.deadline(stage))
}

pub proof fn each_worker_had_a_place(run: Run, stage: Size) {
  require run.is_whole() and stage < run.course.lanes.size
  claim run.workers() <= run.course.places_in_time(stage) + people_past(run.course, stage)

  a_stage_sees_only_its_places(run, stage)
  last = run.course.lanes.size - 1
  seen_on = run.course.start_day - run.course.lanes[last].wait
  if seen_on >= 0 { later_stages_see_no_more(run, stage, last, seen_on) }
}

pub spec fn has_no_limits(course: Course) -> Bool {
  every lane in course.lanes {
    every slots in lane.slots { slots == 0 or slots == endless }
  }
}

pub proof fn the_ceiling_is_set_by_time_and_places(forecast: Forecast) {
  spec course = forecast.course
  claim if not course.can_finish(0, 0) { forecast.ceiling() <= percent(forecast.filled(flood)) }
  claim if course.can_finish(0, 0) and has_no_limits(course) { forecast.ceiling() == 100 }
  claim every stage in 0..course.lanes.size {
    if course.places_in_time(stage) + people_past(course, stage) < forecast.order {
      forecast.ceiling() == 0
    }
  }

  (applied, turnouts) = (forecast.endless_applicants(), forecast.endless_turnouts())
  if course.deadline(0) < 0 {
    keeping_up_fills_as_often(forecast, applied, flood.applied(course))
  } else if has_no_limits(course) {
    prove every rehearsal in 0..rehearsals { turnouts[rehearsal] >= forecast.order } by {
      only_limits_stop_an_endless_crowd(forecast.run(applied, rehearsal), 0, 0)
    }
  }

  prove every stage in 0..course.lanes.size {
    every rehearsal in 0..rehearsals {
      turnouts[rehearsal] <= course.places_in_time(stage) + people_past(course, stage)
    }
  } by {
    each_worker_had_a_place(forecast.run(applied, rehearsal), stage)
  }
}

proof fn seen_within_slots(run: Run, stage: Size, day: Int) {
  require run.is_whole() and stage < run.course.lanes.size and -1 <= day <= run.course.start_day
  claim run.seen(stage, day) <= run.course.places_by(stage, day)
  decreases day + 1

  if day < 0 { return }
  seen_within_slots(run, stage, day - 1)
  nobody_arrives_early(run, stage, day)
}

proof fn nobody_arrives_early(run: Run, stage: Size, day: Int) {
  require run.is_whole() and stage < run.course.lanes.size and 0 <= day <= run.course.start_day
  claim run.course.lanes[stage].waiting + run.arrived(stage, day)
    <= run.course.most_to_reach(stage, day)
  decreases (stage, 0)

  if stage > 0 {
    nobody_leaves_early(run, stage - 1, max(day - run.course.lanes[stage - 1].wait, -1))
  }
}

proof fn nobody_leaves_early(run: Run, stage: Size, day: Int) {
  require run.is_whole() and stage < run.course.lanes.size and -1 <= day <= run.course.start_day
  claim run.seen(stage, day) <= run.course.most_to_leave(stage, day)
  decreases (stage, day + 2)

  if day < 0 { return }

  // An open stage sees no more than have reached it, and a closed one no more than the day before.
  if run.course.lanes[stage].slots[day] > 0 {
    nobody_arrives_early(run, stage, day)
  } else {
    nobody_leaves_early(run, stage, day - 1)
  }
}

proof fn later_stages_see_no_more(run: Run, stage: Size, later: Size, day: Int) {
  require run.is_whole() and stage <= later < run.course.lanes.size
  require day >= 0 and run.course.can_finish(later + 1, day + run.course.lanes[later].wait)
  claim run.seen(later, day)
    <= run.seen(stage, run.course.deadline(stage))
      + people_up_to(run.course, later)
      - people_up_to(run.course, stage)
  decreases (later, day)

  if run.course.lanes[later].slots[day] == 0 {
    if day > 0 { later_stages_see_no_more(run, stage, later, day - 1) }
  } else if later == stage {
    prove run.course.can_finish(stage, day)
    totals_only_grow(run, stage, day, run.course.deadline(stage))
  } else if day >= run.course.lanes[later - 1].wait {
    later_stages_see_no_more(run, stage, later - 1, day - run.course.lanes[later - 1].wait)
  }
}

proof fn only_limits_stop_an_endless_crowd(run: Run, stage: Int, day: Int) {
  require run.is_whole() and 0 <= stage <= run.course.lanes.size
  require has_no_limits(run.course)

  require day >= 0 and run.course.can_finish(stage, day) and run.arrived(stage, day) >= endless
  claim run.workers() >= endless
  decreases (run.course.lanes.size - stage, run.course.start_day - day)

  if stage == run.course.lanes.size {
    totals_only_grow(run, stage, day, run.course.start_day)
  } else if run.course.can_finish(stage, day + 1) {
    totals_only_grow(run, stage, day, day + 1)
    only_limits_stop_an_endless_crowd(run, stage, day + 1)
  } else {
    only_limits_stop_an_endless_crowd(run, stage + 1, day + run.course.lanes[stage].wait)
  }
}
