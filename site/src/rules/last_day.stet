// The last day on which a new application can help. That's the first stage's deadline, unless the
// people who are already in line or in groups take every place that a new applicant could use.
import ./course { Course }
import ./deck { Rehearsal, more_people_never_pass_fewer, rehearsals }
import ./forecast { Forecast }
import ./funnel { hand_on, on_day, see }
import ./intake { nobody }
import ./model {
  Run, capacity_is_respected, is_schedule, more_applicants_never_hurt, nobody_is_made_up,
  seeing_more_passes_more,
}

part proofs/last_day

pub fn last_day_to_apply(forecast: Forecast) -> Int? {
  spec course = forecast.course
  claim if result is some(day) {
    day >= 0 and course.can_finish(0, day) and not course.can_finish(0, day + 1)
  }

  claim (result is none) == has_no_place_left(forecast)

  // Recruiting is never called off while applicants could add a worker, in even one rehearsal.
  claim if result is none {
    every applied: List<Int> {
      if is_schedule(course, applied) { forecast.rehearse(applied) == forecast.turnouts(nobody) }
    }
  }

  // Nor is it called off just because few would pass.
  claim if course.can_finish(0, 0) and is_empty(course) { result is not none }

  for rehearsal in 0..rehearsals {
    invariant every earlier in 0..rehearsal {
      not has_a_place(without_applicants(forecast, earlier))
    }

    proof getting_through_is_finishing(without_applicants(forecast, rehearsal), 0, 0)
    if finds_a_place(forecast, rehearsal) { return forecast.course.deadline(0) }
  }

  prove every applied: List<Int> {
    if is_schedule(course, applied) { forecast.rehearse(applied) == forecast.turnouts(nobody) }
  } by {
    nobody_gets_in(forecast, applied)
  }

  prove not (course.can_finish(0, 0) and is_empty(course)) by {
    if course.can_finish(0, 0) and is_empty(course) {
      an_empty_funnel_has_a_place(without_applicants(forecast, 0), 0, 0)
    }
  }

  none
}

spec fn without_applicants(forecast: Forecast, rehearsal: Rehearsal) -> Run {
  forecast.run(nobody.applied(forecast.course), rehearsal)
}

pub spec fn has_no_place_left(forecast: Forecast) -> Bool {
  every rehearsal in 0..rehearsals { not has_a_place(without_applicants(forecast, rehearsal)) }
}

// Whether nobody is on their way, and no stage has run out of places today.
spec fn is_empty(course: Course) -> Bool {
  course.on_their_way(course.lanes.size) == 0
    and every lane in course.lanes { lane.slots[0] == 0 or lane.room(0) > 0 }
}

spec fn has_a_place(run: Run) -> Bool {
  require run.is_whole()

  gets_through(run, 0, 0)
}

// Whether someone who reaches `stage` on `day` can finish by taking only slots that would be spare.
// A group may fill the last days, and still leave earlier ones.
spec fn gets_through(run: Run, stage: Int, day: Int) -> Bool {
  require run.is_whole() and 0 <= stage <= run.course.lanes.size and day >= 0
  decreases (run.course.lanes.size - stage, max(run.course.start_day + 1 - day, 0))

  if day > run.course.start_day { return false }
  if stage == run.course.lanes.size { return true }
  lane = run.course.lanes[stage]
  if run.seen(stage, day) - run.seen(stage, day - 1) < lane.room(day) {
    gets_through(run, stage + 1, day + lane.wait)
  } else {
    gets_through(run, stage, day + 1)
  }
}

fn finds_a_place(forecast: Forecast, rehearsal: Rehearsal) -> Bool {
  spec run = without_applicants(forecast, rehearsal)
  claim result == has_a_place(run)

  course = forecast.course
  var arrived = nobody.applied(course), day = 0
  for stage, lane in course.lanes {
    invariant every at, total in arrived { total == run.arrived(stage, at) }
    invariant 0 <= day <= course.start_day and gets_through(run, stage, day) == has_a_place(run)

    seen = see(lane, arrived)
    prove every at in 0..seen.size { seen[at] == run.seen(stage, at) }
    while day <= course.start_day and on_day(seen, day) >= lane.room(day) {
      invariant day >= 0 and gets_through(run, stage, day) == has_a_place(run)

      day += 1
    }

    day += lane.wait
    if day > course.start_day { return false }
    arrived = hand_on(lane, forecast.decks[stage], rehearsal, seen)
  }

  true
}
