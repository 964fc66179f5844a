// The last day on which a new application can help. That's the first stage's deadline, unless the
// people who are already in line take every place that a new applicant could use.
import ./deck { Rehearsal, more_people_never_pass_fewer, rehearsals }
import ./forecast { Forecast }
import ./funnel { hand_on, on_day, see }
import ./intake { nobody }
import ./model {
  Run, feeding_one_stage_is_enough, is_schedule, more_applicants_never_hurt, nobody_is_made_up,
  totals_only_grow,
}

part proofs/last_day

pub fn last_day_to_apply(forecast: Forecast) -> Int? {
  spec course = forecast.course
  claim if result is some(day) {
    day >= 0 and course.can_finish(0, day) and not course.can_finish(0, day + 1)
  }

  claim (result is none) == has_no_place_left(forecast)

  // Recruiting is never called off while applicants could add a worker, in even one rehearsal.
  claim if result is none {
    every applied: List<Int> {
      if is_schedule(course, applied) { forecast.rehearse(applied) == forecast.turnouts(nobody) }
    }
  }

  // Nor is it called off just because few would pass.
  claim if course.can_finish(0, 0) and every lane in course.lanes { lane.waiting == 0 } {
    result is not none
  }

  for rehearsal in 0..rehearsals {
    invariant every earlier in 0..rehearsal {
      not has_a_place(without_applicants(forecast, earlier))
    }

    if finds_a_place(forecast, rehearsal) { return forecast.course.deadline(0) }
  }

  prove every applied: List<Int> {
    if is_schedule(course, applied) { forecast.rehearse(applied) == forecast.turnouts(nobody) }
  } by {
    nobody_gets_in(forecast, applied)
  }

  proof an_empty_funnel_has_a_place(without_applicants(forecast, 0))

  none
}

spec fn without_applicants(forecast: Forecast, rehearsal: Rehearsal) -> Run {
  forecast.run(nobody.applied(forecast.course), rehearsal)
}

pub spec fn has_no_place_left(forecast: Forecast) -> Bool {
  every rehearsal in 0..rehearsals { not has_a_place(without_applicants(forecast, rehearsal)) }
}

// A new applicant is behind everyone who's already in line, and so needs a spare slot on the last
// day that counts at each stage.
spec fn has_a_place(run: Run) -> Bool {
  require run.is_whole()

  every stage in 0..run.course.lanes.size { has_a_place_at(run, stage) }
}

spec fn has_a_place_at(run: Run, stage: Size) -> Bool {
  require run.is_whole() and stage < run.course.lanes.size

  day = run.course.deadline(stage)
  day >= 0 and run.seen(stage, day) - run.seen(stage, day - 1) < run.course.lanes[stage].slots[day]
}

fn finds_a_place(forecast: Forecast, rehearsal: Rehearsal) -> Bool {
  spec run = without_applicants(forecast, rehearsal)
  claim result == has_a_place(run)

  course = forecast.course
  var arrived = nobody.applied(course)
  for stage, lane in course.lanes {
    invariant every day, total in arrived { total == run.arrived(stage, day) }

    (seen, deadline) = (see(lane, arrived), course.deadline(stage))
    prove every day in 0..seen.size { seen[day] == run.seen(stage, day) }
    if deadline < 0 or on_day(seen, deadline) >= lane.slots[deadline] { return false }
    arrived = hand_on(lane, forecast.decks[stage], rehearsal, seen)
  }

  true
}
