part of last_day

spec fn has_no_applicants(run: Run) -> Bool {
  run.is_whole() and every total in run.applied { total == 0 }
}

proof fn nobody_gets_in(forecast: Forecast, applied: [Int]) {
  require has_no_place_left(forecast) and is_schedule(forecast.course, applied)
  claim forecast.rehearse(applied) == forecast.turnouts(nobody)

  prove every rehearsal in 0..rehearsals {
    forecast.rehearse(applied)[rehearsal] == forecast.turnouts(nobody)[rehearsal]
  } by {
    run = without_applicants(forecast, rehearsal)
    prove every stage in 0..run.course.lanes.size {
      if not has_a_place_at(run, stage) { run.given(applied).workers() == run.workers() }
    } by {
      a_full_stage_lets_nobody_in(run, applied, stage)
    }
  }
}

proof fn a_full_stage_lets_nobody_in(run: Run, applied: [Int], stage: Size) {
  require has_no_applicants(run) and is_schedule(run.course, applied)
  require stage < run.course.lanes.size and not has_a_place_at(run, stage)
  claim run.given(applied).workers() == run.workers()

  deadline = run.course.deadline(stage)
  prove every day in 0..=deadline {
    run.given(applied).seen(stage, day) == run.seen(stage, day)
  } by {
    applicants_are_seen_last(run, applied, stage, day)
    totals_only_grow(run, stage, deadline, run.course.start_day)
    if day < deadline { totals_only_grow(run, stage, day, deadline - 1) }
  }

  feeding_one_stage_is_enough(run.given(applied), run.applied, stage)
  more_applicants_never_hurt(run, applied)
}

// Applicants make no difference to a stage's arrivals until all who were in line have reached it.
proof fn applicants_arrive_last(run: Run, applied: [Int], stage: Int, day: Int) {
  require has_no_applicants(run) and is_schedule(run.course, applied)
  require 0 <= stage <= run.course.lanes.size and 0 <= day <= run.course.start_day
  claim run.given(applied).arrived(stage, day) >= run.arrived(stage, day)
  claim run.given(applied).arrived(stage, day) == run.arrived(stage, day)
    or run.arrived(stage, day) == run.arrived(stage, run.course.start_day)
  decreases (2 * stage, day + 1)

  if stage > 0 and day >= run.course.lanes[stage - 1].wait {
    (wait, start_day) = (run.course.lanes[stage - 1].wait, run.course.start_day)
    applicants_are_seen_last(run, applied, stage - 1, day - wait)
    totals_only_grow(run, stage - 1, day - wait, start_day - wait)
    totals_only_grow(run, stage - 1, start_day - wait, start_day)
    more_people_never_pass_fewer(
      run.decks[stage - 1],
      run.rehearsal,
      run.seen(stage - 1, day - wait),
      run.given(applied).seen(stage - 1, day - wait),
    )
  }
}

// Nor to how many it sees, until it has seen all of those and has a slot to spare.
proof fn applicants_are_seen_last(run: Run, applied: [Int], stage: Int, day: Int) {
  require has_no_applicants(run) and is_schedule(run.course, applied)
  require 0 <= stage < run.course.lanes.size and 0 <= day <= run.course.start_day

  spec lane = run.course.lanes[stage]
  claim run.given(applied).seen(stage, day) >= run.seen(stage, day)
  claim if run.given(applied).seen(stage, day) > run.seen(stage, day) {
    run.seen(stage, day) == lane.waiting + run.arrived(stage, run.course.start_day)
      and run.seen(stage, day) - run.seen(stage, day - 1) < max(lane.slots[day], 1)
  }

  decreases (2 * stage + 1, day + 1)

  applicants_arrive_last(run, applied, stage, day)
  totals_only_grow(run, stage, day, run.course.start_day)
  if day > 0 { applicants_are_seen_last(run, applied, stage, day - 1) }
}

proof fn an_empty_funnel_has_a_place(run: Run) {
  require has_no_applicants(run)
  claim if run.course.can_finish(0, 0) and every lane in run.course.lanes { lane.waiting == 0 } {
    has_a_place(run)
  }

  if run.course.can_finish(0, 0) and every lane in run.course.lanes { lane.waiting == 0 } {
    prove every stage in 0..run.course.lanes.size { has_a_place_at(run, stage) } by {
      deadline = run.course.deadline(stage)
      nobody_is_made_up(run, 0, stage, deadline)
    }
  }
}
