part of last_day

spec fn has_no_applicants(run: Run) -> Bool {
  run.is_whole() and every total in run.applied { total == 0 }
}

proof fn nobody_gets_in(forecast: Forecast, applied: [Int]) {
  require has_no_place_left(forecast) and is_schedule(forecast.course, applied)
  claim forecast.rehearse(applied) == forecast.turnouts(nobody)

  prove every rehearsal in 0..rehearsals {
    forecast.rehearse(applied)[rehearsal] == forecast.turnouts(nobody)[rehearsal]
  } by {
    run = without_applicants(forecast, rehearsal)
    applicants_stay_behind(run, applied, 0, 0)
    more_applicants_never_hurt(run, applied)
  }
}

// Applicants make no difference to a stage before the first of them could have got a spare slot.
proof fn applicants_stay_behind(run: Run, applied: [Int], stage: Int, day: Int) {
  require run.is_whole() and is_schedule(run.course, applied)
  require 0 <= stage <= run.course.lanes.size and day >= 0 and not gets_through(run, stage, day)

  spec (more, last) = (run.given(applied), min(day - 1, run.course.start_day))

  require every earlier in 0..=last {
    if stage < run.course.lanes.size {
      more.seen(stage, earlier) <= run.seen(stage, earlier)
    } else {
      more.arrived(stage, earlier) <= run.arrived(stage, earlier)
    }
  }

  claim more.workers() <= run.workers()

  decreases (run.course.lanes.size - stage, max(run.course.start_day + 1 - day, 0))

  (job, start_day) = (run.course.lanes.size, run.course.start_day)
  if stage == job {
    more_people_never_pass_fewer(
      run.decks[job],
      run.rehearsal,
      run.course.hired + more.arrived(job, start_day),
      run.course.hired + run.arrived(job, start_day),
    )
    return
  }

  lane = run.course.lanes[stage]
  if day <= start_day and run.seen(stage, day) - run.seen(stage, day - 1) >= lane.room(day) {
    applicants_stay_behind(run, applied, stage, day + 1)
  } else {
    next_day = day + lane.wait
    prove every earlier in 0..=min(next_day - 1, start_day) {
      more.arrived(stage + 1, earlier) <= run.arrived(stage + 1, earlier)
    } by {
      seeing_more_passes_more(more, run, stage, earlier, earlier)
    }

    applicants_stay_behind(run, applied, stage + 1, next_day)
  }
}

proof fn getting_through_is_finishing(run: Run, stage: Int, day: Int) {
  require run.is_whole() and 0 <= stage <= run.course.lanes.size and day >= 0
  claim if gets_through(run, stage, day) { run.course.can_finish(stage, day) }
  decreases (run.course.lanes.size - stage, max(run.course.start_day + 1 - day, 0))

  if day > run.course.start_day or stage == run.course.lanes.size { return }
  capacity_is_respected(run, stage, day)
  getting_through_is_finishing(run, stage + 1, day + run.course.lanes[stage].wait)
  getting_through_is_finishing(run, stage, day + 1)
}

proof fn an_empty_funnel_has_a_place(run: Run, stage: Int, day: Int) {
  require has_no_applicants(run) and is_empty(run.course)
  require 0 <= stage <= run.course.lanes.size and day >= 0 and run.course.can_finish(stage, day)
  claim gets_through(run, stage, day)
  decreases (run.course.lanes.size - stage, run.course.start_day - day)

  if stage == run.course.lanes.size { return }
  nobody_is_made_up(run, 0, stage, day)
  capacity_is_respected(run, stage, day)
  prove every earlier in 0..=run.course.lanes.size { run.course.on_their_way(earlier) == 0 }
  lane = run.course.lanes[stage]
  if lane.slots[day] > 0 {
    prove day + lane.wait <= run.course.deadline(stage + 1) by {
      prove day <= run.course.deadline(stage)
    }

    an_empty_funnel_has_a_place(run, stage + 1, day + lane.wait)
  } else {
    an_empty_funnel_has_a_place(run, stage, day + 1)
  }
}
