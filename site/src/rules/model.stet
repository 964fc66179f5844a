// The funnel as two formulas, and what follows from them. None of this runs. funnel.stet is proved
// to work out the same numbers.
import ./course { Course, endless, max_in_groups }
import ./deck { Deck, Rehearsal, more_people_never_pass_fewer }
import ./plan { max_waiting }

// One rehearsal of a course. `applied` is the running total of applicants on each day.
pub spec data Run { course: Course, decks: [Deck], rehearsal: Rehearsal, applied: [Int] }

pub spec fn is_running_total(totals: [Int]) -> Bool {
  every later, total in totals {
    total >= 0 and every earlier in 0..later { totals[earlier] <= total }
  }
}

pub spec fn is_schedule(course: Course, applied: [Int]) -> Bool {
  applied.size == course.start_day + 1
    and is_running_total(applied)
    and every total in applied { total <= endless }
}

pub spec fn Run.is_whole(self) -> Bool {
  @decks.size == @course.lanes.size + 1 and is_schedule(@course, @applied)
}

// The same rehearsal with other applicants.
pub spec fn Run.given(self, applied: [Int]) -> Run { Run { ..self, applied } }

// How many have reached a stage by the end of a day. One past the last stage is the job itself.
pub spec fn Run.arrived(self, stage: Int, day: Int) -> Int {
  require @is_whole() and 0 <= stage <= @course.lanes.size and 0 <= day <= @course.start_day
  claim 0 <= result <= endless + stage * (max_waiting + 2 * max_in_groups)
  decreases (2 * stage, day + 1)

  if stage == 0 { return @applied[day] }
  before = @course.lanes[stage - 1]
  drawing = @seen(stage - 1, max(day - before.wait, -1)) + before.undecided[day]
  @decks[stage - 1].passes(@rehearsal, drawing) + before.cleared[day]
}

// How many a stage has seen by the end of a day.
pub spec fn Run.seen(self, stage: Int, day: Int) -> Int {
  require @is_whole() and 0 <= stage < @course.lanes.size and -1 <= day <= @course.start_day
  claim 0 <= result <= endless + stage * (max_waiting + 2 * max_in_groups) + max_waiting
  decreases (2 * stage + 1, day + 1)

  if day < 0 { return 0 }
  lane = @course.lanes[stage]
  min(lane.waiting + @arrived(stage, day), @seen(stage, day - 1) + lane.slots[day])
}

pub spec fn Run.workers(self) -> Int {
  require @is_whole()

  job = @course.lanes.size
  @decks[job].passes(@rehearsal, @course.hired + @arrived(job, @course.start_day))
}

// How many have drawn a card at a stage by the end of a day, which they do as their wait ends.
pub spec fn Run.drawn(self, stage: Int, day: Int) -> Int {
  require @is_whole() and 0 <= stage < @course.lanes.size and 0 <= day <= @course.start_day

  lane = @course.lanes[stage]
  @seen(stage, max(day - lane.wait, -1)) + lane.undecided[day]
}

// This compares a day of one run with a day of another, or of the same one, that has the same luck.
pub proof fn seeing_more_passes_more(run: Run, other: Run, stage: Int, day: Int, other_day: Int) {
  require run.is_whole() and 0 <= stage < run.course.lanes.size and 0 <= day <= run.course.start_day
  require other.is_whole() and stage < other.course.lanes.size
  require 0 <= other_day <= other.course.start_day
  require other.decks == run.decks and other.rehearsal == run.rehearsal
  require run.drawn(stage, day) <= other.drawn(stage, other_day)
  require run.course.lanes[stage].cleared[day] <= other.course.lanes[stage].cleared[other_day]
  claim run.arrived(stage + 1, day) <= other.arrived(stage + 1, other_day)

  more_people_never_pass_fewer(
    run.decks[stage],
    run.rehearsal,
    run.drawn(stage, day),
    other.drawn(stage, other_day),
  )
}

// Each day, a stage sees a number of people from none up to its slots.
pub proof fn capacity_is_respected(run: Run, stage: Int, day: Int) {
  require run.is_whole() and 0 <= stage < run.course.lanes.size and 0 <= day <= run.course.start_day
  claim 0 <= run.seen(stage, day) - run.seen(stage, day - 1) <= run.course.lanes[stage].slots[day]
  decreases stage

  if stage > 0 and day > run.course.lanes[stage - 1].wait {
    seen_on = day - run.course.lanes[stage - 1].wait
    capacity_is_respected(run, stage - 1, seen_on)
    more_people_never_pass_fewer(
      run.decks[stage - 1],
      run.rehearsal,
      run.seen(stage - 1, seen_on - 1),
      run.seen(stage - 1, seen_on),
    )
  }
}

pub proof fn totals_only_grow(run: Run, stage: Int, earlier: Int, later: Int) {
  require run.is_whole() and 0 <= stage <= run.course.lanes.size
  require 0 <= earlier <= later <= run.course.start_day
  claim run.arrived(stage, earlier) <= run.arrived(stage, later)
  claim if stage < run.course.lanes.size { run.seen(stage, earlier) <= run.seen(stage, later) }
  decreases later

  if earlier == later { return }
  totals_only_grow(run, stage, earlier, later - 1)
  if stage < run.course.lanes.size { capacity_is_respected(run, stage, later) }
  if stage > 0 and later > run.course.lanes[stage - 1].wait {
    seen_on = later - run.course.lanes[stage - 1].wait
    more_people_never_pass_fewer(
      run.decks[stage - 1],
      run.rehearsal,
      run.seen(stage - 1, seen_on - 1),
      run.seen(stage - 1, seen_on),
    )
  }
}

// Whether `more` has had at least as many applicants on every day from which one can finish.
pub spec fn keeps_up(course: Course, fewer: [Int], more: [Int]) -> Bool {
  require is_schedule(course, fewer) and is_schedule(course, more)

  every day in 0..=course.start_day {
    if course.can_finish(0, day) { fewer[day] <= more[day] }
  }
}

// Whether `more` brings a stage all the people that it sees in `run`, on every day that counts.
pub spec fn Run.is_fed_by(self, more: [Int], stage: Int) -> Bool {
  require @is_whole() and is_schedule(@course, more) and 0 <= stage < @course.lanes.size

  every day in 0..=@course.start_day {
    if @course.can_finish(stage, day) {
      @seen(stage, day) <= @course.lanes[stage].waiting + @given(more).arrived(stage, day)
    }
  }
}

proof fn arrivals_keep_up(run: Run, more: [Int], fed: Int, stage: Int, day: Int) {
  require run.is_whole() and is_schedule(run.course, more)
  require 0 <= fed < stage <= run.course.lanes.size and run.is_fed_by(more, fed)
  require day >= 0 and run.course.can_finish(stage, day)
  claim run.arrived(stage, day) <= run.given(more).arrived(stage, day)
  decreases (2 * stage, day + 1)

  if day >= run.course.lanes[stage - 1].wait {
    seen_on = day - run.course.lanes[stage - 1].wait
    seen_keep_up(run, more, fed, stage - 1, seen_on)
    more_people_never_pass_fewer(
      run.decks[stage - 1],
      run.rehearsal,
      run.seen(stage - 1, seen_on),
      run.given(more).seen(stage - 1, seen_on),
    )
  }
}

proof fn seen_keep_up(run: Run, more: [Int], fed: Int, stage: Int, day: Int) {
  require run.is_whole() and is_schedule(run.course, more)
  require 0 <= fed <= stage < run.course.lanes.size and run.is_fed_by(more, fed)
  require day >= 0 and run.course.can_finish(stage + 1, day + run.course.lanes[stage].wait)
  claim run.seen(stage, day) <= run.given(more).seen(stage, day)
  decreases (2 * stage + 1, day + 1)

  if day > 0 { seen_keep_up(run, more, fed, stage, day - 1) }
  if run.course.lanes[stage].slots[day] == 0 {
    capacity_is_respected(run.given(more), stage, day)
  } else if stage > fed {
    arrivals_keep_up(run, more, fed, stage, day)
  }
}

// People whom a stage has no time to see add no workers.
pub proof fn feeding_one_stage_is_enough(run: Run, more: [Int], stage: Int) {
  require run.is_whole() and is_schedule(run.course, more)
  require 0 <= stage < run.course.lanes.size and run.is_fed_by(more, stage)
  claim run.workers() <= run.given(more).workers()

  (job, start_day) = (run.course.lanes.size, run.course.start_day)
  arrivals_keep_up(run, more, stage, job, start_day)
  more_people_never_pass_fewer(
    run.decks[job],
    run.rehearsal,
    run.course.hired + run.arrived(job, start_day),
    run.course.hired + run.given(more).arrived(job, start_day),
  )
}

pub proof fn more_applicants_never_hurt(run: Run, more: [Int]) {
  require run.is_whole()
    and is_schedule(run.course, more)
    and keeps_up(run.course, run.applied, more)
  claim run.workers() <= run.given(more).workers()

  feeding_one_stage_is_enough(run, more, 0)
}

// However many apply on days from which they can't finish, the same number of workers start.
pub proof fn late_applicants_never_count(run: Run, other: [Int]) {
  require run.is_whole() and is_schedule(run.course, other)
  require every day in 0..=run.course.start_day {
    if run.course.can_finish(0, day) { run.applied[day] == other[day] }
  }

  claim run.workers() == run.given(other).workers()

  // Each schedule keeps up with the other, so neither can have more workers.
  more_applicants_never_hurt(run, other)
  more_applicants_never_hurt(run.given(other), run.applied)
}

// Each worker was already hired, was already in line, or applied in time to finish.
pub proof fn workers_were_all_in_time(run: Run, in_time: Int) {
  require run.is_whole() and in_time >= 0
  require every day in 0..=run.course.start_day {
    if run.course.can_finish(0, day) { run.applied[day] <= in_time }
  }

  claim run.workers() <= run.course.hired + run.course.lanes.sum(lane => lane.waiting) + in_time

  early = run.applied.map(total => min(total, in_time))
  late_applicants_never_count(run, early)
  nobody_is_made_up(run.given(early), in_time, run.course.lanes.size, run.course.start_day)
}

pub proof fn nobody_is_made_up(run: Run, applicants: Int, stage: Int, day: Int) {
  require run.is_whole() and applicants >= 0 and every total in run.applied { total <= applicants }
  require 0 <= stage <= run.course.lanes.size and 0 <= day <= run.course.start_day
  claim run.arrived(stage, day) <= applicants + run.course.lanes[..stage].sum(lane => lane.waiting)
  decreases stage

  if stage > 0 and day >= run.course.lanes[stage - 1].wait {
    nobody_is_made_up(run, applicants, stage - 1, day - run.course.lanes[stage - 1].wait)
  }
}
