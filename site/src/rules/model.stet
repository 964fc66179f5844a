// The funnel as two formulas, and what follows from them. None of this runs. funnel.stet is proved
// to work out the same numbers.
import ./course { Course, endless }
import ./deck { Deck, Rehearsal, more_people_never_pass_fewer }
import ./outset { max_people }

// One rehearsal of a course. `applied` is the running total of applicants on each day.
pub spec data Run { course: Course, decks: [Deck], rehearsal: Rehearsal, applied: [Int] }

pub spec fn is_running_total(totals: [Int]) -> Bool {
  every later, total in totals {
    total >= 0 and every earlier in 0..later { totals[earlier] <= total }
  }
}

pub spec fn is_schedule(course: Course, applied: [Int]) -> Bool {
  applied.size == course.start_day + 1
    and is_running_total(applied)
    and every total in applied { total <= endless }
}

pub spec fn Run.is_whole(self) -> Bool {
  @decks.size == @course.lanes.size + 1 and is_schedule(@course, @applied)
}

// The same rehearsal with other applicants.
pub spec fn Run.given(self, applied: [Int]) -> Run { Run { ..self, applied } }

// How many have reached a stage by the end of a day. One past the last stage is the job itself.
pub spec fn Run.arrived(self, stage: Int, day: Int) -> Int {
  require @is_whole() and 0 <= stage <= @course.lanes.size and 0 <= day <= @course.start_day
  claim 0 <= result <= endless + 3 * stage * max_people
  decreases (2 * stage, day + 1)

  if stage == 0 { return @applied[day] }
  before = @course.lanes[stage - 1]
  drawing = @seen(stage - 1, max(day - before.wait, -1)) + before.undecided[day]
  @decks[stage - 1].passes(@rehearsal, drawing) + before.cleared[day]
}

// How many a stage has seen by the end of a day.
pub spec fn Run.seen(self, stage: Int, day: Int) -> Int {
  require @is_whole() and 0 <= stage < @course.lanes.size and -1 <= day <= @course.start_day
  claim 0 <= result <= endless + (3 * stage + 1) * max_people
  decreases (2 * stage + 1, day + 1)

  if day < 0 { return 0 }
  lane = @course.lanes[stage]
  min(lane.waiting + @arrived(stage, day), @seen(stage, day - 1) + lane.room(day))
}

pub spec fn Run.workers(self) -> Int {
  require @is_whole()

  job = @course.lanes.size
  @decks[job].passes(@rehearsal, @course.hired + @arrived(job, @course.start_day))
}

// How many have drawn a card at a stage by the end of a day, which they do as their wait ends.
pub spec fn Run.drawn(self, stage: Int, day: Int) -> Int {
  require @is_whole() and 0 <= stage < @course.lanes.size and 0 <= day <= @course.start_day

  lane = @course.lanes[stage]
  @seen(stage, max(day - lane.wait, -1)) + lane.undecided[day]
}

// This compares a day of one run with a day of another, or of the same one, that has the same luck.
pub proof fn seeing_more_passes_more(run: Run, other: Run, stage: Int, day: Int, other_day: Int) {
  require run.is_whole() and 0 <= stage < run.course.lanes.size and 0 <= day <= run.course.start_day
  require other.is_whole() and stage < other.course.lanes.size
  require 0 <= other_day <= other.course.start_day
  require other.decks == run.decks and other.rehearsal == run.rehearsal
  require run.drawn(stage, day) <= other.drawn(stage, other_day)
  require run.course.lanes[stage].cleared[day] <= other.course.lanes[stage].cleared[other_day]
  claim run.arrived(stage + 1, day) <= other.arrived(stage + 1, other_day)

  more_people_never_pass_fewer(
    run.decks[stage],
    run.rehearsal,
    run.drawn(stage, day),
    other.drawn(stage, other_day),
  )
}

// Each day, a stage sees a number of people from none up to the slots that are left.
pub proof fn capacity_is_respected(run: Run, stage: Int, day: Int) {
  require run.is_whole() and 0 <= stage < run.course.lanes.size and 0 <= day <= run.course.start_day
  claim 0 <= run.seen(stage, day) - run.seen(stage, day - 1) <= run.course.lanes[stage].room(day)
  decreases stage

  if stage > 0 and day > 0 {
    seen_on = day - run.course.lanes[stage - 1].wait
    if seen_on >= 0 { capacity_is_respected(run, stage - 1, seen_on) }
    seeing_more_passes_more(run, run, stage - 1, day - 1, day)
  }
}

pub proof fn totals_only_grow(run: Run, stage: Int, earlier: Int, later: Int) {
  require run.is_whole() and 0 <= stage <= run.course.lanes.size
  require 0 <= earlier <= later <= run.course.start_day
  claim run.arrived(stage, earlier) <= run.arrived(stage, later)
  claim if stage < run.course.lanes.size { run.seen(stage, earlier) <= run.seen(stage, later) }
  decreases later

  if earlier == later { return }
  totals_only_grow(run, stage, earlier, later - 1)
  if stage < run.course.lanes.size { capacity_is_respected(run, stage, later) }
  if stage > 0 {
    seeing_more_passes_more(run, run, stage - 1, later - 1, later)
  }
}

// Whether `more` has had at least as many applicants on every day from which one can finish.
pub spec fn keeps_up(course: Course, fewer: [Int], more: [Int]) -> Bool {
  require is_schedule(course, fewer) and is_schedule(course, more)

  every day in 0..=course.start_day {
    if course.can_finish(0, day) { fewer[day] <= more[day] }
  }
}

// Whether `other` has the same luck on a course that's as good, and brings the first stage all the
// people that it sees here, on every day that counts.
pub spec fn Run.is_fed_by(self, other: Run) -> Bool {
  require @is_whole() and other.is_whole()

  other.decks == @decks
    and other.rehearsal == @rehearsal
    and other.course.is_as_good_as(@course)
    and every day in 0..=@course.start_day {
      if @course.can_finish(0, day) {
        @seen(0, day) <= @course.lanes[0].waiting + other.applied[day]
      }
    }
}

proof fn arrivals_keep_up(run: Run, other: Run, stage: Int, day: Int) {
  require run.is_whole() and other.is_whole() and run.is_fed_by(other)
  require 0 < stage <= run.course.lanes.size and day >= 0 and run.course.can_finish(stage, day)
  claim run.arrived(stage, day) <= other.arrived(stage, day)
  decreases (2 * stage, day + 1)

  seen_on = day - run.course.lanes[stage - 1].wait
  if seen_on >= 0 { seen_keep_up(run, other, stage - 1, seen_on) }
  seeing_more_passes_more(run, other, stage - 1, day, day)
}

proof fn seen_keep_up(run: Run, other: Run, stage: Int, day: Int) {
  require run.is_whole() and other.is_whole() and run.is_fed_by(other)
  require 0 <= stage < run.course.lanes.size
  require day >= 0 and run.course.can_finish(stage + 1, day + run.course.lanes[stage].wait)
  claim run.seen(stage, day) <= other.seen(stage, day)
  decreases (2 * stage + 1, day + 1)

  if day > 0 { seen_keep_up(run, other, stage, day - 1) }
  if run.course.lanes[stage].slots[day] == 0 {
    capacity_is_respected(other, stage, day)
  } else {
    // Someone can finish from this day, so the line that was there from the first day counts.
    prove day <= run.course.deadline(stage)
    if stage > 0 { arrivals_keep_up(run, other, stage, day) }
  }
}

// People whom the first stage has no time to see add no workers.
pub proof fn feeding_the_first_stage_is_enough(run: Run, other: Run) {
  require run.is_whole() and other.is_whole() and run.is_fed_by(other)
  claim run.workers() <= other.workers()

  (job, start_day) = (run.course.lanes.size, run.course.start_day)
  arrivals_keep_up(run, other, job, start_day)
  more_people_never_pass_fewer(
    run.decks[job],
    run.rehearsal,
    run.course.hired + run.arrived(job, start_day),
    run.course.hired + other.arrived(job, start_day),
  )
}

pub proof fn more_applicants_never_hurt(run: Run, more: [Int]) {
  require run.is_whole()
    and is_schedule(run.course, more)
    and keeps_up(run.course, run.applied, more)
  claim run.workers() <= run.given(more).workers()

  feeding_the_first_stage_is_enough(run, run.given(more))
}

// However many apply on days from which they can't finish, the same number of workers start.
pub proof fn late_applicants_never_count(run: Run, other: [Int]) {
  require run.is_whole() and is_schedule(run.course, other)
  require every day in 0..=run.course.start_day {
    if run.course.can_finish(0, day) { run.applied[day] == other[day] }
  }

  claim run.workers() == run.given(other).workers()

  // Each schedule keeps up with the other, so neither can have more workers.
  more_applicants_never_hurt(run, other)
  more_applicants_never_hurt(run.given(other), run.applied)
}

// Each worker was already hired, was already in line, was in a group that could finish, or applied
// in time to.
pub proof fn workers_were_all_in_time(run: Run, in_time: Int) {
  require run.is_whole() and in_time >= 0
  require every day in 0..=run.course.start_day {
    if run.course.can_finish(0, day) { run.applied[day] <= in_time }
  }

  claim run.workers() <= run.course.hired + run.course.on_their_way(run.course.lanes.size) + in_time

  early = run.applied.map(total => min(total, in_time))
  late_applicants_never_count(run, early)
  nobody_is_made_up(run.given(early), in_time, run.course.lanes.size, run.course.start_day)
}

pub proof fn nobody_is_made_up(run: Run, applicants: Int, stage: Int, day: Int) {
  require run.is_whole() and applicants >= 0 and every total in run.applied { total <= applicants }
  require 0 <= stage <= run.course.lanes.size and day >= 0 and run.course.can_finish(stage, day)
  claim run.arrived(stage, day) <= applicants + run.course.on_their_way(stage)
  decreases (2 * stage, day + 1)

  if stage == 0 { return }
  seen_on = day - run.course.lanes[stage - 1].wait
  if seen_on >= 0 { nobody_else_is_seen(run, applicants, stage - 1, seen_on) }
}

proof fn nobody_else_is_seen(run: Run, applicants: Int, stage: Int, day: Int) {
  require run.is_whole() and applicants >= 0 and every total in run.applied { total <= applicants }
  require 0 <= stage < run.course.lanes.size
  require day >= 0 and run.course.can_finish(stage + 1, day + run.course.lanes[stage].wait)
  claim run.seen(stage, day)
    <= applicants + run.course.on_their_way(stage) + run.course.lanes[stage].waiting
  decreases (2 * stage + 1, day + 1)

  // An open stage sees no more than have reached it, and a closed one no more than the day before.
  if run.course.lanes[stage].slots[day] > 0 {
    nobody_is_made_up(run, applicants, stage, day)
  } else if day > 0 {
    nobody_else_is_seen(run, applicants, stage, day - 1)
  }
}
