// The whole numbers on the calendar: one run of the funnel, day by day.
import ./course { Course, Lane }
import ./deck { Deck }
import ./funnel { hand_on, on_day, see }
import ./intake { Intake, is_recruiting_day }
import ./model { Run, capacity_is_respected }

// What one day of the calendar means for one stage.
pub data StageDay {
  // Those whom the log says it has already seen, which is only ever today, and those to be seen.
  logged: Int,
  seen: Int,
  // The whole day's slots, and those that were left to plan for.
  slots: Int,
  room: Int,
  // How many are still waiting when the day ends.
  line: Int,
  // Whether someone who's seen on this day, or is left in line, is too late to count.
  is_late: Bool,
  // How many in the stage's groups end their wait on this day, and whether that's too late.
  released: Int,
  is_release_late: Bool,
}

// Today can be full with nobody left to see, if the log has taken all its places.
pub fn StageDay.is_full(self) -> Bool { @slots > 0 and @seen == @room }

// The totals only have those who can count: the people whom the stage sees by its deadline, and
// those in its groups whose wait ends by the next one's. `passed` is out of both.
pub data StageRow { days: List<StageDay>, seen: Int, released: Int, passed: Int }

// These come first in the row, since it's too late on every day after them.
pub fn StageRow.days_in_time(self) -> List<StageDay> { @days.filter(day => not day.is_late) }

pub data Schedule {
  applied: List<Int>,
  stages: List<StageRow>,
  // Everyone who has passed every stage by the start date, and those of them who show up.
  ready: Int,
  workers: Int,
}

// This is the first rehearsal. With even decks, which the page uses here, they're all the same.
pub fn Schedule.of(course: Course, decks: [Deck], intake: Intake) -> Schedule {
  require decks.size == course.lanes.size + 1
  spec run = Run { course, decks, rehearsal: 0, applied: intake.applied(course) }
  claim result.shows(run)
  claim result.stages.size == course.lanes.size
  claim every at, row in result.stages { row.keeps_to(course.lanes[at]) }

  // No day asks for more than the pace, or for anyone who couldn't be seen or couldn't finish.
  claim every day, count in result.applied {
    0 <= count <= if is_recruiting_day(course, day) { intake.pace } else { 0 }
  }

  claim result.applied.sum() == run.applied[course.start_day]

  applied = intake.applied(course)
  var arrived = applied, stages = List<StageRow>()
  for at, lane in course.lanes {
    invariant every day, total in arrived { total == run.arrived(at, day) }
    invariant stages.size == at and every earlier, row in stages { row.shows(run, earlier) }

    seen = see(lane, copy arrived)
    prove every day in 0..seen.size { seen[day] == run.seen(at, day) }
    prove every day in 0..seen.size { on_day(seen, day) >= 0 } by {
      capacity_is_respected(run, at, day)
    }

    passed = hand_on(lane, decks[at], 0, seen)
    stages.push(StageRow.of(course, at, arrived, seen, passed))
    arrived = passed
  }

  ready = course.hired + arrived[course.start_day]
  Schedule {
    applied: each_day(applied),
    stages,
    ready,
    workers: decks[course.lanes.size].passes(0, ready),
  }
}

// The most people who apply, are seen or leave a stage's groups in time, on any day.
pub fn Schedule.busiest_day(self) -> Int {
  days = @stages.flat_map(row => row.days)
  released = days.filter(day => not day.is_release_late).map(day => day.released)
  (@applied + days.map(day => day.seen) + released).max() else 0
}

// Whether every number on the calendar is the model's.
pub spec fn Schedule.shows(self, run: Run) -> Bool {
  require run.is_whole()

  job = run.course.lanes.size
  @applied.size == run.applied.size
    and (every day, count in @applied {
      count == run.applied[day] - if day == 0 { 0 } else { run.applied[day - 1] }
    })
    and @stages.size == job
    and (every stage, row in @stages { row.shows(run, stage) })
    and @ready == run.course.hired + run.arrived(job, run.course.start_day)
    and @workers == run.workers()
}

spec fn StageRow.shows(self, run: Run, stage: Size) -> Bool {
  require run.is_whole() and stage < run.course.lanes.size

  lane = run.course.lanes[stage]
  (deadline, next_deadline) = (run.course.deadline(stage), run.course.deadline(stage + 1))
  @days.size == lane.slots.size
    and (every day, it in @days {
      it.seen == run.seen(stage, day) - run.seen(stage, day - 1)
        and it.logged == (if day == 0 { lane.seen_today } else { 0 })
        and it.slots == lane.slots[day]
        and it.room == lane.room(day)
        and it.line == lane.waiting + run.arrived(stage, day) - run.seen(stage, day)
        and it.released == lane.released_by(day) - lane.released_by(day - 1)
        and it.is_late == not run.course.can_finish(stage, day)
        and it.is_release_late == not run.course.can_finish(stage + 1, day)
    })
    and @seen == run.seen(stage, deadline)
    and @released == lane.released_by(next_deadline)
    and @passed == if next_deadline < 0 { 0 } else { run.arrived(stage + 1, next_deadline) }
}

spec fn StageRow.keeps_to(self, lane: Lane) -> Bool {
  @days.size == lane.slots.size
    and every day, it in @days { 0 <= it.seen <= lane.room(day) and it.line >= 0 }
}

fn StageRow.of(course: Course, at: Size, arrived: [Int], seen: [Int], passed: [Int]) -> StageRow {
  lane = course.lanes[at]
  (deadline, next_deadline) = (course.deadline(at), course.deadline(at + 1))
  StageRow {
    days: List.filled_by(seen.size, day => StageDay {
      logged: if day == 0 { lane.seen_today } else { 0 },
      seen: on_day(seen, day),
      slots: lane.slots[day],
      room: lane.room(day),
      line: lane.waiting + arrived[day] - seen[day],
      is_late: day > deadline,
      released: lane.released_by(day) - lane.released_by(day - 1),
      is_release_late: day > next_deadline,
    }),
    seen: if deadline < 0 { 0 } else { seen[deadline] },
    released: lane.released_by(next_deadline),
    passed: if next_deadline < 0 { 0 } else { passed[next_deadline] },
  }
}

fn each_day(totals: [Int]) -> List<Int> {
  claim result.size == totals.size and every day, count in result { count == on_day(totals, day) }
  claim result.sum() == (totals.last() else 0)

  var counts = List<Int>()
  for day in 0..totals.size { counts.push(on_day(totals, day)) }

  counts
}
