// The answer for a plan that has an entry for today.
import ./cases { log_day, march, small_plan, small_plan_begun }
import ./course { Course }
import ./deck { even_decks }
import ./examples
import ./intake { Intake, nobody, steady }
import ./log { Results }
import ./outlook { Needs, look_ahead }
import ./plain { workers_one_by_one }
import ./plain_log { seen_on, typed_by_hand }
import ./plan { Group, Plan }
import ./preview { Preview }
import ./rule_helpers { calendar, outlook_on, outset_on }
import ./samples { Day, Sketch, january, with_log }
import ./schedule { Schedule }
import ./standing { Mistake }
import ./tally { Tally }

test "three applicants today leave one to come today, and four tomorrow" {
  outlook = outlook_on(march(1), small_plan_begun(3))
  expect outlook.answer
    == :within_reach(Needs { intake: Intake { pace: 4, total: 5 }, by: march(2), chance: 100 })
  expect calendar(outlook).schedule.applied[..3] == [1, 4, 0]
}

test "six who passed today leave two for tomorrow, and the same is asked once it comes" {
  (today, applied) = each((1, [0, 2]), (2, [2, 0]))
  outlook = outlook_on(march(today), small_plan_begun(6, passed: 6))
  expect outlook.answer
    == :within_reach(Needs { intake: Intake { pace: 2, total: 2 }, by: march(2), chance: 100 })
  expect calendar(outlook).schedule.applied[..2] == applied
}

test "a mistake in today's entry leaves no answer" {
  plan = small_plan_begun(6, passed: 7)
  expect look_ahead(plan, march(1))
    == :mistaken(plan, Mistake { date: march(1), stage: 0, seen: 7, had: 6 })
}

test "the warehouse's first 20 applicants come off its total and off today's pace" {
  var plan = examples.warehouse(march(1))
  log_day(edit plan, march(1), 20, [])
  outlook = outlook_on(march(1), plan)
  expect outlook.answer
    == :within_reach(Needs { intake: Intake { pace: 34, total: 184 }, by: march(8), chance: 90 })
  expect outlook.best_chance == 97 and calendar(outlook).schedule.applied[..2] == [14, 34]
}

test "today's people who can't finish are counted as that, and not toward the order" {
  var plan = Plan { ..small_plan(), workers: 6 }
  for (day, count) in [(1, 6), (2, 0), (3, 5)] {
    log_day(edit plan, march(day), count, [Results { passed: count }])
  }

  expect Tally.of(plan, march(3))?.too_late() == 5
  outlook = outlook_on(march(3), plan)
  expect outlook.answer == :within_reach(Needs { intake: nobody, by: none, chance: 100 })
  expect calendar(outlook).schedule.workers == 6
  expect outlook_on(march(3), Plan { ..plan, workers: 7 }).ceiling == 0
}

test "a stage's places today aren't used twice, whatever became of those it saw" {
  // Orientation has Thursday and Friday left, for a line of 20.
  (results, seen, workers) = each(
    (Results { passed: 3 }, [1, 4], 8),
    (Results { passed: 1, failed: 2, to_come: 1 }, [0, 4], 6),
    (Results { passed: 6 }, [0, 4], 10),
  )
  var plan = Plan { ..small_plan(), workers: 11 }
  plan.stages[1].waiting = 20
  log_day(edit plan, march(4), none, [Results {}, results])
  outlook = outlook_on(march(4), plan)
  expect outlook.holdup == :full(1, seen.sum()) and outlook.best_chance == 0
  expect calendar(outlook).schedule.stages[1].days[..2].map(day => day.seen) == seen
  expect calendar(outlook).schedule.workers == workers
}

test "today's pace holds, though the first stage has no places left today" {
  var plan = examples.warehouse(march(1))
  plan.stages[0].waiting = 20
  log_day(edit plan, march(1), 20, [Results { passed: 22, failed: 18 }])
  schedule = Preview.of(plan, outlook_on(march(1), plan).outset, steady(34)).schedule
  expect schedule.applied[..2] == [14, 34]
  expect schedule.stages[0].days[..2].map(day => day.seen) == [0, 40]
}

test "the 20,000 that the page plans for are on top of today's, even on the last day" {
  set_time_limit(2m)

  // Today's applicants have all failed, so the same number are needed as before they came.
  var plan = Plan { ..small_plan().without_limits(), workers: 178, recruit_from: march(2) }
  plan.stages[0].pass_rate = 1
  :within_reach(before) = outlook_on(march(2), plan).answer else panic("20,000 are enough")
  log_day(edit plan, march(2), 999, [Results { failed: 999 }])
  :within_reach(after) = outlook_on(march(2), plan).answer else panic("they still are")
  expect after.intake == Intake { pace: before.intake.total + 999, total: before.intake.total }
  expect after.intake.pace > 20_000
}

fn run(plan: Plan, pace: Day) -> Schedule {
  Schedule.of(Course.of(plan, outset_on(january(4), plan)), even_decks(plan), steady(pace))
}

test "the workers are those found by following each person" (sketch: Sketch, seed: u16, pace: Day) {
  plan = with_log(sketch.plan(), seed)
  already = plan.log.first_where(entry => entry.date == january(4))?.applicants else 0
  applied_on = january(4).through(plan.start_date).flat_map(date => {
    asked = if date == january(4) { max(pace - already, 0) } else { pace }
    List.filled(if plan.is_open(plan.stages[0], date) { asked } else { 0 }, date.day - 4)
  })

  typed = typed_by_hand(plan, january(4))
  expect run(plan, pace).workers
    == workers_one_by_one(typed, applied_on, seen_today: seen_on(plan, january(4)))
}

test "logging today just as it was planned leaves nothing to do today, and changes no later day" (
  sketch: Sketch,
  pace: Day,
) {
  var plan = sketch.sure_plan()
  planned = run(plan, pace)
  results = planned.stages.map(row => Results { passed: row.days[0].seen })

  // A group whose result is to come can't be taken in the log, though the calendar counts on it.
  for edit stage in plan.stages {
    stage.groups = stage.groups.map(group => Group { ..group, has_passed: true })
  }

  log_day(edit plan, january(4), planned.applied[0], results)
  rest = run(plan, pace)
  expect rest.workers == planned.workers and rest.applied == [0] + planned.applied[1..]
  for at, row in rest.stages {
    expect row.days.map(day => day.seen) == [0] + planned.stages[at].days[1..].map(day => day.seen)
  }
}
