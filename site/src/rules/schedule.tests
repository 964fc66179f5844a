import ./cases { log_day }
import ./deck { even_decks }
import ./intake { steady }
import ./log { Results }
import ./plain { workers_one_by_one }
import ./plain_log { seen_on, typed_by_hand }
import ./plan { Group, Plan, Stage }
import ./rule_helpers { outset_on }
import ./samples { Day, Sketch, daily_stage, january, on_monday, week_plan, with_log }

test "a week of two stages, worked out by hand" {
  first = Stage { ..daily_stage(1), pass_rate: 50, wait: 1 }
  second = Stage { ..daily_stage(2), pass_rate: 75, wait: 3, capacity: 4, waiting: 2 }
  plan = Plan { ..week_plan([first, second]), hired: 1, no_show_rate: 20 }
  schedule = Schedule.of(Course.of(plan, on_monday(plan)), even_decks(plan), steady(12))

  expect schedule.applied == [12, 12, 12, 12, 0, 0, 0, 0]
  expect schedule.stages[1].days.map(day => day.seen) == [2, 4, 4, 4, 4, 4, 4, 0]
  expect schedule.stages[1].days.map(day => day.line) == [0, 2, 4, 6, 8, 4, 0, 0]

  // The eight who are seen on the last two days are too late.
  expect schedule.stages[1].days.map(day => day.is_late) == List.filled_by(8, day => day >= 5)
  expect schedule.stages.map(row => (row.seen, row.passed)) == [(48, 24), (18, 14)]
  expect (schedule.ready, schedule.workers) == (15, 12)
}

fn run(plan: Plan, pace: Day) -> Schedule {
  Schedule.of(Course.of(plan, outset_on(january(4), plan)), even_decks(plan), steady(pace))
}

test "the workers are those found by following each person" (sketch: Sketch, seed: u16, pace: Day) {
  plan = with_log(sketch.plan(), seed)
  already = plan.log.first_where(entry => entry.date == january(4))?.applicants else 0
  applied_on = january(4).through(plan.start_date).flat_map(date => {
    asked = if date == january(4) { max(pace - already, 0) } else { pace }
    List.filled(if plan.is_open(plan.stages[0], date) { asked } else { 0 }, date.day - 4)
  })

  typed = typed_by_hand(plan, january(4))
  expect run(plan, pace).workers
    == workers_one_by_one(typed, applied_on, seen_today: seen_on(plan, january(4)))
}

test "logging today just as it was planned leaves nothing to do today, and changes no later day" (
  sketch: Sketch,
  pace: Day,
) {
  var plan = sketch.sure_plan()
  planned = run(plan, pace)
  results = planned.stages.map(row => Results { passed: row.days[0].seen })

  // A group whose result is to come can't be taken in the log, though the calendar counts on it.
  for edit stage in plan.stages {
    stage.groups = stage.groups.map(group => Group { ..group, has_passed: true })
  }

  log_day(edit plan, january(4), planned.applied[0], results)
  rest = run(plan, pace)
  expect rest.workers == planned.workers and rest.applied == [0] + planned.applied[1..]
  for at, row in rest.stages {
    expect row.days.map(day => day.seen) == [0] + planned.stages[at].days[1..].map(day => day.seen)
  }
}
