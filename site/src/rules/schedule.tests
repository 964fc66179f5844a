import ./deck { even_decks }
import ./intake { steady }
import ./plan { Plan, Stage }
import ./samples { daily_stage, on_monday, week_plan }

test "a week of two stages, worked out by hand" {
  first = Stage { ..daily_stage(1), pass_rate: 50, wait: 1 }
  second = Stage { ..daily_stage(2), pass_rate: 75, wait: 3, capacity: 4, waiting: 2 }
  plan = Plan { ..week_plan([first, second]), hired: 1, no_show_rate: 20 }
  schedule = Schedule.of(Course.of(plan, on_monday(plan)), even_decks(plan), steady(12))

  expect schedule.applied == [12, 12, 12, 12, 0, 0, 0, 0]
  expect schedule.stages[1].days.map(day => day.seen) == [2, 4, 4, 4, 4, 4, 4, 0]
  expect schedule.stages[1].days.map(day => day.line) == [0, 2, 4, 6, 8, 4, 0, 0]

  // The eight who are seen on the last two days are too late.
  expect schedule.stages.map(row => (row.seen, row.passed)) == [(48, 24), (18, 14)]
  expect (schedule.ready, schedule.workers) == (15, 12)
}
