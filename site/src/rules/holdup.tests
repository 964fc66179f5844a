import ./deck { shuffled_decks }
import ./plan { Stage, Workers }
import ./samples { daily_stage, january, week_plan }

fn holdup_of(stages: List<Stage>, workers: Workers = 40) -> Holdup {
  order = Plan { ..week_plan(stages), workers }
  find_holdup(order, january(4), shuffled_decks(order))
}

test "the full stage isn't always the one with the smallest capacity" {
  // The first sees 70 and passes about 21, which is well under the 42 that the second could see.
  first = Stage { ..daily_stage(1), capacity: 10, pass_rate: 30 }
  expect holdup_of([first, Stage { ..daily_stage(2), capacity: 6 }]) == :full(0, 70)
}

test "a big stage that's seldom open can be the full one" {
  weekly = Stage { ..daily_stage(2), capacity: 30, weekdays: [:friday] }
  expect holdup_of([Stage { ..daily_stage(1), capacity: 9 }, weekly]) == :full(1, 30)
}

test "when two tight stages hide each other, a roomy one isn't blamed" {
  roomy = Stage { ..daily_stage(1), capacity: 50 }
  tight = Stage { ..daily_stage(2), capacity: 2 }
  expect holdup_of([roomy, tight, Stage { ..tight, id: 3 }]) == :full(1, 14)
}

test "when time is too short, a stage's closed days count along with its wait" {
  // The first applicant reaches the second stage on Thursday, and it doesn't open until Tuesday.
  weekly = Stage { ..daily_stage(2), wait: 1, weekdays: [:tuesday] }
  expect holdup_of([Stage { ..daily_stage(1), wait: 3 }, weekly]) == :too_slow(1, 6)
}

test "when no capacity would do, the stage that passes the fewest is named" {
  first = Stage { ..daily_stage(1), pass_rate: 3, capacity: 5 }
  expect holdup_of([first, Stage { ..daily_stage(2), pass_rate: 2 }]) == :too_strict(1)
}
