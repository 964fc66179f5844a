import ./cases {
  march, small_plan_after_february, small_plan_checked, small_plan_oriented,
  warehouse_after_three_days,
}
import ./plain { workers_one_by_one }
import ./plain_log { typed_by_hand }
import ./samples { Sketch, january, with_log }

fn tally_on(today: Date, plan: Plan) -> Tally {
  Tally.of(plan, today) else panic("the log has no mistake")
}

// Each stage's line, wait and people who are too late, and then the totals.
fn read(plan: Plan) -> Text {
  tally = tally_on(march(4), plan)
  stages = tally.stages.map(it => "{it.in_line} {it.in_wait} {it.too_late}").join(", ")
  "{stages}; {tally.failed} failed and {tally.hired} hired of {tally.everyone()}"
}

test "the worked cases' people are where they should be" {
  expect read(warehouse_after_three_days())
    == "2 18 0, 14 11 0, 0 0 0, 0 0 0; 55 failed and 0 hired of 100"
  expect read(warehouse_after_three_days(40))
    == "2 3 0, 0 40 0, 0 0 0, 0 0 0; 55 failed and 0 hired of 100"
  expect read(small_plan_checked()) == "0 12 7, 6 0 0; 0 failed and 0 hired of 18"
  expect read(small_plan_oriented()) == "0 12 7, 2 0 0; 1 failed and 8 hired of 23"
  expect read(small_plan_after_february()) == "1800 180 1800, 20 0 0; 0 failed and 0 hired of 2000"
}

test "with no limits and no luck, everyone starts but those who failed or are too late" (
  sketch: Sketch,
  seed: u16,
) {
  plan = with_log(sketch.sure_plan().without_limits(), seed)
  tally = tally_on(january(4), plan)
  expect workers_one_by_one(typed_by_hand(plan, january(4)), [])
    == tally.everyone() - tally.failed - tally.too_late()
}
