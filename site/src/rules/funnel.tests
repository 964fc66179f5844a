import ./deck { even_decks }
import ./outset { Crowd }
import ./plain { workers_one_by_one }
import ./plan { Plan, Stage }
import ./samples { Sketch, daily_stage, later_on_monday, on_monday, week_plan }

fn workers_from(plan: Plan, applied: [Int]) -> Int {
  workers(Course.of(plan, on_monday(plan)), even_decks(plan), 0, applied)
}

fn lane_with(slots: List<Size>) -> Lane {
  nobody: List<Crowd> = List.filled(slots.size, 0)
  Lane { slots, wait: 0, waiting: 0, undecided: nobody, cleared: nobody }
}

test "a line forms at a full stage, and is kept over a closed day" {
  lane = Lane { ..lane_with([4, 4, 0, 4, 4]), waiting: 1 }
  expect see(lane, [2, 9, 9, 9, 9]) == [3, 7, 7, 10, 10]
}

test "those seen today have taken its places, and none of tomorrow's" {
  (seen_today, expected) = each((3, [1, 5, 9]), (4, [0, 4, 8]), (7, [0, 4, 8]))
  expect see(Lane { ..lane_with([4, 4, 4]), seen_today }, [20, 20, 20]) == expected
}

test "those who pass arrive after the wait" {
  lane = Lane { ..lane_with([9, 9, 9, 9]), wait: 2 }
  expect hand_on(lane, Deck.even(50), 0, [4, 10, 12, 20]) == [0, 0, 2, 5]
}

test "a group goes on when its wait ends, at the pass rate unless it has passed" {
  lane = Lane { ..lane_with([9, 9, 9, 9]), wait: 2, undecided: [0, 6, 6, 6], cleared: [1, 1, 1, 8] }
  expect hand_on(lane, Deck.even(50), 0, [4, 10, 12, 20]) == [1, 4, 6, 16]
}

test "an applicant whose wait ends after the start date isn't counted" {
  plan = week_plan([Stage { ..daily_stage(1), wait: 3 }])
  expect workers_from(plan, [0, 0, 0, 0, 5, 5, 5, 5]) == 5
  expect workers_from(plan, [0, 0, 0, 0, 0, 5, 5, 5]) == 0
}

test "people who are already hired may not show up either" {
  plan = Plan { ..week_plan([daily_stage(1)]), hired: 10, no_show_rate: 25 }
  expect workers_from(plan, [10, 10, 10, 10, 10, 10, 10, 10]) == 15
}

test "the running totals agree with following each person" (
  sketch: Sketch,
  days: List<samples.Day>,
) {
  plan = sketch.plan()
  applied_on = days.flat_map(day => [Int(day), day, day])
  applied = List.filled_by(plan.start_date.day - 3, day => Int(applied_on.count(it => it <= day)))
  expect workers_from(plan, applied) == workers_one_by_one(plan, applied_on)
}

test "the running totals agree with following each person, once the stages have seen people today" (
  sketch: Sketch,
  days: List<samples.Day>,
  seen: List<samples.Day>,
) {
  (plan, seen_today) = (sketch.plan(), seen.map(count => count / 2))
  applied_on = days.flat_map(day => [0, Int(day), day])
  applied = List.filled_by(plan.start_date.day - 3, day => Int(applied_on.count(it => it <= day)))
  course = Course.of(plan, later_on_monday(plan, seen_today))
  expect workers(course, even_decks(plan), 0, applied)
    == workers_one_by_one(plan, applied_on, seen_today: seen_today)
}
