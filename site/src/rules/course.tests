import ./examples
import ./plain_log { typed_by_hand }
import ./plan { Weekday, workweek }
import ./rule_helpers { outset_on }
import ./samples { Sketch, daily_stage, january, on_monday, week_plan, with_log, with_today_blank }
import ./standing { counted }

fn deadlines(plan: Plan) -> List<Int> {
  course = Course.of(plan, on_monday(plan))
  List.filled_by(plan.stages.size, stage => course.deadline(stage))
}

test "a stage has no slots on its closed days, on a day off or on the start date" {
  stage = Stage { ..daily_stage(1), capacity: 6, weekdays: workweek }
  plan = Plan { ..week_plan([stage]), days_off: [january(6)] }
  expect Course.of(plan, on_monday(plan)).lanes[0].slots == [6, 6, 0, 6, 6, 0, 0, 0]
}

test "a stage is open on just its own weekday, across a leap day" {
  // February 28, 2028 is a Monday.
  monday = Date.of(2028, 2, 28) else panic("that's a date")
  at = each(0..7)
  stage = Stage { ..daily_stage(1), capacity: 1, weekdays: [Weekday.all[at]] }
  plan = Plan { ..week_plan([stage]), start_date: Date.of(2028, 3, 6) else panic("so is that") }
  expect Course.of(plan, Outset.as_typed(plan, monday)).lanes[0].slots
    == List.filled_by(8, day => Size(if day == at { 1 } else { 0 }))
}

test "the warehouse's deadlines go back from its last orientation" {
  // That's Thursday the 21st. A check takes four days, and the Sunday before is closed, so the last
  // check is on Friday the 15th. The interview and the call are each two days earlier.
  expect deadlines(examples.warehouse(january(4))) == [7, 9, 11, 17]
}

test "a wait may end on the start date, but not after it" {
  expect deadlines(week_plan([Stage { ..daily_stage(1), wait: 7 }])) == [0]
  expect deadlines(week_plan([Stage { ..daily_stage(1), wait: 8 }])) == [-1]
}

test "stages with no wait can all happen on the day before the start" {
  expect deadlines(week_plan([daily_stage(1), daily_stage(2)])) == [6, 6]
}

test "a stage's places begin when someone can reach it, which is at once if it has a line" {
  // The first interviews are on Wednesday, and the last on the Wednesday after, at 20 a day.
  var plan = examples.warehouse(january(4))
  expect Course.of(plan, on_monday(plan)).places_in_time(1) == 120
  plan.stages[1].waiting = 50
  expect Course.of(plan, on_monday(plan)).places_in_time(1) == 160
}

test "while today is blank, the course is the one for the same people typed in by hand" (
  sketch: Sketch,
  seed: u16,
) {
  plan = with_today_blank(with_log(sketch.plan(), seed))
  if counted(plan, january(4)).is_empty() { return }

  outset = outset_on(january(4), plan)
  typed = typed_by_hand(plan, january(4))
  expect Course.of(plan, outset) == Course.of(typed, on_monday(typed))
}
