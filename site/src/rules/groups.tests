import ./plain { workers_one_by_one }
import ./plan { Stage }
import ./samples { Day, GroupSketch, Sketch, daily_stage, january, week_plan }

test "a group is too late just when it would add no worker, with no limits and no luck" (
  sketch: Sketch,
  at: Day,
  added: GroupSketch,
) {
  plan = sketch.sure_plan().without_limits()
  stage = at % plan.stages.size
  var joined = copy plan
  joined.stages[stage].groups.push(added.group())
  expect is_too_late(joined, stage, added.group(), january(4))
    == (workers_one_by_one(joined, []) == workers_one_by_one(plan, []))
}

test "a wait that ended long ago is no head start, once the days have gone by" {
  plan = week_plan([daily_stage(1), Stage { ..daily_stage(2), wait: 3 }])
  group = Group { people: 1, wait_ends: january(1) }
  expect not is_too_late(plan, 0, group, january(8)) and is_too_late(plan, 0, group, january(9))
  expect not is_too_late(plan, 1, group, january(11)) and is_too_late(plan, 1, group, january(12))
}

test "a group can be dated at the very end of the calendar" {
  last = Date.of(9999, 12, 31) else panic("that's a date")
  plan = Plan { ..week_plan([daily_stage(1), daily_stage(2)]), start_date: last }
  expect is_too_late(plan, 0, Group { people: 1, wait_ends: last }, january(4))
  expect not is_too_late(plan, 1, Group { people: 1, wait_ends: last }, january(4))
}
