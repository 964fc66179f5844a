import ./examples { Example }
import ./plain { chance_by_tossing_coins }
import ./plan { Group, Stage }
import ./preview { Preview }
import ./rule_helpers { outlook_on }
import ./samples { Sketch, daily_stage, january, large_plans, on_monday, week_plan }

test "the answer says when the last applicant is needed, which may be before the last day" {
  outlook = outlook_on(january(1), week_plan([daily_stage(1)]))
  expect outlook.answer
    == :within_reach(Needs { intake: Intake { pace: 2, total: 10 }, by: january(8), chance: 100 })
  expect outlook.last_date == january(10) and outlook.holdup is none
}

test "days that have gone by aren't planned for" {
  outlook = outlook_on(january(9), week_plan([daily_stage(1)]))
  expect outlook.outset.date == january(9) and outlook.suggested == Intake { pace: 5, total: 10 }
}

test "the start date has to be from 1 to 120 days after recruiting begins" {
  plan = week_plan([daily_stage(1)])
  expect look_ahead(plan, january(10)) is :ready(_)
  expect look_ahead(plan, january(11)) == :start_too_soon
  expect look_ahead(Plan { ..plan, start_date: date_on(january(4), 120) }, january(4)) is :ready(_)
  expect look_ahead(Plan { ..plan, start_date: date_on(january(4), 121) }, january(4))
    == :start_too_far
}

test "an order that's out of reach is shown at the pace that keeps its full stage busy" {
  stages: List<Stage> = [daily_stage(1), Stage { ..daily_stage(2), capacity: 3 }]
  outlook = outlook_on(january(4), Plan { ..week_plan(stages), workers: 30 })
  expect outlook.answer is :out_of_reach(_) and outlook.best_chance == 0
  expect outlook.holdup == :full(1, 21) and outlook.suggested.pace == 3
}

test "no day can help once the people in line have taken every place" {
  waiting = each(13, 14)
  plan = week_plan([daily_stage(1), Stage { ..daily_stage(2), capacity: 2, waiting }])
  expect (outlook_on(january(4), plan).last_date is none) == (waiting == 14)
}

fn expect_its_advice_holds_up(plan: Plan) {
  :ready(outlook) = look_ahead(plan, january(4)) else return
  preview = Preview.of(plan, on_monday(plan), outlook.suggested)
  match outlook.answer {
    :within_reach(needs) => {
      expect preview.chance == needs.chance and preview.schedule.applied.sum() == needs.intake.total
      if needs.by is some(by) { expect outlook.last_date is some(last) and by <= last }
    }
    :out_of_reach(remedies) => for remedy in remedies {
      expect outlook_on(january(4), remedy.plan).answer is :within_reach(_)
    }
  }
}

test "whatever the plan, its answer or each remedy holds up when it's tried" (sketch: Sketch) {
  set_time_limit(5m)
  expect_its_advice_holds_up(sketch.plan())
}

test "so it does for plans of a real size" {
  set_time_limit(2m)
  expect_its_advice_holds_up(large_plans(each(0..30))[each(0, 1)])
}

// Thousands apply, and lines form at the second stage.
fn crowded_plan() -> Plan {
  var plan = Example.drivers.plan(january(4))
  (plan.stages[0].pass_rate, plan.stages[1].capacity, plan.stages[2].waiting) = (9, 16, 30)
  Plan { ..plan, confidence: 70, days_off: [january(18)] }
}

// Some of these are ahead of the applicants, some are among them, and one is too late.
fn warehouse_with_groups() -> Plan {
  var plan = Plan { ..Example.warehouse.plan(january(4)), workers: 60 }
  plan.stages[0].groups = [Group { people: 30, wait_ends: january(5) }]
  plan.stages[2].groups = [
    Group { people: 12, wait_ends: january(7), has_passed: true },
    Group { people: 15, wait_ends: january(19) },
    Group { people: 40, wait_ends: january(22) },
  ]

  plan
}

test "the calendar's applicants have the chance that's shown, if each tosses a coin" {
  set_time_limit(2m)
  plans =
    Example.all.map(example => example.plan(january(4))) + [crowded_plan(), warehouse_with_groups()]
  plan = plans[each(0..6)]
  preview = Preview.of(plan, on_monday(plan), outlook_on(january(4), plan).suggested)
  expect chance_by_tossing_coins(plan, preview.schedule.applied)
    .is_near(F64(preview.filled) / F64(rehearsals), 0.02)
}

test "the largest plan that the fields allow can be worked out" {
  set_time_limit(2m)
  stages = List.filled_by(8, id => Stage { ..daily_stage(id), waiting: 999 })
  plan = Plan {
    ..week_plan(stages),
    workers: 500,
    hired: 999,
    start_date: date_on(january(4), 120),
  }

  expect outlook_on(january(4), plan).suggested == nobody
  expect Preview.of(plan, on_monday(plan), flood).schedule.workers == 20_000 + 9 * 999
}

test "so can the most groups, at their largest" {
  set_time_limit(2m)
  groups = List.filled_by(10, at => Group { people: 999, wait_ends: january(3 * at + 1) })
  stages = List.filled_by(8, id => Stage { ..daily_stage(id), waiting: 999, groups })
  plan = Plan { ..week_plan(stages), hired: 999, start_date: date_on(january(4), 120) }
  expect outlook_on(january(4), plan).suggested == nobody
  expect Preview.of(plan, on_monday(plan), flood).schedule.workers == 20_000 + 89 * 999
}
