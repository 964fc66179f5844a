import ./cases {
  log_day, march, small_plan, small_plan_begun, warehouse_after_a_day, warehouse_after_three_days,
}
import ./examples { Example }
import ./log { Results }
import ./plain { chance_by_tossing_coins }
import ./plain_log { typed_by_hand }
import ./plan { Group, Stage }
import ./preview { Preview }
import ./rule_helpers { calendar, outlook_on }
import ./samples {
  Sketch, daily_stage, january, large_plan, large_plans, on_monday, week_plan, with_log,
  with_today_blank,
}
import ./tally { Tally }

test "the answer says when the last applicant is needed, which may be before the last day" {
  outlook = outlook_on(january(1), week_plan([daily_stage(1)]))
  expect outlook.answer
    == :within_reach(Needs { intake: Intake { pace: 2, total: 10 }, by: january(8), chance: 100 })
  expect outlook.last_date == january(10) and outlook.holdup is none
}

test "days that have gone by aren't planned for" {
  outlook = outlook_on(january(9), week_plan([daily_stage(1)]))
  expect outlook.outset.date == january(9) and outlook.suggested == Intake { pace: 5, total: 10 }
}

test "the start date has to be from 1 to 120 days after recruiting begins" {
  plan = week_plan([daily_stage(1)])
  expect look_ahead(plan, january(10)) is :ready(_)
  expect look_ahead(plan, january(11)) == :start_too_soon
  expect look_ahead(Plan { ..plan, start_date: date_on(january(4), 120) }, january(4)) is :ready(_)
  expect look_ahead(Plan { ..plan, start_date: date_on(january(4), 121) }, january(4))
    == :start_too_far
}

test "an order that's out of reach is shown at the pace that keeps its full stage busy" {
  stages: List<Stage> = [daily_stage(1), Stage { ..daily_stage(2), capacity: 3 }]
  outlook = outlook_on(january(4), Plan { ..week_plan(stages), workers: 30 })
  expect outlook.answer is :out_of_reach(_) and outlook.best_chance == 0
  expect outlook.holdup == :full(1, 21) and outlook.suggested.pace == 3
}

test "no day can help once the people in line have taken every place" {
  waiting = each(13, 14)
  plan = week_plan([daily_stage(1), Stage { ..daily_stage(2), capacity: 2, waiting }])
  expect (outlook_on(january(4), plan).last_date is none) == (waiting == 14)
}

test "logging the warehouse's first day brings its order back within reach" {
  plan = warehouse_after_a_day()
  expect outlook_on(march(2), Plan { ..plan, log: [] }).best_chance == 69
  outlook = outlook_on(march(2), plan)
  expect outlook.best_chance == 97
  expect outlook.answer
    == :within_reach(Needs { intake: Intake { pace: 34, total: 169 }, by: march(8), chance: 90 })
}

test "a stage may see people whose wait isn't over, but no more than it had" {
  plan = warehouse_after_three_days(41)
  expect look_ahead(plan, march(4))
    == :mistaken(plan, Mistake { date: march(3), stage: 1, seen: 47, had: 46 })
  outlook = outlook_on(march(4), warehouse_after_three_days(40))
  expect outlook.suggested == Intake { pace: 27, total: 80 }
}

test "an entry for a later date changes nothing, though recruiting begins later still" {
  var plan = Plan { ..warehouse_after_a_day(), recruit_from: march(2) }
  plan.stages[0].groups = [Group { people: 5, wait_ends: march(1), has_passed: true }]
  expect outlook_on(date_on(march(1), -1), plan).outset == Outset.as_typed(plan, march(2))
}

test "three applicants today leave one to come today, and four tomorrow" {
  outlook = outlook_on(march(1), small_plan_begun(3))
  expect outlook.answer
    == :within_reach(Needs { intake: Intake { pace: 4, total: 5 }, by: march(2), chance: 100 })
  expect calendar(outlook).schedule.applied[..3] == [1, 4, 0]
}

test "six who passed today leave two for tomorrow, and the same is asked once it comes" {
  (today, applied) = each((1, [0, 2]), (2, [2, 0]))
  outlook = outlook_on(march(today), small_plan_begun(6, passed: 6))
  expect outlook.answer
    == :within_reach(Needs { intake: Intake { pace: 2, total: 2 }, by: march(2), chance: 100 })
  expect calendar(outlook).schedule.applied[..2] == applied
}

test "a mistake in today's entry leaves no answer" {
  plan = small_plan_begun(6, passed: 7)
  expect look_ahead(plan, march(1))
    == :mistaken(plan, Mistake { date: march(1), stage: 0, seen: 7, had: 6 })
}

test "the warehouse's first 20 applicants come off its total and off today's pace" {
  var plan = examples.warehouse(march(1))
  log_day(edit plan, march(1), 20, [])
  outlook = outlook_on(march(1), plan)
  expect outlook.answer
    == :within_reach(Needs { intake: Intake { pace: 34, total: 184 }, by: march(8), chance: 90 })
  expect outlook.best_chance == 97 and calendar(outlook).schedule.applied[..2] == [14, 34]
}

test "today's people who can't finish are counted as that, and not toward the order" {
  var plan = Plan { ..small_plan(), workers: 6 }
  for (day, count) in [(1, 6), (2, 0), (3, 5)] {
    log_day(edit plan, march(day), count, [Results { passed: count }])
  }

  expect Tally.of(plan, march(3))?.too_late() == 5
  outlook = outlook_on(march(3), plan)
  expect outlook.answer == :within_reach(Needs { intake: nobody, by: none, chance: 100 })
  expect calendar(outlook).schedule.workers == 6
  expect outlook_on(march(3), Plan { ..plan, workers: 7 }).ceiling == 0
}

test "a stage's places today aren't used twice, whatever became of those it saw" {
  // Orientation has Thursday and Friday left, for a line of 20.
  (results, seen, workers) = each(
    (Results { passed: 3 }, [1, 4], 8),
    (Results { passed: 1, failed: 2, to_come: 1 }, [0, 4], 6),
    (Results { passed: 6 }, [0, 4], 10),
  )
  var plan = Plan { ..small_plan(), workers: 11 }
  plan.stages[1].waiting = 20
  log_day(edit plan, march(4), none, [Results {}, results])
  outlook = outlook_on(march(4), plan)
  expect outlook.holdup == :full(1, seen.sum()) and outlook.best_chance == 0
  expect calendar(outlook).schedule.stages[1].days[..2].map(day => day.seen) == seen
  expect calendar(outlook).schedule.workers == workers
}

test "the 20,000 that the page plans for are on top of today's, even on the last day" {
  set_time_limit(2m)

  // Today's applicants have all failed, so the same number are needed as before they came.
  var plan = Plan { ..small_plan().without_limits(), workers: 178, recruit_from: march(2) }
  plan.stages[0].pass_rate = 1
  :within_reach(before) = outlook_on(march(2), plan).answer else panic("20,000 are enough")
  log_day(edit plan, march(2), 999, [Results { failed: 999 }])
  :within_reach(after) = outlook_on(march(2), plan).answer else panic("they still are")
  expect after.intake == Intake { pace: before.intake.total + 999, total: before.intake.total }
  expect after.intake.pace > 20_000
}

fn expect_its_advice_holds_up(plan: Plan) {
  :ready(outlook) = look_ahead(plan, january(4)) else return
  preview = Preview.of(plan, on_monday(plan), outlook.suggested)
  match outlook.answer {
    :within_reach(needs) => {
      expect preview.chance == needs.chance and preview.schedule.applied.sum() == needs.intake.total
      if needs.by is some(by) { expect outlook.last_date is some(last) and by <= last }
    }
    :out_of_reach(remedies) => for remedy in remedies {
      expect outlook_on(january(4), remedy.plan).answer is :within_reach(_)
    }
  }
}

test "whatever the plan, its answer or each remedy holds up when it's tried" (sketch: Sketch) {
  set_time_limit(5m)
  expect_its_advice_holds_up(sketch.plan())
}

test "on plans of a real size, the answer or each remedy holds up when it's tried" {
  set_time_limit(2m)
  expect_its_advice_holds_up(large_plans(each(0..30))[each(0, 1)])
}

// A fix's plan differs from the one that was typed by hand, so this has just what it changes.
fn advice(outlook: Outlook) -> Text {
  match outlook.answer {
    :within_reach(needs) => "{needs.intake.pace} {needs.intake.total} {needs.chance}"
    :out_of_reach(remedies) => remedies
      .map(it => {
        limits = it.plan.stages.map(stage => "{stage.capacity else 0}").join(",")
        "{limits} {it.plan.start_date} {it.plan.workers}"
      })
      .join("; ")
  }
}

test "while today is blank, a log gets the answer, fixes and calendar of its people typed by hand" {
  set_time_limit(2m)
  seed = each(0..15)
  plan = with_today_blank(with_log(large_plan(seed), seed))
  logged = outlook_on(january(4), plan)
  typed = outlook_on(january(4), typed_by_hand(plan, january(4)))
  expect advice(logged) == advice(typed) and calendar(logged) == calendar(typed)
  expect (logged.last_date, logged.holdup, logged.curve)
    == (typed.last_date, typed.holdup, typed.curve)
}

// Thousands apply, and lines form at the second stage.
fn crowded_plan() -> Plan {
  var plan = Example.drivers.plan(january(4))
  (plan.stages[0].pass_rate, plan.stages[1].capacity, plan.stages[2].waiting) = (9, 16, 30)
  Plan { ..plan, confidence: 70, days_off: [january(18)] }
}

// Some of these are ahead of the applicants, some are among them, and one is too late.
fn warehouse_with_groups() -> Plan {
  var plan = Plan { ..Example.warehouse.plan(january(4)), workers: 60 }
  plan.stages[0].groups = [Group { people: 30, wait_ends: january(5) }]
  plan.stages[2].groups = [
    Group { people: 12, wait_ends: january(7), has_passed: true },
    Group { people: 15, wait_ends: january(19) },
    Group { people: 40, wait_ends: january(22) },
  ]

  plan
}

test "the calendar's applicants have the chance that's shown, if each tosses a coin" {
  set_time_limit(2m)
  plans =
    Example.all.map(example => example.plan(january(4))) + [crowded_plan(), warehouse_with_groups()]
  plan = plans[each(0..6)]
  preview = Preview.of(plan, on_monday(plan), outlook_on(january(4), plan).suggested)
  expect chance_by_tossing_coins(plan, preview.schedule.applied)
    .is_near(F64(preview.filled) / F64(rehearsals), 0.02)
}

test "the largest plan that the fields allow can be worked out" {
  set_time_limit(2m)
  stages = List.filled_by(8, id => Stage { ..daily_stage(id), waiting: 999 })
  plan = Plan {
    ..week_plan(stages),
    workers: 500,
    hired: 999,
    start_date: date_on(january(4), 120),
  }

  expect outlook_on(january(4), plan).suggested == nobody
  expect Preview.of(plan, on_monday(plan), flood).schedule.workers == 20_000 + 9 * 999
}

test "a plan with the most groups, at their largest, can be worked out" {
  set_time_limit(2m)
  groups = List.filled_by(10, at => Group { people: 999, wait_ends: january(3 * at + 1) })
  stages = List.filled_by(8, id => Stage { ..daily_stage(id), waiting: 999, groups })
  plan = Plan { ..week_plan(stages), hired: 999, start_date: date_on(january(4), 120) }
  expect outlook_on(january(4), plan).suggested == nobody
  expect Preview.of(plan, on_monday(plan), flood).schedule.workers == 20_000 + 89 * 999
}

test "the most people that can be entered all start, from long lines and a thousand groups" {
  set_time_limit(2m)
  has_passed = each(true, false)
  groups = List.filled(10, Group { people: 999, wait_ends: january(1), has_passed })
  stages = List.filled_by(8, id => Stage { ..daily_stage(id), waiting: 999, groups })
  var plan = Plan { ..week_plan(stages), hired: 999, start_date: date_on(january(4), 120) }
  for day in -120..0 {
    results = List.filled_by(8, at => Results { passed: 160 - at, to_come: 1 })
    log_day(edit plan, date_on(january(4), day), if day < -20 { 200 } else { 0 }, results)
  }

  outlook = outlook_on(january(4), plan)
  expect outlook.suggested == nobody
  expect Preview.of(plan, outlook.outset, flood).schedule.workers == 40_000 + 89 * 999
}
