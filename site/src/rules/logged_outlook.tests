// The answer for a plan that has a log.
import ./cases {
  log_day, march, small_plan_after_february, small_plan_checked, small_plan_oriented,
  warehouse_after_a_day, warehouse_after_three_days,
}
import ./course { Course, date_on }
import ./intake { Intake, flood, nobody }
import ./log { Entry, Results }
import ./outlook { Needs, Outlook, look_ahead }
import ./outset { Outset }
import ./plain_log { typed_by_hand }
import ./plan { Group, Plan, Stage }
import ./preview { Preview }
import ./rule_helpers { calendar, outlook_on, outset_on }
import ./samples { Sketch, daily_stage, january, large_plan, on_monday, week_plan, with_log }
import ./standing { Mistake, counted }

test "logging the warehouse's first day brings its order back within reach" {
  plan = warehouse_after_a_day()
  expect outlook_on(march(2), Plan { ..plan, log: [] }).best_chance == 69
  outlook = outlook_on(march(2), plan)
  expect outlook.best_chance == 97
  expect outlook.answer
    == :within_reach(Needs { intake: Intake { pace: 34, total: 169 }, by: march(8), chance: 90 })
}

test "a stage may see people whose wait isn't over, but no more than it had" {
  plan = warehouse_after_three_days(41)
  expect look_ahead(plan, march(4))
    == :mistaken(plan, Mistake { date: march(3), stage: 1, seen: 47, had: 46 })
  outlook = outlook_on(march(4), warehouse_after_three_days(40))
  expect outlook.suggested == Intake { pace: 27, total: 80 }
}

test "logged people who can't finish aren't counted, and the rest keep to a stage's capacity" {
  (plan, seen, workers) = each(
    (small_plan_checked(), [4, 4], 8),
    (small_plan_oriented(), [2, 4], 14),
    (small_plan_after_february(), [4, 4], 88),
  )
  schedule = calendar(outlook_on(march(4), plan)).schedule
  expect schedule.stages[1].days[..2].map(day => day.seen) == seen and schedule.workers == workers
}

test "an entry for a later date changes nothing, though recruiting begins later still" {
  var plan = Plan { ..warehouse_after_a_day(), recruit_from: march(2) }
  plan.stages[0].groups = [Group { people: 5, wait_ends: march(1), has_passed: true }]
  expect outlook_on(date_on(march(1), -1), plan).outset == Outset.as_typed(plan, march(2))
}

// A fix's plan differs from the one that was typed by hand, so this has just what it changes.
fn advice(outlook: Outlook) -> Text {
  match outlook.answer {
    :within_reach(needs) => "{needs.intake.pace} {needs.intake.total} {needs.chance}"
    :out_of_reach(remedies) => remedies
      .map(it => {
        limits = it.plan.stages.map(stage => "{stage.capacity else 0}").join(",")
        "{limits} {it.plan.start_date} {it.plan.workers}"
      })
      .join("; ")
  }
}

// Any entry for today is put off until tomorrow, so that it doesn't count.
fn with_today_blank(plan: Plan) -> Plan {
  log = plan.log.map(it => if it.date == january(4) {
    Entry { ..it, date: january(5) }
  } else {
    it
  })

  Plan { ..plan, log }
}

test "while today is blank, the course is the one for the same people typed in by hand" (
  sketch: Sketch,
  seed: u16,
) {
  plan = with_today_blank(with_log(sketch.plan(), seed))
  if counted(plan, january(4)).is_empty() { return }

  outset = outset_on(january(4), plan)
  typed = typed_by_hand(plan, january(4))
  expect Course.of(plan, outset) == Course.of(typed, on_monday(typed))
}

test "so are the answer, the fixes and the calendar, for plans of a real size" {
  set_time_limit(2m)
  seed = each(0..15)
  plan = with_today_blank(with_log(large_plan(seed), seed))
  logged = outlook_on(january(4), plan)
  typed = outlook_on(january(4), typed_by_hand(plan, january(4)))
  expect advice(logged) == advice(typed) and calendar(logged) == calendar(typed)
  expect (logged.last_date, logged.holdup, logged.curve)
    == (typed.last_date, typed.holdup, typed.curve)
}

test "the most people that can be entered all start, from long lines and a thousand groups" {
  set_time_limit(2m)
  has_passed = each(true, false)
  groups = List.filled(10, Group { people: 999, wait_ends: january(1), has_passed })
  stages = List.filled_by(8, id => Stage { ..daily_stage(id), waiting: 999, groups })
  var plan = Plan { ..week_plan(stages), hired: 999, start_date: date_on(january(4), 120) }
  for day in -120..0 {
    results = List.filled_by(8, at => Results { passed: 160 - at, to_come: 1 })
    log_day(edit plan, date_on(january(4), day), if day < -20 { 200 } else { 0 }, results)
  }

  outlook = outlook_on(january(4), plan)
  expect outlook.suggested == nobody
  expect Preview.of(plan, outlook.outset, flood).schedule.workers == 40_000 + 89 * 999
}
