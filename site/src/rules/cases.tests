// The plans of the log's worked cases. March 1, 2027 is a Monday.
import time { Date }
import ./course { date_on }
import ./examples
import ./log { Count, Entry, Results }
import ./plan { Group, GroupSize, Plan, Stage }

pub fn march(day: Int) -> Date { Date.of(2027, 3, day) else panic("March has 31 days") }

// A group that has passed its stage.
pub fn passed(people: GroupSize, wait_ends: Date) -> Group {
  Group { people, wait_ends, has_passed: true }
}

// The stages that are left out are blank.
pub fn log_day(edit plan: Plan, date: Date, applicants: Count?, results: [Results]) {
  stages = plan.positions().map(at => copy results.get(at) else Results {})
  plan.log.push(Entry { date, applicants, stages })
}

pub fn warehouse_after_a_day() -> Plan {
  var plan = examples.warehouse(march(1))
  log_day(edit plan, march(1), 34, [Results { passed: 19, failed: 15 }])
  plan
}

pub fn warehouse_after_three_days(interviews_passed: Count = 11) -> Plan {
  var plan = warehouse_after_a_day()
  log_day(edit plan, march(2), 30, [Results { passed: 12, failed: 14 }])
  log_day(edit plan, march(3), 36, [
    Results { passed: 15, failed: 20, to_come: 3 },
    Results { passed: interviews_passed, failed: 6 },
  ])
  plan
}

pub fn small_plan() -> Plan {
  Plan {
    workers: 10,
    recruit_from: march(1),
    start_date: march(8),
    confidence: 90,
    no_show_rate: 0,
    stages: [
      Stage { id: 1, name: "Check", pass_rate: 100, wait: 3 },
      Stage { id: 2, name: "Orientation", pass_rate: 100, wait: 1, capacity: 4 },
    ],
  }
}

// An order for 8, with its first day logged.
pub fn small_plan_begun(applicants: Count, passed: Count? = none) -> Plan {
  var plan = Plan { ..small_plan(), workers: 8 }
  log_day(edit plan, march(1), applicants, [Results { passed }])
  plan
}

pub fn small_plan_checked() -> Plan {
  var plan = small_plan()
  for (day, count) in [(1, 6), (2, 5), (3, 7)] {
    log_day(edit plan, march(day), count, [Results { passed: count }])
  }

  plan
}

pub fn small_plan_oriented() -> Plan {
  var plan = Plan { ..small_plan_checked(), hired: 2 }
  plan.stages[1].waiting = 3
  plan.log[0].stages[1] = Results { passed: 2, failed: 1 }
  plan.log[2].stages[1] = Results { passed: 4 }
  plan
}

pub fn small_plan_after_february() -> Plan {
  var plan = Plan {
    ..small_plan(),
    recruit_from: date_on(march(1), -28),
    start_date: date_on(march(1), 35),
  }

  plan.stages[0].wait = 30
  for date in plan.recruit_from.through(date_on(march(1), -1)) {
    if date.weekday() <= 5 { log_day(edit plan, date, 100, [Results { passed: 10 }]) }
  }

  plan
}
