// Plans for the tests to share.
import random
import time { Date }
import ./course { date_on }
import ./log { Entry, Results }
import ./outset { Outset }
import ./plan { Group, NoShowRate, Plan, Stage, Weekday, workweek }

// In January 2027, the Mondays are the 4th, 11th, 18th and 25th.
pub fn january(day: Int) -> Date { Date.of(2027, 1, day) else panic("January has 31 days") }

pub fn daily_stage(id: Int) -> Stage {
  Stage { id, name: "Stage {id}", pass_rate: 100, wait: 0, weekdays: Weekday.all.map(it => it) }
}

// An order for 10 workers, a week after recruiting begins on Monday the 4th.
pub fn week_plan(stages: List<Stage>) -> Plan {
  Plan {
    workers: 10,
    recruit_from: january(4),
    start_date: january(11),
    confidence: 90,
    no_show_rate: 0,
    stages,
  }
}

// Planning begins on Monday the 4th, with the people who were typed in.
pub fn on_monday(plan: Plan) -> Outset { Outset.as_typed(plan, january(4)) }

// The same, once each stage has seen some people that day.
pub fn later_on_monday(plan: Plan, seen_today: [Int]) -> Outset {
  var outset = on_monday(plan)
  for at in plan.positions() { outset.stages[at].seen_today = seen_today.get(at) else 0 }

  outset
}

pub type Day = Int where 0 <= it <= 20
type Few = Int where 0 <= it <= 12
type Places = Int where 1 <= it <= 9
type ShortWait = Int where 0 <= it <= 3

// What a generated plan is made from. The numbers are small, so that lines form and time runs out.
pub data Sketch {
  first: StageSketch,
  others: List<StageSketch>,
  days_cut: Day,
  day_off: Day,
  hired: Few,
}

pub data StageSketch {
  fail_rate: NoShowRate,
  wait: ShortWait,
  capacity: Places?,
  waiting: Few,
  closed: List<Weekday>,
  groups: List<GroupSketch>,
}

// A wait can end before recruiting begins, or after the start date.
type GroupDay = Int where -2 <= it <= 22

pub data GroupSketch { others: Few, day: GroupDay, has_passed: Bool }

pub fn GroupSketch.group(self) -> Group {
  Group { people: 1 + @others, wait_ends: january(4 + @day), has_passed: @has_passed }
}

fn StageSketch.stage(self, id: Int) -> Stage {
  open = Weekday.all.filter(weekday => not @closed.has(weekday))
  Stage {
    ..daily_stage(id),
    pass_rate: 100 - @fail_rate,
    wait: @wait,
    capacity: @capacity.map(places => places),
    weekdays: if open.is_empty() { [:friday] } else { open },
    waiting: @waiting,
    groups: @groups[..min(@groups.size, 2)].map(sketch => sketch.group()),
  }
}

pub fn Sketch.plan(self) -> Plan {
  var stages: List<Stage> = [@first.stage(0)]
  for other in @others[..min(@others.size, 3)] { stages.push(other.stage(stages.size)) }

  Plan {
    ..week_plan(stages),
    start_date: january(24 - @days_cut),
    no_show_rate: 20,
    hired: @hired,
    days_off: [january(4 + @day_off)],
  }
}

// The same plan with no luck in it, so that a test can know the exact answer.
pub fn Sketch.sure_plan(self) -> Plan {
  plan = @plan()
  Plan {
    ..plan,
    no_show_rate: 0,
    stages: plan.stages.map(stage => Stage { ..stage, pass_rate: 100 }),
  }
}

// A plan of a real size, whose stages often pass so few that 20,000 applicants aren't enough.
pub fn large_plan(seed: Int) -> Plan {
  var rng = random.new(seed)
  stages = List.filled_by(rng.between(1, 5), id => Stage {
    ..daily_stage(id),
    pass_rate: if rng.chance(0.35) { rng.between(1, 12) } else { rng.between(30, 100) },
    wait: rng.below(5),
    capacity: if rng.chance(0.55) { none } else { rng.between(1, [9, 60, 999][rng.below(3)]) },
    weekdays: if rng.chance(0.8) { workweek } else { [Weekday.all[rng.below(7)]] },
    waiting: if rng.chance(0.8) { 0 } else { rng.below(200) },
  })

  Plan {
    ..week_plan(stages),
    workers: rng.between(1, 500),
    start_date: january(rng.between(12, 31)),
    confidence: rng.between(50, 99),
    no_show_rate: if rng.chance(0.8) { rng.below(30) } else { rng.between(90, 99) },
    hired: rng.below(20),
  }
}

pub fn without_groups(plan: Plan) -> Plan {
  Plan { ..plan, stages: plan.stages.map(stage => Stage { ..stage, groups: [] }) }
}

// A plan of a real size as it is, and then with groups.
pub fn large_plans(seed: Int) -> List<Plan> {
  [large_plan(seed), with_groups(large_plan(seed), seed)]
}

// The same plan, with people partway through some of its waits.
pub fn with_groups(plan: Plan, seed: Int) -> Plan {
  var rng = random.new(seed), changed = copy plan
  for edit stage in changed.stages {
    stage.groups = List.filled_by(rng.below(4), _ => Group {
      people: rng.between(1, plan.workers),
      wait_ends: date_on(january(4), rng.between(-2, plan.start_date.day)),
      has_passed: rng.chance(0.4),
    })
  }

  changed
}

// The same plan, with a log of some of the days up to Monday the 4th. Each stage sees no more than
// it has, unless `slips` is above 0, which is the chance that it sees too many.
pub fn with_log(plan: Plan, seed: Int, slips: F64 = 0.0) -> Plan {
  var rng = random.new(seed), log = List<Entry>()
  var ready = plan.stages.map(stage => Int(stage.waiting)) + [0]
  for at, stage in plan.stages {
    ready[at + 1] += stage.groups.filter(group => group.has_passed).sum(group => group.people)
  }

  for day in -5..=0 {
    if rng.chance(0.3) { continue }
    applicants = rng.below(15)
    ready[0] += applicants
    var stages = List<Results>()
    for at in 0..plan.stages.size {
      most = max(ready[at], 0)
      seen = if rng.chance(slips) { most + 1 } else { min(rng.below(14), most) }
      failed = rng.below(seen / 2 + 1)
      to_come = rng.below((seen - failed) / 2 + 1)
      passed = seen - failed - to_come
      ready[at] -= seen
      ready[at + 1] += passed
      stages.push(Results { passed, failed, to_come: if to_come == 0 { none } else { to_come } })
    }

    log.push(Entry { date: date_on(january(4), day), applicants, stages })
  }

  Plan { ..plan, log }
}

// Any entry for today is put off until tomorrow, so that it doesn't count.
pub fn with_today_blank(plan: Plan) -> Plan {
  log = plan.log.map(it => if it.date == january(4) {
    Entry { ..it, date: january(5) }
  } else {
    it
  })

  Plan { ..plan, log }
}
