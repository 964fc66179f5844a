// Small plans for the tests to share.
import time { Date }
import ./plan { NoShowRate, Plan, Stage, Weekday }

// In January 2027, the Mondays are the 4th, 11th, 18th and 25th.
pub fn january(day: Int) -> Date { Date.of(2027, 1, day) else panic("January has 31 days") }

pub fn daily_stage(id: Int) -> Stage {
  Stage { id, name: "Stage {id}", pass_rate: 100, wait: 0, weekdays: Weekday.all.map(it => it) }
}

// An order for 10 workers, a week after recruiting begins on Monday the 4th.
pub fn week_plan(stages: List<Stage>) -> Plan {
  Plan {
    workers: 10,
    recruit_from: january(4),
    start_date: january(11),
    confidence: 90,
    no_show_rate: 0,
    stages,
  }
}

pub type Day = Int where 0 <= it <= 20
type Few = Int where 0 <= it <= 12
type Places = Int where 1 <= it <= 9
type ShortWait = Int where 0 <= it <= 3

// What a generated plan is made from. The numbers are small, so that lines form and time runs out.
pub data Sketch {
  first: StageSketch,
  others: List<StageSketch>,
  days_cut: Day,
  day_off: Day,
  hired: Few,
}

pub data StageSketch {
  fail_rate: NoShowRate,
  wait: ShortWait,
  capacity: Places?,
  waiting: Few,
  closed: List<Weekday>,
}

fn StageSketch.stage(self, id: Int) -> Stage {
  open = Weekday.all.filter(weekday => not @closed.has(weekday))
  Stage {
    ..daily_stage(id),
    pass_rate: 100 - @fail_rate,
    wait: @wait,
    capacity: @capacity.map(places => places),
    weekdays: if open.is_empty() { [:friday] } else { open },
    waiting: @waiting,
  }
}

pub fn Sketch.plan(self) -> Plan {
  var stages: List<Stage> = [@first.stage(0)]
  for other in @others[..min(@others.size, 3)] { stages.push(other.stage(stages.size)) }

  Plan {
    ..week_plan(stages),
    start_date: january(24 - @days_cut),
    no_show_rate: 20,
    hired: @hired,
    days_off: [january(4 + @day_off)],
  }
}
