// Small plans for the tests to share.
import time { Date }
import ./plan { Plan, Stage, Weekday }

// In January 2027, the Mondays are the 4th, 11th, 18th and 25th.
pub fn january(day: Int) -> Date { Date.of(2027, 1, day) else panic("January has 31 days") }

pub fn daily_stage(id: Int) -> Stage {
  Stage { id, name: "Stage {id}", pass_rate: 100, wait: 0, weekdays: Weekday.all.map(it => it) }
}

// An order for 10 workers, a week after recruiting begins on Monday the 4th.
pub fn week_plan(stages: List<Stage>) -> Plan {
  Plan {
    workers: 10,
    recruit_from: january(4),
    start_date: january(11),
    confidence: 90,
    no_show_rate: 0,
    stages,
  }
}
