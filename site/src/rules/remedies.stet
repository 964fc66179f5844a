// Changes that would bring an order within reach. Each is rehearsed before it's offered.
import time { Date }
import ./course { max_days }
import ./deck { Deck }
import ./forecast { Forecast }
import ./holdup { fullest_stage }
import ./plan { Plan, max_capacity, weekday_of, workweek }
import ./search { least }

pub type RemedyKind = more_capacity | later_start | smaller_order

// `plan` is the whole plan, with the change made.
pub data Remedy { key kind: RemedyKind, plan: Plan }

pub fn find_remedies(plan: Plan, first_date: Date, decks: [Deck]) -> List<Remedy> {
  RemedyKind.all.filter_map(kind => {
    changed = try match kind {
      :more_capacity => with_more_capacity(plan, first_date, decks)
      :later_start => with_later_start(plan, first_date, decks)
      :smaller_order => with_smaller_order(plan, first_date, decks)
    }

    if works(changed, first_date, decks) { Remedy { kind, plan: changed } } else { none }
  })
}

fn works(plan: Plan, first_date: Date, decks: [Deck]) -> Bool {
  Forecast.of(plan, first_date, decks).is_reachable()
}

// Lifts the tightest limits until the order is within reach, and then brings each of them back down
// as far as it will go.
fn with_more_capacity(plan: Plan, first_date: Date, decks: [Deck]) -> Plan? {
  if not works(plan.without_limits(), first_date, decks) { return none }

  var changed = plan, lifted = List<Size>()
  while not works(changed, first_date, decks) {
    stage = try fullest_stage(changed, first_date, decks)
    changed = changed.with_capacity(stage, none)
    lifted.push(stage)
  }

  for stage in lifted.reversed() {
    now = try plan.stages[stage].capacity
    extra = try least(
      max_capacity - now,
      extra => works(changed.with_capacity(stage, now + extra), first_date, decks),
    )
    changed = changed.with_capacity(stage, now + extra)
  }

  changed
}

// A warehouse may not take people on at the weekend, so only weekdays are offered.
fn with_later_start(plan: Plan, first_date: Date, decks: [Deck]) -> Plan? {
  dates = List
    .filled_by(max_days + 1, day => first_date.plus_days(day))
    .filter_map(date => date)
    .filter(date => date > plan.start_date and workweek.has(weekday_of(date)))
  if dates.is_empty() { return none }

  at = try least(
    dates.size - 1,
    at => works(Plan { ..plan, start_date: dates[at] }, first_date, decks),
  )
  Plan { ..plan, start_date: dates[at] }
}

fn with_smaller_order(plan: Plan, first_date: Date, decks: [Deck]) -> Plan? {
  cut = try least(
    plan.workers - 1,
    cut => works(Plan { ..plan, workers: plan.workers - cut }, first_date, decks),
  )
  Plan { ..plan, workers: plan.workers - cut }
}
