// Changes that would bring an order within reach. Each is rehearsed before it's offered.
import ./compare { higher_limits_never_hurt, only_raises_capacities }
import ./course { max_days }
import ./deck { Deck }
import ./forecast { Forecast }
import ./outset { Outset }
import ./plan { Capacity, Plan, Stage, max_capacity, weekday_of, workweek }
import ./search { least }

part proofs/remedies

pub type RemedyKind = more_capacity | later_start | smaller_order

// `plan` is the whole plan, with the change made.
pub data Remedy { key kind: RemedyKind, plan: Plan }

// A click replaces the whole plan, so nothing else in it may differ.
pub spec fn Remedy.changes_only_what_it_says(self, before: Plan) -> Bool {
  match @kind {
    :more_capacity => only_raises_capacities(before, @plan)
    :later_start => @plan == Plan { ..before, start_date: @plan.start_date }
      and @plan.start_date > before.start_date
    :smaller_order =>
      @plan == Plan { ..before, workers: @plan.workers } and @plan.workers <= before.workers
  }
}

// Lifting a limit counts as raising it just past the largest.
const no_limit = max_capacity + 1

spec fn limit(plan: Plan, at: Size) -> Int { plan.stages[at].capacity else no_limit }

// Whether each raise, as a share of the limit before, is at most the largest that `other` makes.
spec fn raises_no_further(before: Plan, after: Plan, other: Plan) -> Bool {
  require after.stages.size == before.stages.size and other.stages.size == before.stages.size

  any largest in 0..before.stages.size {
    every at in 0..before.stages.size {
      limit(after, at) * limit(before, largest) <= limit(other, largest) * limit(before, at)
    }
  }
}

// Whether no other way of raising the limits would work with a smaller largest raise.
spec fn is_gentlest(before: Plan, after: Plan, outset: Outset, decks: [Deck]) -> Bool {
  after.stages.size == before.stages.size and every other: Plan {
    if only_raises_capacities(before, other) and works(other, outset, decks) {
      raises_no_further(before, after, other)
    }
  }
}

// Nobody is told to raise a limit further than any has to go, or to start when the site is shut.
pub spec fn Remedy.is_usable(self, before: Plan, outset: Outset, decks: [Deck]) -> Bool {
  match @kind {
    :more_capacity => is_gentlest(before, @plan, outset, decks)
    :later_start =>
      workweek.has(weekday_of(@plan.start_date)) and not before.days_off.has(@plan.start_date)
    :smaller_order => true
  }
}

pub fn find_remedies(plan: Plan, outset: Outset, decks: [Deck]) -> List<Remedy> {
  claim every remedy in result { remedy.changes_only_what_it_says(plan) }
  claim every remedy in result { Forecast.of(remedy.plan, outset, decks).is_reachable() }
  claim every remedy in result { remedy.is_usable(plan, outset, decks) }

  // If it's only the limits that are in the way, the page says how to raise them.
  claim if works(plan.without_limits(), outset, decks) {
    any remedy in result { remedy.kind == :more_capacity }
  }

  RemedyKind.all.filter_map(kind => {
    changed = try match kind {
      :more_capacity => with_more_capacity(plan, outset, decks)
      :later_start => with_later_start(plan, outset, decks)
      :smaller_order => with_smaller_order(plan, outset, decks)
    }

    if works(changed, outset, decks) { Remedy { kind, plan: changed } } else { none }
  })
}

fn works(plan: Plan, outset: Outset, decks: [Deck]) -> Bool {
  Forecast.of(plan, outset, decks).is_reachable()
}

// Raises every limit by the least share that works, and then brings each back down as far as it
// will go. One stays lifted if even the largest capacity is too small.
fn with_more_capacity(plan: Plan, outset: Outset, decks: [Deck]) -> Plan? {
  require outset.fits(plan) and decks.size == plan.stages.size + 1
  claim if result is some(changed) { only_raises_capacities(plan, changed) }
  claim (result is none) == not works(plan.without_limits(), outset, decks)
  claim if result is some(changed) { works(changed, outset, decks) }
  claim if result is some(changed) { is_gentlest(plan, changed, outset, decks) }

  share = try least(max_capacity * whole, share => works(raised_by(plan, share), outset, decks))
  var changed = raised_by(plan, share)

  // Lifted limits come down first, so that no other is lowered by counting on an endless one.
  for at in plan.positions().sorted_by(at => changed.stages[at].capacity is not none) {
    // It goes on working, and each limit stays between the plan's and its share.
    invariant only_raises_capacities(plan, changed) and works(changed, outset, decks)
    invariant only_raises_capacities(changed, raised_by(plan, share))

    now = plan.stages[at].capacity else continue
    extra = least(
      (changed.stages[at].capacity else max_capacity) - now,
      extra => works(changed.with_capacity(at, now + extra), outset, decks),
    ) else continue
    changed = changed.with_capacity(at, now + extra)
  }

  proof the_least_share_is_gentlest(plan, changed, share, outset, decks)
  changed
}

// A share is counted in millionths, which is fine enough to tell any two raises apart.
const whole = no_limit * no_limit

// Each limit is rounded down, and is lifted if it passes the largest.
fn raised_by(plan: Plan, share: Size) -> Plan {
  stages = plan.stages.map(stage => {
    now = stage.capacity else no_limit
    Stage { ..stage, capacity: Capacity.of(now + now * share / whole) }
  })

  Plan { ..plan, stages }
}

// A warehouse may not take people on at the weekend or on a day off, so those aren't offered.
fn with_later_start(plan: Plan, outset: Outset, decks: [Deck]) -> Plan? {
  dates = List
    .filled_by(max_days + 1, day => outset.date.plus_days(day))
    .filter_map(date => date)
    .filter(date => date > plan.start_date and workweek.has(weekday_of(date)))
    .filter(date => not plan.days_off.has(date))
  if dates.is_empty() { return none }

  at = try least(dates.size - 1, at => works(Plan { ..plan, start_date: dates[at] }, outset, decks))
  Plan { ..plan, start_date: dates[at] }
}

fn with_smaller_order(plan: Plan, outset: Outset, decks: [Deck]) -> Plan? {
  cut = try least(
    plan.workers - 1,
    cut => works(Plan { ..plan, workers: plan.workers - cut }, outset, decks),
  )
  Plan { ..plan, workers: plan.workers - cut }
}
