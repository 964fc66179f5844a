import random
import ./course { date_on }
import ./deck { even_decks, shuffled_decks }
import ./plan { Stage }
import ./samples { Day, Sketch, daily_stage, january, large_plans, on_monday, week_plan }

fn remedies_for(plan: Plan) -> List<Remedy> {
  find_remedies(plan, on_monday(plan), shuffled_decks(plan))
}

test "each remedy is the smallest change of its kind" {
  // Two a day for seven days is 14. It takes 5 a day to see 29, or else 15 days.
  plan = Plan { ..week_plan([Stage { ..daily_stage(1), capacity: 2 }]), workers: 29 }
  expect remedies_for(plan) == [
    Remedy { kind: :more_capacity, plan: plan.with_capacity(0, 5) },
    Remedy { kind: :later_start, plan: Plan { ..plan, start_date: january(19) } },
    Remedy { kind: :smaller_order, plan: Plan { ..plan, workers: 14 } },
  ]
}

test "every stage that's too tight is raised, and no other" {
  stages = List.filled_by(3, at => Stage { ..daily_stage(at), capacity: [2, 9, 3][at] })
  remedies = remedies_for(Plan { ..week_plan(stages), workers: 28 })
  expect remedies[0].plan.stages.map(stage => stage.capacity else 0) == [4, 9, 4]
}

test "when nobody can finish, only a later start helps, and it isn't at the weekend" {
  // The first applicant would be ready on Saturday the 16th.
  remedies = remedies_for(week_plan([Stage { ..daily_stage(1), wait: 12 }]))
  expect remedies.map(remedy => (remedy.kind, remedy.plan.start_date))
    == [(:later_start, january(18))]
}

test "a later start is the first weekday that works and isn't taken off" (
  sketch: Sketch,
  size: Day,
  days_off: List<Day>,
) {
  set_time_limit(3m)
  var plan = Plan { ..sketch.sure_plan(), workers: 1 + 5 * size }
  plan.days_off.extend(days_off.map(day => date_on(plan.start_date, day)))
  decks = even_decks(plan)
  if works(plan, on_monday(plan), decks) { return }

  first = plan.start_date.through(date_on(january(4), max_days)).first_where(date => {
    date.weekday() <= 5
      and not plan.days_off.has(date)
      and works(Plan { ..plan, start_date: date }, on_monday(plan), decks)
  })

  offered = find_remedies(plan, on_monday(plan), decks).first_where(it => it.kind == :later_start)
  expect offered.map(remedy => remedy.plan.start_date) == first
}

// The furthest that each kind of remedy can go. Day 120 is a Tuesday.
fn largest_change(plan: Plan, kind: RemedyKind) -> Plan {
  match kind {
    :more_capacity => plan.without_limits()
    :later_start => Plan { ..plan, start_date: date_on(january(4), max_days) }
    :smaller_order => Plan { ..plan, workers: 1 }
  }
}

// Each way of going one step less far than a remedy does.
fn smaller_changes(plan: Plan, remedy: Remedy) -> List<Plan> {
  changed = remedy.plan
  match remedy.kind {
    :more_capacity => plan.positions()
      .filter(at => changed.stages[at].capacity != plan.stages[at].capacity)
      .map(at => changed.with_capacity(at, (changed.stages[at].capacity else max_capacity + 1) - 1))
    :later_start => {
      days_back = if weekday_of(changed.start_date) == :monday { 3 } else { 1 }
      [Plan { ..changed, start_date: date_on(changed.start_date, -days_back) }]
    }
    :smaller_order => [Plan { ..changed, workers: changed.workers + 1 }]
  }
}

test "on plans of a real size, each kind is offered if it can work, and goes no further than it must" {
  set_time_limit(3m)
  plan = large_plans(each(0..60))[each(0, 1)]
  decks = shuffled_decks(plan)
  if works(plan, on_monday(plan), decks) { return }

  remedies = find_remedies(plan, on_monday(plan), decks)
  expect remedies.map(remedy => remedy.kind)
    == RemedyKind.all.filter(kind => works(largest_change(plan, kind), on_monday(plan), decks))
  for remedy in remedies {
    expect smaller_changes(plan, remedy)
      .all(smaller => not works(smaller, on_monday(smaller), decks))
  }
}

// An order that takes a few more a day at each of three stages, any of which can make up for
// another.
fn tight_plan(seed: Int) -> Plan {
  var rng = random.new(seed)
  stages = List.filled_by(3, id => Stage {
    ..daily_stage(id),
    pass_rate: rng.between(60, 100),
    wait: rng.below(2),
    capacity: rng.between(2, 6),
  })

  Plan { ..week_plan(stages), workers: rng.between(8, 16) }
}

fn largest_raise(before: Plan, after: Plan) -> F64 {
  shares = before.positions().map(at => {
    F64(after.stages[at].capacity else 1000) / F64(before.stages[at].capacity else 1000)
  })

  shares.max() else panic("a plan has a stage")
}

// Every limit goes as high as it can, while its raise stays under `share`.
fn raised_by_less_than(plan: Plan, share: F64) -> Plan {
  var raised = copy plan
  for edit stage in raised.stages {
    now = stage.capacity else continue
    while stage.capacity is some(capacity) and F64(capacity + 1) / F64(now) < share {
      stage.capacity = Capacity.of(capacity + 1)
    }
  }

  raised
}

test "no limits would do whose largest raise is smaller than the remedy's" {
  set_time_limit(3m)
  seed = each(0..60)
  plan = ([tight_plan(seed)] + large_plans(seed))[each(0..3)]
  decks = shuffled_decks(plan)
  if works(plan, on_monday(plan), decks) { return }

  raised = with_more_capacity(plan, on_monday(plan), decks) else return
  expect not works(raised_by_less_than(plan, largest_raise(plan, raised)), on_monday(plan), decks)
}
