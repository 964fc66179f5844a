import random
import time
import ./course { date_on }
import ./deck { even_decks, shuffled_decks }
import ./intake { flood }
import ./plain { most_workers_on_average, workers_one_by_one }
import ./plan { Stage, Workers, workweek }
import ./samples {
  Day, Sketch, daily_stage, january, large_plans, later_on_monday, on_monday, week_plan,
}

fn holdup_of(stages: List<Stage>, workers: Workers = 40) -> Holdup? {
  order = Plan { ..week_plan(stages), workers }
  find_holdup(order, on_monday(order), shuffled_decks(order))
}

test "the full stage isn't always the one with the smallest capacity" {
  // The first sees 70 and passes about 21, which is well under the 42 that the second could see.
  first = Stage { ..daily_stage(1), capacity: 10, pass_rate: 30 }
  expect holdup_of([first, Stage { ..daily_stage(2), capacity: 6 }]) == :full(0, 70)
}

test "a big stage that's seldom open can be the full one" {
  weekly = Stage { ..daily_stage(2), capacity: 30, weekdays: [:friday] }
  expect holdup_of([Stage { ..daily_stage(1), capacity: 9 }, weekly]) == :full(1, 30)
}

test "when two tight stages hide each other, a roomy one isn't blamed" {
  roomy = Stage { ..daily_stage(1), capacity: 50 }
  tight = Stage { ..daily_stage(2), capacity: 2 }
  expect holdup_of([roomy, tight, Stage { ..tight, id: 3 }]) == :full(1, 14)
}

test "a roomy stage isn't blamed because bad luck there now and then leaves a place empty" {
  // The first stage passes about 77, and each of the others has 35 places. With an order for 30,
  // it's those places and the no-shows that keep the chance from 100%.
  roomy = Stage { ..daily_stage(1), capacity: 20, pass_rate: 55 }
  tight = Stage { ..daily_stage(2), capacity: 5 }
  stages: List<Stage> = [roomy, tight, Stage { ..tight, id: 3 }]
  plan = Plan { ..week_plan(stages), workers: each(50, 30), no_show_rate: 10, confidence: 80 }
  expect find_holdup(plan, on_monday(plan), shuffled_decks(plan)) == :full(1, 35)
}

test "one person in line doesn't give a stage places on days when nobody else can reach it" {
  // Applicants reach the second stage on Saturday, which leaves two days at 5 a day.
  waiting = each(0, 1)
  stages: List<Stage> = [
    Stage { ..daily_stage(1), wait: 5 },
    Stage { ..daily_stage(2), capacity: 5, waiting },
  ]

  expect holdup_of(stages, workers: 20) == :full(1, 10 + waiting)
}

test "when time is too short, a stage's closed days count along with its wait" {
  // The first applicant reaches the second stage on Thursday, and it doesn't open until Tuesday.
  weekly = Stage { ..daily_stage(2), wait: 1, weekdays: [:tuesday] }
  expect holdup_of([Stage { ..daily_stage(1), wait: 3 }, weekly]) == :too_slow(1, 6)
}

test "an empty stage isn't blamed when no one limit makes a difference" {
  // The three in line would all get through any one of the later stages. Through an early one and
  // then a late one only two do, and there are two of each.
  empty = Stage { ..daily_stage(1), capacity: 5, wait: 9 }
  early = Stage { ..daily_stage(2), capacity: 1, weekdays: [:monday, :wednesday, :thursday] }
  late = Stage { ..daily_stage(4), capacity: 1, weekdays: [:monday, :tuesday, :thursday] }
  stages: List<Stage> = [
    empty,
    Stage { ..early, waiting: 3 },
    Stage { ..early, id: 3 },
    late,
    Stage { ..late, id: 5 },
  ]
  expect holdup_of(stages, workers: 3) == :full(1, 3)
}

test "an empty stage isn't blamed when the stage with the line has used today's places" {
  // Lifting both of the later limits would let the three in line through, and lifting one wouldn't.
  empty = Stage { ..daily_stage(1), capacity: 5, wait: 9 }
  busy = Stage { ..daily_stage(2), capacity: 4, weekdays: [:monday] }
  plan = Plan {
    ..week_plan([empty, Stage { ..busy, waiting: 3 }, Stage { ..busy, id: 3 }]),
    workers: 3,
  }

  expect find_holdup(plan, later_on_monday(plan, [0, 4, 4]), shuffled_decks(plan)) == :full(1, 0)
}

test "a stage that has used the last day's places is full, and not slow" {
  seen = each(0, 3, 4, 9)
  plan = week_plan([Stage { ..daily_stage(1), capacity: 4, wait: 7 }])
  expect find_holdup(plan, later_on_monday(plan, [seen]), shuffled_decks(plan))
    == :full(0, max(4 - seen, 0))
}

test "when it only takes more applicants, the stage that passes the fewest is named" {
  first = Stage { ..daily_stage(1), pass_rate: 3 }
  expect holdup_of([first, Stage { ..daily_stage(2), pass_rate: 2 }]) == :too_strict(1)
}

test "a stage with too few places is named, even if lifting its limit wouldn't be enough" {
  first = Stage { ..daily_stage(1), pass_rate: 3, capacity: 5 }
  expect holdup_of([first, Stage { ..daily_stage(2), pass_rate: 2 }]) == :full(0, 35)
}

test "a stage that sees 26 people in three weeks is what stops an order for 300" {
  stages = List.filled_by(3, at => {
    Stage { ..daily_stage(at), pass_rate: [10, 20, 50][at], wait: 1, weekdays: workweek }
  })

  plan = Plan { ..week_plan(stages), workers: 300, no_show_rate: 15, start_date: january(25) }
  expect find_holdup(plan.with_capacity(1, 2), on_monday(plan), shuffled_decks(plan))
    == :full(1, 26)
  expect find_holdup(plan, on_monday(plan), shuffled_decks(plan)) == :too_strict(0)
}

test "the tighter stage is named, though 20,000 applicants would fill neither" {
  first = Stage { ..daily_stage(1), pass_rate: 1 }
  (roomy, tight) =
    (Stage { ..daily_stage(2), capacity: 60 }, Stage { ..daily_stage(3), capacity: 40 })
  expect holdup_of([first, roomy, tight], workers: 500) == :full(2, 280)
}

test "a stage isn't called full when more applicants would still get the order through it" {
  // The second stage's 196 places would do if they were all taken. About 200 of 20,000 applicants
  // reach it, and they'd do if it had no limit. It's the two together that fall short.
  stages: List<Stage> = [
    Stage { ..daily_stage(1), pass_rate: 1 },
    Stage { ..daily_stage(2), pass_rate: 50, capacity: 28 },
  ]

  plan = Plan { ..week_plan(stages), workers: 98, confidence: 50 }
  expect Forecast.of(plan.without_limits(), on_monday(plan), shuffled_decks(plan)).is_reachable()
  expect find_holdup(plan, on_monday(plan), shuffled_decks(plan)) == :too_strict(0)
}

test "nothing is named if only the page's limit on applicants keeps the chance from 100%" {
  plan = Plan { ..week_plan([Stage { ..daily_stage(1), pass_rate: 1 }]), workers: 178 }
  expect 1800 < Forecast.of(plan, on_monday(plan), shuffled_decks(plan)).filled(flood) < 2000
  expect holdup_of(plan.stages, workers: 178) is none
}

// No sketch has room for this many at a stage with a limit.
fn most_workers(plan: Plan) -> Int { workers_one_by_one(plan, List.filled(300, 0)) }

fn limited_stages(plan: Plan) -> List<Size> {
  plan.positions().filter(at => plan.stages[at].capacity is not none)
}

// The workers who'd pass through a stage if it had the only limit, leaving out those already past
// it.
fn most_through(plan: Plan, stage: Size) -> Int {
  var alone = Plan { ..plan.with_only_limit(stage), hired: 0 }
  for later in stage + 1..plan.stages.size { alone.stages[later].waiting = 0 }
  for later in stage..plan.stages.size { alone.stages[later].groups = [] }

  most_workers(alone)
}

// How long each stage keeps someone who applies on the first day and finds no line.
fn days_at_each_stage(plan: Plan) -> List<Int> {
  var date = january(4)
  plan.stages.map(stage => {
    reached = date
    while not plan.is_open(stage, date) { date = date_on(date, 1) }
    date = date_on(date, stage.wait)
    time.days_between(reached, date)
  })
}

test "with no luck involved, the holdup is the one found by following each person" (
  sketch: Sketch,
  size: Day,
  has_begun: Bool,
) {
  set_time_limit(2m)
  recruit_from = january(if has_begun { 3 } else { 4 })
  plan = Plan { ..sketch.sure_plan(), workers: 1 + 10 * size, recruit_from }
  holdup = find_holdup(plan, on_monday(plan), even_decks(plan))
  expect (holdup is none) == (most_workers(plan) >= plan.workers)

  unlimited = plan.without_limits()
  can_finish = most_workers(unlimited) > workers_one_by_one(unlimited, [])
  lifting_would_do = most_workers(unlimited) >= plan.workers
  match holdup else return {
    :too_slow(stage, days) | :too_late(stage, days) => {
      stays = days_at_each_stage(plan)
      expect not can_finish and not lifting_would_do
      expect (holdup is some(:too_late(_, _))) == has_begun
      expect days == stays[stage] and days == stays.max()
    }
    :full(stage, places) => {
      costliest = limited_stages(plan).min_by(at => {
        lifted = min(most_workers(plan.with_capacity(at, none)), plan.workers)
        alone = most_workers(plan.with_only_limit(at))
        is_idle = plan.stages[at].capacity is some(capacity) and most_through(plan, at) < capacity
        (alone >= plan.workers, min(alone, plan.workers) - lifted, alone, is_idle)
      })

      expect (can_finish or lifting_would_do) and stage == costliest
      expect places == most_through(plan, stage)
    }
    :too_strict(_) | :too_few_show_up => panic("300 applicants would do, if any number would")
  }
}

// No applicant can finish, so only the people in later lines and in groups can fill the order.
fn past_the_last_day(sketch: Sketch) -> Plan {
  var plan = sketch.sure_plan()
  plan.stages[0].wait = 30
  plan
}

test "if higher limits would save an order after the last day, a stage with a line is named" (
  sketch: Sketch,
) {
  set_time_limit(2m)
  late = past_the_last_day(sketch)
  for workers in most_workers(late) + 1..=most_workers(late.without_limits()) by 5 {
    plan = Plan { ..late, workers }
    some(:full(stage, places)) =
      find_holdup(plan, on_monday(plan), even_decks(plan)) else panic("no stage is called full")
    expect plan.stages[stage].capacity is some(capacity) and places >= capacity
    expect places == most_through(plan, stage)
    walls = limited_stages(plan).filter(at => most_workers(plan.with_only_limit(at)) < workers)
    expect walls.is_empty() or walls.has(stage)
  }
}

// Luck moves a turnout by at most about its square root.
fn luck(workers: F64) -> F64 { workers.sqrt() + 1.0 }

test "on plans of a real size, the stage and the reason agree with average luck" {
  set_time_limit(2m)
  plan = large_plans(each(0..200))[each(0, 1)]
  (order, most) = (F64(plan.workers), most_workers_on_average(plan))
  match find_holdup(plan, on_monday(plan), shuffled_decks(plan)) {
    none => expect most >= order
    some(:too_slow(stage, days)) => {
      stays = days_at_each_stage(plan)
      expect stays.sum() >= time.days_between(january(4), plan.start_date)
      expect days == stays[stage] and days == stays.max()
    }
    some(:too_late(_, _)) => panic("recruiting hasn't begun")
    some(:full(stage, _)) => {
      expect most - 4.0 * luck(most) < order and limited_stages(plan).has(stage)
      lifted = plan.positions().map(at => {
        min(most_workers_on_average(plan.with_capacity(at, none)), order)
      })

      expect lifted.all(other => other < lifted[stage] + luck(other))
    }
    some(:too_strict(stage)) => {
      expect most > order - 1.0
      expect plan.stages.all(other => other.pass_rate >= plan.stages[stage].pass_rate)
    }
    some(:too_few_show_up) => {
      expect most > order - 1.0
      expect plan.stages.all(other => other.pass_rate > 100 - plan.no_show_rate)
    }
  }
}

// One team often runs several stages, which then have the same capacity.
fn plan_with_equal_limits(seed: Int) -> Plan {
  var rng = random.new(seed)
  tight = rng.between(3, 8)
  stages = List.filled_by(rng.between(3, 5), id => if rng.chance(0.6) {
    Stage { ..daily_stage(id), capacity: tight }
  } else {
    Stage { ..daily_stage(id), capacity: tight * 4, pass_rate: rng.between(40, 100) }
  })

  Plan { ..week_plan(stages), workers: rng.between(3 * tight, 9 * tight), no_show_rate: 10 }
}

test "a stage with room to spare is never named while another has too little" {
  set_time_limit(2m)
  plan = plan_with_equal_limits(each(0..100))
  some(:full(stage, _)) = find_holdup(plan, on_monday(plan), shuffled_decks(plan)) else return
  alone = plan.positions().map(at => most_workers_on_average(plan.with_only_limit(at)))
  order = F64(plan.workers)
  expect alone[stage] < order + 2.0 * luck(order) or alone.all(most => most > order + luck(order))
}
