import random
import ./course { date_on, max_days }
import ./deck { shuffled_decks }
import ./examples
import ./intake { nobody }
import ./plan { Group, PassRate, Stage }
import ./samples { Day, GroupSketch, Sketch, daily_stage, january, on_monday, week_plan }

fn solve(plan: Plan) -> Intake? {
  Forecast.of(plan, on_monday(plan), shuffled_decks(plan)).solve()
}

fn chance(plan: Plan, intake: Intake) -> F64 {
  F64(Forecast.of(plan, on_monday(plan), shuffled_decks(plan)).filled(intake)) / F64(rehearsals)
}

// The chance of each number of passes among `people`, by the binomial formula.
fn binomial(people: Int, rate: F64) -> List<F64> {
  List.filled_by(people + 1, passes => {
    (n, k) = (F64(people), F64(passes))
    ways = (n + 1.0).ln_gamma() - (k + 1.0).ln_gamma() - (n - k + 1.0).ln_gamma()
    (ways + k * rate.ln() + (n - k) * (1.0 - rate).ln()).exp()
  })
}

test "when everyone passes, the order is just shared out over the days" {
  expect solve(week_plan([Stage { ..daily_stage(1), wait: 4 }])) == Intake { pace: 3, total: 10 }
}

test "a capacity that's just enough is enough, and one less isn't" {
  stage = Stage { ..daily_stage(1), wait: 3 }
  expect solve(week_plan([Stage { ..stage, capacity: 2 }])) == Intake { pace: 2, total: 10 }
  expect solve(Plan { ..week_plan([Stage { ..stage, capacity: 2 }]), workers: 11 }) is none
}

test "people who are already in the funnel take the place of applicants" {
  stages: List<Stage> = [daily_stage(1), Stage { ..daily_stage(2), waiting: 4 }]
  expect solve(Plan { ..week_plan(stages), hired: 3 }) == Intake { pace: 1, total: 3 }
  expect solve(Plan { ..week_plan(stages), hired: 6 }) == nobody
}

test "with no limits, the chance is within two points of the binomial formula's" {
  (workers, applicants) = each((1, 9), (40, 150), (40, 175), (40, 200), (500, 2150), (500, 2260))
  warehouse = examples.warehouse(january(4))
  stages = warehouse.stages.map(stage => Stage { ..stage, capacity: none })
  exact = binomial(applicants, 0.55 * 0.65 * 0.85 * 0.90 * 0.85)[workers..].sum()
  intake = Intake { pace: applicants, total: applicants }
  expect chance(Plan { ..warehouse, stages, workers }, intake).is_near(exact, 0.02)
}

// With no limits and no waits, each applicant becomes a worker or doesn't, apart from all the rest.
fn unhindered_plan(pass_rates: [PassRate], workers: Workers, confidence: Confidence) -> Plan {
  stages = List.filled_by(pass_rates.size, at => {
    Stage { ..daily_stage(at), pass_rate: pass_rates[at] }
  })

  Plan { ..week_plan(stages), workers, confidence, no_show_rate: 10 }
}

// How many points the chance that's shown for a plan's answer is from the binomial formula's.
fn error_in_answer(plan: Plan) -> F64 {
  intake = solve(plan) else panic("the order is within reach")
  var rate = 0.9
  for stage in plan.stages { rate *= F64(stage.pass_rate) / 100.0 }

  (chance(plan, intake) - binomial(intake.total, rate)[plan.workers..].sum()).abs() * 100.0
}

// These were once 3.5 and 7 points out, when rehearsals shared most of a large crowd's cards.
test "the chance of a large order's answer is within two points of the binomial formula's" {
  (first_rate, workers) = each((8, 150), (3, 400))
  expect error_in_answer(unhindered_plan([first_rate, 90], workers, 80)) < 2.0
}

test "at each size up to the limit, an answer's chance is within two points of the binomial's" {
  set_time_limit(2m)
  funnels: List<List<PassRate>> = [[3], [4, 75], [75, 4], [30, 30, 33], [90, 80, 70, 60, 50, 20]]
  (pass_rates, workers) = (funnels[each(0..5)], each(25, 100, 250, 480))
  expect error_in_answer(unhindered_plan(pass_rates, workers, each(50, 80, 95))) < 2.0
}

// Even 2,000 rehearsals that shared nothing would be two points out now and then.
test "of a hundred orders that nobody chose, 95 are within two points, and all within three" {
  set_time_limit(2m)
  var rng = random.new(1)
  errors = List.filled_by(100, _ => {
    var pass_rates: List<PassRate> = [
      rng.between(5, 100), rng.between(80, 100), rng.between(70, 100),
    ]
    rng.shuffle(edit pass_rates)
    error_in_answer(unhindered_plan(pass_rates, rng.between(1, 450), rng.between(50, 99)))
  })

  expect errors.count(error => error < 2.0) >= 95 and errors.all(error => error < 3.0)
}

test "with a line, the chance is within two points of adding up every case" {
  // Twelve people apply on each of two days, and the second stage sees six a day.
  stages: List<Stage> = [
    Stage { ..daily_stage(1), pass_rate: 50 },
    Stage { ..daily_stage(2), pass_rate: 80, capacity: 6, wait: 6 },
  ]

  var exact = 0.0
  for monday, monday_chance in binomial(12, 0.5) {
    for tuesday, tuesday_chance in binomial(12, 0.5) {
      seen = min(monday + tuesday, min(monday, 6) + 6)
      if seen >= 9 {
        exact += monday_chance * tuesday_chance * binomial(seen, 0.8)[9..].sum()
      }
    }
  }

  expect chance(Plan { ..week_plan(stages), workers: 9 }, steady(12)).is_near(exact, 0.02)
}

fn ceiling(plan: Plan) -> F64 {
  F64(Forecast.of(plan, on_monday(plan), shuffled_decks(plan)).ceiling()) / 100.0
}

test "with no end of applicants, a limited stage is full however few pass before it" {
  // The third stage can see 70 in the week, but only 2 of every 20,000 applicants reach it.
  var plan = unhindered_plan([1, 1, 50], 30, 80)
  plan.stages[2].capacity = 10
  expect chance(plan, flood) == 0.0
  expect ceiling(plan).is_near(binomial(70, 0.45)[30..].sum(), 0.02)
  expect ceiling(plan.without_limits()) == 1.0
}

test "the most that a limited stage can see isn't mistaken for an endless crowd" {
  var plan = Plan { ..unhindered_plan([1, 40], 450, 80), start_date: date_on(january(4), max_days) }
  (plan.stages[0].capacity, plan.stages[0].waiting) = (999, 999)
  expect ceiling(plan).is_near(binomial(999 * max_days, 0.0036)[450..].sum(), 0.03)
}

test "a limited stage's people and the largest groups together aren't mistaken for an endless crowd" {
  groups = List.filled(10, Group { people: 999, wait_ends: january(4), has_passed: true })
  var plan = unhindered_plan([100, 100, 100, 100, 100, 100, 1, 25], 430, 80)
  (plan.start_date, plan.stages[0].capacity) = (date_on(january(4), max_days), 999)
  for at in 0..6 { plan.stages[at].groups = groups }

  expect ceiling(plan).is_near(binomial(999 * max_days + 6 * 9990, 0.00225)[430..].sum(), 0.02)
}

test "a group that can't finish changes no rehearsal and no answer" (
  sketch: Sketch,
  at: Day,
  added: GroupSketch,
) {
  set_time_limit(3m)
  plan = sketch.plan()
  stage = at % plan.stages.size

  // It's moved to the first day on which it would be too late, unless it's later already.
  too_late = january(5 + Course.of(plan, on_monday(plan)).deadline(stage + 1))
  var joined = copy plan
  group = added.group()
  joined.stages[stage].groups.push(Group { ..group, wait_ends: max(group.wait_ends, too_late) })

  decks = shuffled_decks(plan)
  (before, after) =
    (Forecast.of(plan, on_monday(plan), decks), Forecast.of(joined, on_monday(joined), decks))
  expect after.solve() == before.solve() and after.ceiling() == before.ceiling()
  expect after.turnouts(steady(5)) == before.turnouts(steady(5))
}

test "the pace is never more than the first stage can see" (sketch: Sketch) {
  set_time_limit(120s)
  plan = sketch.plan()
  if solve(plan) is some(intake) and plan.stages[0].capacity is some(capacity) {
    expect intake.pace <= capacity
  }
}
