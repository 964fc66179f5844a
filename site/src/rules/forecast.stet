// The chance of filling an order, and the applicants that it takes. A chance is kept as the number
// of rehearsals that filled the order.
import ./course { Course, endless, max_applicants }
import ./deck { Deck, Rehearsal, have_the_rates_of, rehearsals }
import ./funnel
import ./intake {
  Intake, Pace, a_larger_intake_is_never_behind, a_pace_above_capacity_adds_nothing, flood,
  max_pace, steady,
}
import ./model { Run, is_schedule, keeps_up, more_applicants_never_hurt }
import ./outset { Outset }
import ./plan { Confidence, Plan, Workers }
import ./search { least }

pub type Forecast {
  pub readonly course: Course,
  pub readonly decks: [Deck],
  pub readonly order: Workers,
  confidence: Confidence,
}
  claim @decks.size == @course.lanes.size + 1

pub fn Forecast.of(plan: Plan, outset: Outset, decks: [Deck]) -> Forecast {
  require decks.size == plan.stages.size + 1
  claim if have_the_rates_of(decks, plan) { result.is_for(plan, outset) }

  Forecast {
    course: Course.of(plan, outset),
    decks,
    order: plan.workers,
    confidence: plan.confidence,
  }
}

pub spec fn Forecast.is_for(self, plan: Plan, outset: Outset) -> Bool {
  outset.fits(plan)
    and @course == Course.of(plan, outset)
    and have_the_rates_of(@decks, plan)
    and @order == plan.workers
    and @confidence == plan.confidence
}

// It's rounded down, so that a plan that misses its confidence never seems to meet it.
pub fn percent(filled: Int) -> Int {
  claim if filled >= 0 {
    result * rehearsals <= filled * 100 < (result + 1) * rehearsals
  }

  filled * 100 / rehearsals
}

pub spec fn Forecast.run(self, applied: [Int], rehearsal: Rehearsal) -> Run {
  Run { course: @course, decks: @decks, rehearsal, applied }
}

// How many workers show up in each rehearsal.
pub fn Forecast.rehearse(self, applied: [Int]) -> List<Int> {
  proved require is_schedule(@course, applied)
  claim result.size == rehearsals
  claim every rehearsal, workers in result { workers == @run(applied, rehearsal).workers() }

  List.filled_by(rehearsals, rehearsal => funnel.workers(@course, @decks, rehearsal, applied))
}

pub fn Forecast.turnouts(self, intake: Intake) -> List<Int> { @rehearse(intake.applied(@course)) }

pub fn Forecast.endless_applicants(self) -> List<Int> {
  List.filled(@course.start_day + 1, endless)
}

pub fn Forecast.endless_turnouts(self) -> List<Int> { @rehearse(@endless_applicants()) }

pub fn Forecast.count_filled(self, turnouts: [Int]) -> Int {
  turnouts.count(workers => workers >= @order)
}

pub fn Forecast.filled(self, intake: Intake) -> Int {
  claim result == @turnouts(intake).count(workers => workers >= @order)

  @count_filled(@turnouts(intake))
}

// The chance with no end of applicants, in percent. It can be higher than the flood's, if the first
// stages pass so few that a later one is never full.
pub fn Forecast.ceiling(self) -> Int { percent(@count_filled(@endless_turnouts())) }

// The places on the order that stay empty, added up over all the rehearsals.
pub fn Forecast.shortfall(self, turnouts: [Int]) -> Int {
  turnouts.sum(workers => max(@order - workers, 0))
}

pub fn Forecast.is_enough(self, intake: Intake) -> Bool {
  claim result == (@filled(intake) * 100 >= @confidence * rehearsals)

  percent(@filled(intake)) >= @confidence
}

pub fn Forecast.is_reachable(self) -> Bool { @is_enough(flood) }

// Whether an intake is enough, when no slower pace is, nor fewer applicants at the same pace.
pub spec fn Forecast.is_least(self, intake: Intake) -> Bool {
  @is_enough(intake) and every other: Intake {
    is_less = other.pace < intake.pace or (other.pace == intake.pace and other.total < intake.total)
    if is_less { not @is_enough(other) }
  }
}

// The slowest daily pace that reaches the confidence, and the fewest applicants at that pace.
pub fn Forecast.solve(self) -> Intake? {
  claim (result is none) == not @is_reachable()
  claim (result is none) == every intake: Intake { not @is_enough(intake) }
  claim if result is some(found) { @filled(found) * 100 >= @confidence * rehearsals }
  claim if result is some(found) { @is_least(found) }

  pace = least(max_pace, pace => @is_enough(steady(pace))) else {
    prove every other: Intake { not @is_enough(other) } by {
      more_never_lowers_the_chance(self, other, flood)
    }

    return none
  }

  total = least(max_applicants, total => @is_enough(Intake { pace, total }))
    else panic("the largest total is the steady intake, which was enough")

  // Halving only tried the next smaller pace and total, which stand for all the rest.
  prove every other: Intake {
    if other.pace < pace { not @is_enough(other) }
  } by {
    if other.pace < pace { more_never_lowers_the_chance(self, other, steady(pace - 1)) }
  }

  prove every other: Intake {
    if other.pace == pace and other.total < total { not @is_enough(other) }
  } by {
    if other.pace == pace and other.total < total {
      more_never_lowers_the_chance(self, other, Intake { pace, total: total - 1 })
    }
  }

  Intake { pace, total }
}

pub proof fn more_never_lowers_the_chance(forecast: Forecast, smaller: Intake, larger: Intake) {
  require smaller.pace <= larger.pace and smaller.total <= larger.total
  claim forecast.filled(smaller) <= forecast.filled(larger)

  keeping_up_fills_as_often(
    forecast,
    smaller.applied(forecast.course),
    larger.applied(forecast.course),
  )
}

pub proof fn the_least_pace_is_within_capacity(forecast: Forecast, intake: Intake, capacity: Pace) {
  require forecast.is_least(intake)
  require forecast.course.lanes[0].sees_at_most(capacity)
  claim intake.pace <= capacity

  slower = Intake { ..intake, pace: capacity }
  prove every rehearsal in 0..rehearsals {
    forecast.turnouts(intake)[rehearsal] <= forecast.turnouts(slower)[rehearsal]
  } by {
    a_pace_above_capacity_adds_nothing(
      forecast.run(intake.applied(forecast.course), rehearsal),
      intake,
      capacity,
    )
  }

  // So a pace above the capacity wouldn't have been the slowest.
  prove forecast.is_enough(slower)
}

pub proof fn a_full_first_stage_matches_the_flood(forecast: Forecast, pace: Pace) {
  require forecast.course.lanes[0].sees_at_most(pace)
  claim forecast.turnouts(steady(pace)) == forecast.turnouts(flood)

  (at_pace, at_once) = (steady(pace).applied(forecast.course), flood.applied(forecast.course))
  a_larger_intake_is_never_behind(forecast.course, steady(pace), flood)
  prove every rehearsal in 0..rehearsals {
    forecast.turnouts(steady(pace))[rehearsal] == forecast.turnouts(flood)[rehearsal]
  } by {
    a_pace_above_capacity_adds_nothing(forecast.run(at_once, rehearsal), flood, pace)
    more_applicants_never_hurt(forecast.run(at_pace, rehearsal), at_once)
  }
}

// The total isn't more than the pace can bring in by the last day.
pub proof fn the_least_total_all_apply(forecast: Forecast, intake: Intake) {
  require forecast.is_least(intake)

  spec applied = intake.applied(forecast.course)
  claim applied[forecast.course.start_day] == intake.total

  if applied[forecast.course.start_day] < intake.total {
    fewer = Intake { ..intake, total: intake.total - 1 }
    prove every day in 0..applied.size { fewer.applied(forecast.course)[day] == applied[day] }

    // The same people would apply, so a smaller total would have been enough.
    prove forecast.is_enough(fewer)
  }
}

// This is for any applicants on any days, even far more than the page plans for.
pub proof fn no_applicants_beat_the_ceiling(forecast: Forecast, applied: [Int]) {
  require is_schedule(forecast.course, applied)
  claim percent(forecast.count_filled(forecast.rehearse(applied))) <= forecast.ceiling()

  keeping_up_fills_as_often(forecast, applied, forecast.endless_applicants())
}

pub proof fn keeping_up_fills_as_often(forecast: Forecast, fewer: [Int], more: [Int]) {
  require is_schedule(forecast.course, fewer) and is_schedule(forecast.course, more)
  require keeps_up(forecast.course, fewer, more)
  claim forecast.count_filled(forecast.rehearse(fewer))
    <= forecast.count_filled(forecast.rehearse(more))

  prove every rehearsal in 0..rehearsals {
    forecast.rehearse(fewer)[rehearsal] <= forecast.rehearse(more)[rehearsal]
  } by {
    more_applicants_never_hurt(forecast.run(fewer, rehearsal), more)
  }
}
