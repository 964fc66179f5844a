// The chance of filling an order, and the applicants that it takes. A chance is kept as the number
// of rehearsals that filled the order.
import time { Date }
import ./course { Course, max_applicants }
import ./deck { Deck, Rehearsal, rehearsals }
import ./funnel
import ./intake { Intake, a_larger_intake_is_never_behind, flood, steady }
import ./model { Run, more_applicants_never_hurt }
import ./plan { Confidence, Plan, Workers }
import ./search { least }

pub type Forecast {
  pub readonly course: Course,
  decks: [Deck],
  pub readonly order: Workers,
  confidence: Confidence,
}
  claim @decks.size == @course.lanes.size + 1

pub fn Forecast.of(plan: Plan, first_date: Date, decks: [Deck]) -> Forecast {
  require decks.size == plan.stages.size + 1

  Forecast {
    course: Course.of(plan, first_date),
    decks,
    order: plan.workers,
    confidence: plan.confidence,
  }
}

// It's rounded down, so that a plan that misses its confidence never seems to meet it.
pub fn percent(filled: Int) -> Int { filled * 100 / rehearsals }

spec fn Forecast.run(self, intake: Intake, rehearsal: Rehearsal) -> Run {
  Run { course: @course, decks: @decks, rehearsal, applied: intake.applied(@course) }
}

// How many workers show up in each rehearsal.
pub fn Forecast.turnouts(self, intake: Intake) -> List<Int> {
  claim result.size == rehearsals
  claim every rehearsal, workers in result { workers == @run(intake, rehearsal).workers() }

  applied = intake.applied(@course)
  List.filled_by(rehearsals, rehearsal => funnel.workers(@course, @decks, rehearsal, applied))
}

pub fn Forecast.filled(self, intake: Intake) -> Int {
  @turnouts(intake).count(workers => workers >= @order)
}

// The places on the order that stay empty, added up over all the rehearsals.
pub fn Forecast.shortfall(self, intake: Intake) -> Int {
  @turnouts(intake).sum(workers => max(@order - workers, 0))
}

pub fn Forecast.is_enough(self, intake: Intake) -> Bool { percent(@filled(intake)) >= @confidence }

pub fn Forecast.is_reachable(self) -> Bool { @is_enough(flood) }

// The slowest daily pace that reaches the confidence, and the fewest applicants at that pace.
pub fn Forecast.solve(self) -> Intake? {
  claim (result is none) == not @is_reachable()
  claim (result is none) == every intake: Intake { not @is_enough(intake) }
  claim if result is some(found) { @filled(found) * 100 >= @confidence * rehearsals }
  claim if result is some(found) {
    every other: Intake {
      is_less = other.pace < found.pace or (other.pace == found.pace and other.total < found.total)
      if is_less { not @is_enough(other) }
    }
  }

  pace = least(max_applicants, pace => @is_enough(steady(pace))) else {
    prove every other: Intake { not @is_enough(other) } by {
      more_never_lowers_the_chance(self, other, flood)
    }

    return none
  }

  total = least(max_applicants, total => @is_enough(Intake { pace, total }))
    else panic("the largest total is the steady intake, which was enough")

  // Halving only tried the next smaller pace and total, which stand for all the rest.
  prove every other: Intake {
    if other.pace < pace { not @is_enough(other) }
  } by {
    if other.pace < pace { more_never_lowers_the_chance(self, other, steady(pace - 1)) }
  }

  prove every other: Intake {
    if other.pace == pace and other.total < total { not @is_enough(other) }
  } by {
    if other.pace == pace and other.total < total {
      more_never_lowers_the_chance(self, other, Intake { pace, total: total - 1 })
    }
  }

  Intake { pace, total }
}

pub proof fn more_never_lowers_the_chance(forecast: Forecast, smaller: Intake, larger: Intake) {
  require smaller.pace <= larger.pace and smaller.total <= larger.total
  claim forecast.filled(smaller) <= forecast.filled(larger)

  a_larger_intake_is_never_behind(forecast.course, smaller, larger)
  prove every rehearsal in 0..rehearsals {
    forecast.turnouts(smaller)[rehearsal] <= forecast.turnouts(larger)[rehearsal]
  } by {
    more_applicants_never_hurt(forecast.run(smaller, rehearsal), larger.applied(forecast.course))
  }

  larger_numbers_reach_a_mark_more_often(
    forecast.turnouts(smaller),
    forecast.turnouts(larger),
    forecast.order,
  )
}

proof fn larger_numbers_reach_a_mark_more_often(smaller: [Int], larger: [Int], mark: Int) {
  require smaller.size == larger.size and every at, number in smaller { number <= larger[at] }
  claim smaller.count(number => number >= mark) <= larger.count(number => number >= mark)

  if not smaller.is_empty() {
    larger_numbers_reach_a_mark_more_often(smaller[1..], larger[1..], mark)
  }
}
