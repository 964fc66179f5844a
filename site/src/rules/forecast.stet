// The chance of filling an order, and the applicants that it takes. A chance is kept as the number
// of rehearsals that filled the order.
import time { Date }
import ./course { Course, max_applicants }
import ./deck { Deck, rehearsals }
import ./funnel
import ./intake { Intake, flood, steady }
import ./plan { Confidence, Plan, Workers }
import ./search { least }

pub type Forecast {
  pub readonly course: Course,
  decks: [Deck],
  pub readonly order: Workers,
  confidence: Confidence,
}

pub fn Forecast.of(plan: Plan, first_date: Date, decks: [Deck]) -> Forecast {
  require decks.size == plan.stages.size + 1

  Forecast {
    course: Course.of(plan, first_date),
    decks,
    order: plan.workers,
    confidence: plan.confidence,
  }
}

// It's rounded down, so that a plan that misses its confidence never seems to meet it.
pub fn percent(filled: Int) -> Int { filled * 100 / rehearsals }

// How many workers show up in each rehearsal.
pub fn Forecast.turnouts(self, intake: Intake) -> List<Int> {
  applied = intake.applied(@course)
  List.filled_by(rehearsals, rehearsal => funnel.workers(@course, @decks, rehearsal, applied))
}

pub fn Forecast.filled(self, intake: Intake) -> Int {
  @turnouts(intake).count(workers => workers >= @order)
}

// The places on the order that stay empty, added up over all the rehearsals.
pub fn Forecast.shortfall(self, intake: Intake) -> Int {
  @turnouts(intake).sum(workers => max(@order - workers, 0))
}

pub fn Forecast.is_enough(self, intake: Intake) -> Bool { percent(@filled(intake)) >= @confidence }

pub fn Forecast.is_reachable(self) -> Bool { @is_enough(flood) }

// The slowest daily pace that reaches the confidence, and the fewest applicants at that pace.
pub fn Forecast.solve(self) -> Intake? {
  pace = try least(max_applicants, pace => @is_enough(steady(pace)))
  total = try least(max_applicants, total => @is_enough(Intake { pace, total }))
  Intake { pace, total }
}
