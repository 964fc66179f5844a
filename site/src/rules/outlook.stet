// Everything that the page says about a plan, worked out in one call.
import time { Date }
import ./course { date_on, max_applicants, max_days }
import ./deck { rehearsals, shuffled_decks }
import ./forecast { Forecast, percent }
import ./holdup { Holdup, find_holdup }
import ./intake { Applicants, Intake, flood, steady }
import ./last_day { last_day_to_apply }
import ./plan { Plan }
import ./remedies { Remedy, find_remedies }
import ./search { least }

pub type Reading = ready(Outlook) | start_too_soon | start_too_far

pub data Outlook {
  // The plan that this is about, which the page may since have changed.
  plan: Plan,
  first_date: Date,
  // The last day on which a new application can help, if there is one.
  last_date: Date?,
  answer: Answer,
  // The chance, in percent, with the most applicants that the page plans for, and with no end of
  // them.
  best_chance: Int,
  ceiling: Int,
  holdup: Holdup?,
  // What the calendar shows, until the recruiter tries a pace of their own.
  suggested: Intake,
  // The chance at each of a range of paces, from the slowest up.
  curve: List<PaceChance>,
}

pub data PaceChance { pace: Applicants, chance: Int }

pub type Answer = within_reach(Needs) | out_of_reach(List<Remedy>)

// `by` is the day on which the last applicant is needed, or none if nobody is.
pub data Needs { intake: Intake, by: Date?, chance: Int }

pub fn look_ahead(plan: Plan, today: Date) -> Reading {
  first_date = max(plan.recruit_from, today)
  days = time.days_between(first_date, plan.start_date)
  if days < 1 { return :start_too_soon }
  if days > max_days { return :start_too_far }
  :ready(Outlook.of(plan, first_date))
}

fn Outlook.of(plan: Plan, first_date: Date) -> Outlook {
  require first_date <= plan.start_date
  claim if result.answer is :within_reach(needs) { needs.chance >= plan.confidence }

  // An order is only called out of reach if no number of applicants would do, and then a stage is
  // named.
  claim (result.answer is :out_of_reach(_)) == (result.best_chance < plan.confidence)
  claim if result.answer is :out_of_reach(_) { result.holdup is not none }

  decks = shuffled_decks(plan)
  forecast = Forecast.of(plan, first_date, decks)
  solved = forecast.solve()
  best_chance = percent(forecast.filled(flood))
  suggested = solved else steady(pace_that_fills_the_funnel(forecast))

  Outlook {
    plan,
    first_date,
    last_date: last_day_to_apply(forecast).map(day => date_on(first_date, day)),
    answer: match solved {
      some(intake) => :within_reach(Needs.of(forecast, first_date, intake))
      none => :out_of_reach(find_remedies(plan, first_date, decks))
    },
    best_chance,
    ceiling: forecast.ceiling(),
    holdup: find_holdup(plan, first_date, decks),
    suggested,
    curve: paces_around(suggested.pace)
      .map(pace => PaceChance { pace, chance: percent(forecast.filled(steady(pace))) }),
  }
}

fn Needs.of(forecast: Forecast, first_date: Date, intake: Intake) -> Needs {
  last_needed = intake.applied(forecast.course).find(intake.total)
  Needs {
    intake,
    by: if intake.total == 0 { none } else { last_needed.map(day => date_on(first_date, day)) },
    chance: percent(forecast.filled(intake)),
  }
}

// Past this pace the chance stays the same, and all further applicants add under a tenth of a
// worker.
fn pace_that_fills_the_funnel(forecast: Forecast) -> Applicants {
  best = forecast.turnouts(flood)
  least(max_applicants, pace => {
    turnouts = forecast.turnouts(steady(pace))
    forecast.shortfall(turnouts) < forecast.shortfall(best) + rehearsals / 10
      and percent(forecast.count_filled(turnouts)) == percent(forecast.count_filled(best))
  }) else panic("the fastest pace is the flood itself")
}

// About forty paces, from none to a round number near twice this one.
fn paces_around(pace: Applicants) -> List<Applicants> {
  top = min((2 * pace + 1).ceil_div(10) * 10, max_applicants)
  var paces: List<Applicants> = [pace, top]
  for other in 0..top by top.ceil_div(40) { paces.push(other) }

  Set.of(paces).keys().sorted()
}

pub fn Outlook.top_pace(self) -> Applicants { @curve[@curve.size - 1].pace }

pub fn Outlook.curve_through(self, tried: PaceChance?) -> List<PaceChance> {
  point = tried else return @curve
  (@curve.filter(other => other.pace != point.pace) + [point]).sorted_by(it => it.pace)
}
