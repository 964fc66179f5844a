// Everything that the page says about a plan, worked out in one call.
import time { Date }
import ./course { date_on, max_applicants, max_days }
import ./deck { rehearsals, shuffled_decks }
import ./forecast {
  Forecast, a_full_first_stage_matches_the_flood, no_applicants_beat_the_ceiling, percent,
  the_least_pace_is_within_capacity, the_least_total_all_apply,
}
import ./funnel { on_day }
import ./holdup { Holdup, find_holdup, is_worth_raising, needs_higher_limits }
import ./intake { Intake, Pace, flood, max_pace, nobody, steady }
import ./last_day { has_no_place_left, last_day_to_apply }
import ./log { Entry }
import ./outset { Outset }
import ./plan { Plan }
import ./remedies { Remedy, find_remedies }
import ./search { least }
import ./standing { Mistake, counted, set_out }

pub type Reading = ready(Outlook) | start_too_soon | start_too_far | mistaken(Plan, Mistake)

pub data Outlook {
  // The plan that this is about, which the page may since have changed.
  plan: Plan,
  // The entries up to today's, and where they leave everyone.
  logged: List<Entry>,
  outset: Outset,
  // The last day on which a new application can help, if there is one.
  last_date: Date?,
  answer: Answer,
  // The chance, in percent, with the most applicants that the page plans for, and with no end of
  // them.
  best_chance: Int,
  ceiling: Int,
  holdup: Holdup?,
  // What the calendar shows, until the recruiter tries a pace of their own.
  suggested: Intake,
  // How many of its applicants are still to come on the first day of planning.
  first_day_applicants: Int,
  // The chance at each of a range of paces, from the slowest up.
  curve: List<PaceChance>,
}

pub data PaceChance { pace: Pace, chance: Int }

pub type Answer = within_reach(Needs) | out_of_reach(List<Remedy>)

// `by` is the day on which the last applicant is needed, or none if nobody is.
pub data Needs { intake: Intake, by: Date?, chance: Int }

pub fn look_ahead(plan: Plan, today: Date) -> Reading {
  // No day that has gone by is planned for, and no day that's left is wasted.
  spec begins = if today > plan.recruit_from { today } else { plan.recruit_from }
  claim (result is :start_too_soon) == (plan.start_date <= begins)
  claim (result is :start_too_far) == (time.days_between(begins, plan.start_date) > max_days)
  claim (result is :ready(_)) == has_answer(plan, today)

  // The answer is for the people where the log leaves them, and there's none if it has a mistake.
  claim if result is :mistaken(_, mistake) { set_out(plan, today) == :mistaken(mistake) }
  claim if result is :ready(outlook) {
    set_out(plan, today) is :known(outset)
      and outset.date == begins
      and outlook == Outlook.of(plan, counted(plan, today), outset)
  }

  // No stage is blamed for being slow once some of the days for recruiting have gone by, and it's
  // never too late until then.
  claim if result is :ready(outlook) and outlook.holdup is some(holdup) {
    if today > plan.recruit_from {
      holdup is not :too_slow(_, _)
    } else {
      holdup is not :too_late(_, _)
    }
  }

  if trouble_with_dates(plan, today) is some(reading) { return reading }
  match set_out(plan, today) {
    :known(outset) => :ready(Outlook.of(plan, counted(plan, today), outset))
    :mistaken(mistake) => :mistaken(plan, mistake)
  }
}

// This is quick, since it rehearses nothing.
pub fn has_answer(plan: Plan, today: Date) -> Bool {
  trouble_with_dates(plan, today) is none and set_out(plan, today) is :known(_)
}

fn trouble_with_dates(plan: Plan, today: Date) -> Reading? {
  days = time.days_between(plan.planning_begins(today), plan.start_date)
  if days < 1 { return :start_too_soon }
  if days > max_days { return :start_too_far }
  none
}

fn Outlook.of(plan: Plan, logged: [Entry], outset: Outset) -> Outlook {
  require outset.fits(plan)
  spec odds = Forecast.of(plan, outset, shuffled_decks(plan))
  claim result.plan == plan and result.outset == outset

  // Every chance is for the plan's own order, calendar and pass rates.
  claim odds.is_for(plan, outset) and result.best_chance == percent(odds.filled(flood))
  claim result.ceiling == odds.ceiling() and result.best_chance <= result.ceiling
  claim every point in result.curve { point.chance == percent(odds.filled(steady(point.pace))) }

  claim if result.answer is :within_reach(needs) {
    needs.chance >= plan.confidence
      and odds.is_least(needs.intake)
      and needs.describes(odds, outset)
      and result.suggested == needs.intake
  }

  claim result.first_day_applicants == result.suggested.applied(odds.course)[0]

  // The page never suggests more applicants a day than the first stage can see.
  claim if plan.stages[0].capacity is some(capacity) { result.suggested.pace <= capacity }

  // An order is only called out of reach if no intake would do, and then a stage is named.
  claim (result.answer is :out_of_reach(_)) == every intake: Intake { not odds.is_enough(intake) }
  claim (result.answer is :out_of_reach(_)) == (result.best_chance < plan.confidence)
  claim (result.holdup is none) == (result.answer is :within_reach(_) and result.ceiling == 100)
  claim if result.holdup is some(holdup) { holdup.is_true_of(plan, outset, odds) }
  claim if needs_higher_limits(plan, outset, odds.decks) { result.holdup is some(:full(_, _)) }
  claim if result.holdup is some(:full(stage, _)) {
    is_worth_raising(plan, outset, odds.decks, stage)
  }

  claim if result.answer is :out_of_reach(remedies) {
    every remedy in remedies {
      remedy.changes_only_what_it_says(plan)
        and remedy.is_usable(plan, outset, odds.decks)
        and Forecast.of(remedy.plan, outset, odds.decks).is_reachable()
    }
  }

  claim if result.answer is :out_of_reach(remedies)
      and Forecast.of(plan.without_limits(), outset, odds.decks).is_reachable() {
    any remedy in remedies { remedy.kind == :more_capacity }
  }

  // Someone who applies on the last day can finish, and nobody who applies later can.
  claim (result.last_date is none) == has_no_place_left(odds)
  claim if result.last_date is some(last) {
    day = time.days_between(outset.date, last)
    day >= 0 and odds.course.can_finish(0, day) and not odds.course.can_finish(0, day + 1)
  }

  claim if result.last_date is some(last) {
    outset.date <= last < plan.start_date and plan.is_open(plan.stages[0], last)
  }

  // The page never asks for applicants after the day that it marks as the last, or with none
  // marked.
  claim if result.answer is :within_reach(needs) and needs.by is some(by) {
    result.last_date is some(last) and by <= last
  }

  decks = shuffled_decks(plan)
  forecast = Forecast.of(plan, outset, decks)
  solved = forecast.solve()
  best_chance = percent(forecast.filled(flood))
  suggested = solved else steady(pace_that_fills_the_funnel(forecast))
  proof no_applicants_beat_the_ceiling(forecast, flood.applied(forecast.course))
  prove if solved is some(intake) and plan.stages[0].capacity is some(capacity) {
    intake.pace <= capacity
  } by {
    if solved is some(intake) and plan.stages[0].capacity is some(capacity) {
      the_least_pace_is_within_capacity(forecast, intake, capacity)
    }
  }

  // If any applicants are needed then they make a difference, so there's a last day.
  prove if solved is some(intake) and intake.total > 0 {
    forecast.turnouts(intake) != forecast.turnouts(nobody)
  }

  prove forecast.course.deadline(0) < 0
    or forecast.course.can_finish(0, forecast.course.deadline(0))

  Outlook {
    plan,
    logged,
    outset,
    last_date: last_day_to_apply(forecast).map(day => date_on(outset.date, day)),
    answer: match solved {
      some(intake) => :within_reach(Needs.of(forecast, outset, intake))
      none => :out_of_reach(find_remedies(plan, outset, decks))
    },
    best_chance,
    ceiling: forecast.ceiling(),
    holdup: find_holdup(plan, outset, decks),
    suggested,
    first_day_applicants: suggested.applied(forecast.course)[0],
    curve: paces_around(suggested.pace)
      .map(pace => PaceChance { pace, chance: percent(forecast.filled(steady(pace))) }),
  }
}

// The chance is the intake's, and `by` is the day on which its last applicant comes.
spec fn Needs.describes(self, forecast: Forecast, outset: Outset) -> Bool {
  applied = @intake.applied(forecast.course)
  @chance == percent(forecast.filled(@intake)) and match @by {
    none => @intake.total == 0
    some(by) => {
      day = time.days_between(outset.date, by)
      0 <= day < applied.size
        and applied[day] == @intake.total
        and on_day(applied, day) > 0
        and forecast.course.can_finish(0, day)
    }
  }
}

fn Needs.of(forecast: Forecast, outset: Outset, intake: Intake) -> Needs {
  proved require forecast.is_least(intake)
  claim result.intake == intake and result.describes(forecast, outset)

  proof the_least_total_all_apply(forecast, intake)
  last_needed = intake.applied(forecast.course).find(intake.total)
  Needs {
    intake,
    by: if intake.total == 0 { none } else { last_needed.map(day => date_on(outset.date, day)) },
    chance: percent(forecast.filled(intake)),
  }
}

// Past this pace the chance stays the same, and all further applicants add under a tenth of a
// worker.
fn pace_that_fills_the_funnel(forecast: Forecast) -> Pace {
  claim every capacity: Pace {
    if forecast.course.lanes[0].sees_at_most(capacity) { result <= capacity }
  }

  best = forecast.turnouts(flood)
  found = least(max_pace, pace => {
    turnouts = forecast.turnouts(steady(pace))
    forecast.shortfall(turnouts) < forecast.shortfall(best) + rehearsals / 10
      and percent(forecast.count_filled(turnouts)) == percent(forecast.count_filled(best))
  }) else panic("the fastest pace is the flood itself")

  prove if found > 0 and forecast.course.lanes[0].sees_at_most(found - 1) {
    forecast.turnouts(steady(found - 1)) == best
  } by {
    a_full_first_stage_matches_the_flood(forecast, found - 1)
  }

  found
}

// About forty paces, from none to a round number near twice this one.
fn paces_around(pace: Pace) -> List<Pace> {
  top = min((2 * pace + 1).ceil_div(10) * 10, max(pace, max_applicants))
  var paces: List<Pace> = [pace, top]
  for other in 0..top by top.ceil_div(40) { paces.push(other) }

  Set.of(paces).keys().sorted()
}

// Whether part of a planned date is already in the log, which can only be so of today.
pub fn Outlook.is_rest_of_today(self, date: Date) -> Bool { @logged.last()?.date == date }

pub fn Outlook.top_pace(self) -> Pace { @curve[@curve.size - 1].pace }

pub fn Outlook.curve_through(self, tried: PaceChance?) -> List<PaceChance> {
  point = tried else return @curve
  (@curve.filter(other => other.pace != point.pace) + [point]).sorted_by(it => it.pace)
}
