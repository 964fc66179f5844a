// What one intake would lead to: its chance, and a typical run for the calendar.
import time { Date }
import ./course { Course, date_on }
import ./deck { Rounding, even_decks, shuffled_decks, to_nearest }
import ./forecast { Forecast, percent }
import ./intake { Intake }
import ./legs { Leg, find_legs }
import ./outset { Outset }
import ./plan { Plan }
import ./schedule { Schedule }
import ./search { least }
import ./spread { Spread }

pub data Preview {
  intake: Intake,
  // How many rehearsals filled the order, and that as a percent.
  filled: Int,
  chance: Int,
  spread: Spread,
  dates: List<Date>,
  schedule: Schedule,
  legs: List<Leg>,
}

pub fn Preview.of(plan: Plan, outset: Outset, intake: Intake) -> Preview {
  require outset.fits(plan)
  spec odds = Forecast.of(plan, outset, shuffled_decks(plan))
  spec rounding = typical_rounding(plan, odds.course, intake, odds.turnouts(intake))
  spec typical = Forecast.of(plan, outset, even_decks(plan, rounding))
  claim result.intake == intake
  claim odds.is_for(plan, outset) and result.filled == odds.filled(intake)
  claim result.chance == percent(result.filled)
  claim typical.is_for(plan, outset)
    and result.schedule.shows(typical.run(intake.applied(typical.course), 0))

  // The calendar has a column for each date up to the start, and keeps to the plan on each one.
  claim result.dates.size == time.days_between(outset.date, plan.start_date) + 1
  claim every day, date in result.dates { date == date_on(outset.date, day) }
  claim result.schedule.applied.sum() <= intake.total
  claim every day, date in result.dates {
    is_in_time = plan.is_open(plan.stages[0], date) and odds.course.can_finish(0, day)
    0 <= result.schedule.applied[day] <= if is_in_time { intake.pace } else { 0 }
  }

  claim every at, stage in plan.stages {
    every day, date in result.dates {
      seen = result.schedule.stages[at].days[day].seen
      seen >= 0
        and (if stage.capacity is some(capacity) { seen <= capacity })
        and if date == plan.start_date or not plan.is_open(stage, date) { seen == 0 }
    }
  }

  // Nobody more is asked for or seen today once what's logged has met the pace or the capacity.
  claim result.schedule.applied[0] == 0
    or outset.applied_today + result.schedule.applied[0] <= intake.pace
  claim every at, stage in plan.stages {
    more = result.schedule.stages[at].days[0].seen
    if more > 0 and stage.capacity is some(capacity) {
      outset.stages[at].seen_today + more <= capacity
    }
  }

  shuffled = shuffled_decks(plan)
  forecast = Forecast.of(plan, outset, shuffled)
  turnouts = forecast.turnouts(intake)
  filled = forecast.count_filled(turnouts)
  even = even_decks(plan, typical_rounding(plan, forecast.course, intake, turnouts))
  schedule = Schedule.of(forecast.course, even, intake)

  Preview {
    intake,
    filled,
    chance: percent(filled),
    spread: Spread.of(turnouts, plan.workers),
    dates: outset.date.through(plan.start_date),
    legs: find_legs(forecast.course, even, schedule),
    schedule,
  }
}

// Rounding to the nearest adds up from stage to stage, so that five people could pass any number of
// stages at 90%. This leans just far enough to end among the middle third of the rehearsals.
fn typical_rounding(plan: Plan, course: Course, intake: Intake, turnouts: [Int]) -> Rounding {
  sorted = turnouts.sorted()
  (low, high) = (sorted[sorted.size / 3], sorted[sorted.size - 1 - sorted.size / 3])
  workers = even_turnout(plan, course, intake, to_nearest)
  if workers > high {
    less = least(to_nearest, less => even_turnout(plan, course, intake, to_nearest - less) <= high)
    to_nearest - (less else to_nearest)
  } else if workers < low {
    least(99, rounding => even_turnout(plan, course, intake, rounding) >= low) else 99
  } else {
    to_nearest
  }
}

fn even_turnout(plan: Plan, course: Course, intake: Intake, rounding: Rounding) -> Int {
  Schedule.of(course, even_decks(plan, rounding), intake).workers
}

// How many of one day's applicants have passed every stage by the start date.
pub fn Preview.ready_from(self, day: Int) -> Int {
  @legs
    .filter(leg => leg.applied_on == day and leg.to_stage == @schedule.stages.size)
    .sum(leg => leg.people)
}
