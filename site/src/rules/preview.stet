// What one intake would lead to: its chance, and a typical run for the calendar.
import time { Date }
import ./deck { even_decks, shuffled_decks }
import ./forecast { Forecast, percent }
import ./intake { Intake }
import ./legs { Leg, find_legs }
import ./plan { Plan }
import ./schedule { Schedule }
import ./spread { Spread }

pub data Preview {
  intake: Intake,
  // How many rehearsals filled the order, and that as a percent.
  filled: Int,
  chance: Int,
  spread: Spread,
  dates: List<Date>,
  schedule: Schedule,
  legs: List<Leg>,
}

pub fn Preview.of(plan: Plan, first_date: Date, intake: Intake) -> Preview {
  (shuffled, even) = (shuffled_decks(plan), even_decks(plan))
  forecast = Forecast.of(plan, first_date, shuffled)
  schedule = Schedule.of(forecast.course, even, intake)
  filled = forecast.filled(intake)

  Preview {
    intake,
    filled,
    chance: percent(filled),
    spread: Spread.of(forecast.turnouts(intake), plan.workers),
    dates: first_date.through(plan.start_date),
    legs: find_legs(forecast.course, even, schedule),
    schedule,
  }
}

// How many of one day's applicants have passed every stage by the start date.
pub fn Preview.ready_from(self, day: Int) -> Int {
  @legs
    .filter(leg => leg.applied_on == day and leg.to_stage == @schedule.stages.size)
    .sum(leg => leg.people)
}
