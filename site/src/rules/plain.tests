// Slow and obvious versions of the funnel, to compare the real one with. Their plans begin on
// January 4.
import ./deck { even_decks }
import ./plan { Plan }
import ./samples { january }

// Each person is the day on which they reach the next stage, and takes the first
// slot that's free from then on.
pub fn workers_one_by_one(plan: Plan, applied_on: [Int]) -> Int {
  decks = even_decks(plan)
  start_day = plan.start_date.day - 4
  var people: List<Int> = applied_on
  for at, stage in plan.stages {
    var booked = List.filled(start_day, 0), passed = List<Int>()
    for place, ready_on in (List.filled(stage.waiting, 0) + people).sorted() {
      var day = ready_on
      while day < start_day
          and (not plan.is_open(stage, january(4 + day)) or booked[day] == stage.capacity) {
        day += 1
      }

      if day >= start_day { break }
      booked[day] += 1
      if decks[at].passes(0, place + 1) > decks[at].passes(0, place) {
        passed.push(day + stage.wait)
      }
    }

    people = passed
  }

  decks[plan.stages.size].passes(0, plan.hired + people.count(day => day <= start_day))
}

// The workers that endless applicants would give with average luck, in fractions of a person.
pub fn most_workers_on_average(plan: Plan) -> F64 {
  start_day = plan.start_date.day - 4
  var arriving = List.filled(start_day + 1, 0.0)
  arriving[0] = 1e30
  for stage in plan.stages {
    var line = F64(stage.waiting), passing = List.filled(start_day + 1, 0.0)
    for day in 0..start_day {
      line += arriving[day]
      if not plan.is_open(stage, january(4 + day)) { continue }
      seen = if stage.capacity is some(capacity) { min(line, F64(capacity)) } else { line }
      line -= seen
      if day + stage.wait <= start_day {
        passing[day + stage.wait] += seen * F64(stage.pass_rate) / 100.0
      }
    }

    arriving = passing
  }

  (F64(plan.hired) + arriving.sum()) * F64(100 - plan.no_show_rate) / 100.0
}
