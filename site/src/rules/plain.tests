// Slow and obvious versions of the funnel, to compare the real one with. Their plans begin on
// January 4.
import random
import time
import ./deck { even_decks }
import ./plan { Group, Plan }
import ./samples { january }

fn day_of(group: Group) -> Int { max(time.days_between(january(4), group.wait_ends), 0) }

// Each person is the day on which they reach the next stage, and takes the first
// slot that's free from then on. `seen_today` has those whom each stage has already seen that day.
pub fn workers_one_by_one(plan: Plan, applied_on: [Int], seen_today: [Int] = []) -> Int {
  decks = even_decks(plan)
  start_day = plan.start_date.day - 4
  var people: List<Int> = applied_on
  for at, stage in plan.stages {
    var booked = [seen_today.get(at) else 0] + List.filled(start_day, 0)
    var passed = List<Int>(), results_due = List<Int>()
    for group in stage.groups {
      days = List.filled(group.people, day_of(group))
      if group.has_passed { passed.extend(days) } else { results_due.extend(days) }
    }

    for ready_on in (List.filled(stage.waiting, 0) + people).sorted() {
      var day = ready_on
      while day < start_day
          and (not plan.is_open(stage, january(4 + day))
            or (stage.capacity is some(most) and booked[day] >= most)) {
        day += 1
      }

      if day >= start_day { break }
      booked[day] += 1
      results_due.push(day + stage.wait)
    }

    for place, day in results_due.sorted() {
      if decks[at].passes(0, place + 1) > decks[at].passes(0, place) { passed.push(day) }
    }

    people = passed
  }

  decks[plan.stages.size].passes(0, plan.hired + people.count(day => day <= start_day))
}

// The workers that endless applicants would give with average luck, in fractions of a person.
pub fn most_workers_on_average(plan: Plan) -> F64 {
  start_day = plan.start_date.day - 4
  var arriving = List.filled(start_day + 1, 0.0)
  arriving[0] = 1e30
  for stage in plan.stages {
    var line = F64(stage.waiting), passing = List.filled(start_day + 1, 0.0)
    for group in stage.groups.filter(group => day_of(group) <= start_day) {
      rate = if group.has_passed { 100 } else { stage.pass_rate }
      passing[day_of(group)] += F64(group.people * rate) / 100.0
    }

    for day in 0..start_day {
      line += arriving[day]
      if not plan.is_open(stage, january(4 + day)) { continue }
      seen = if stage.capacity is some(capacity) { min(line, F64(capacity)) } else { line }
      line -= seen
      if day + stage.wait <= start_day {
        passing[day + stage.wait] += seen * F64(stage.pass_rate) / 100.0
      }
    }

    arriving = passing
  }

  (F64(plan.hired) + arriving.sum()) * F64(100 - plan.no_show_rate) / 100.0
}

// The share of many runs that fill the order, when each person tosses a coin of their own.
// `applying` has each day's new applicants.
pub fn chance_by_tossing_coins(plan: Plan, applying: [Int]) -> F64 {
  runs = 4000
  start_day = time.days_between(january(4), plan.start_date)
  open_days = plan.stages.map(stage => {
    january(4).through(plan.start_date).map(date => plan.is_open(stage, date))
  })

  var rng = random.new(7), filled = 0
  for _ in 0..runs {
    var arriving: List<Int> = applying
    for at, stage in plan.stages {
      var line: Int = stage.waiting, passing = List.filled(start_day + 1, 0)
      for group in stage.groups.filter(group => day_of(group) <= start_day) {
        rate = if group.has_passed { 100 } else { stage.pass_rate }
        passing[day_of(group)] += heads(edit rng, group.people, rate)
      }

      for day in 0..start_day {
        line += arriving[day]
        if not open_days[at][day] or day + stage.wait > start_day { continue }
        seen = min(line, stage.capacity else line)
        line -= seen
        passing[day + stage.wait] += heads(edit rng, seen, stage.pass_rate)
      }

      arriving = passing
    }

    if heads(edit rng, plan.hired + arriving.sum(), 100 - plan.no_show_rate) >= plan.workers {
      filled += 1
    }
  }

  F64(filled) / F64(runs)
}

fn heads(edit rng: random.Rng, tosses: Int, percent: Int) -> Int {
  var count = 0
  for _ in 0..tosses {
    if rng.below(100) < percent { count += 1 }
  }

  count
}
