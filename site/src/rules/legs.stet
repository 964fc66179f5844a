// Follows each day's applicants from stage to stage, for the ribbons on the calendar.
import ./course { Course, Lane }
import ./deck { Deck }
import ./schedule { Schedule, StageDay }

// Some people's move to the stage at `to_stage`, where one past the last stage is the job itself.
// `applied_on` is none for people who were already in line or in a group. `is_late` says that the
// stage sees them too late to count.
pub data Leg {
  to_stage: Size,
  from_day: Int,
  to_day: Int,
  people: Int,
  applied_on: Int?,
  is_late: Bool = false,
}

// People who set off together on `day`, which is none if they were already in line. A group sets
// off when its wait ends.
data Party { day: Int?, people: Int, applied_on: Int? }

// A party that's in a stage's wait until the day `until`.
data Waiter { party: Party, until: Int, has_passed: Bool = false }

// The legs are in the order that people are seen, one stage after another.
pub fn find_legs(course: Course, decks: [Deck], schedule: Schedule) -> List<Leg> {
  var legs = List<Leg>()
  var line = List.filled_by(schedule.applied.size, day => {
    Party { day, people: schedule.applied[day], applied_on: day }
  })

  for at, row in schedule.stages {
    lane = course.lanes[at]
    line.insert(0, Party { day: none, people: lane.waiting, applied_on: none })
    var waiters = groups_in(lane)
    for (party, day) in appointments(line, row.days) {
      Party { people, applied_on, .. } = party
      if party.day is some(from_day) {
        is_late = row.days[day].is_late
        legs.push(Leg { to_stage: at, from_day, to_day: day, people, applied_on, is_late })
      }

      waiters.push(Waiter { party: Party { day, people, applied_on }, until: day + lane.wait })
    }

    line = those_who_pass(decks[at], waiters.filter(waiter => waiter.until <= course.start_day))
  }

  legs + legs_to_the_job(course, line)
}

fn groups_in(lane: Lane) -> List<Waiter> {
  var waiters = List<Waiter>()
  for (totals, has_passed) in [(lane.cleared, true), (lane.undecided, false)] {
    for day, total in totals {
      people = total - if day == 0 { 0 } else { totals[day - 1] }
      if people == 0 { continue }
      waiters.push(Waiter {
        party: Party { day, people, applied_on: none },
        until: day,
        has_passed,
      })
    }
  }

  waiters
}

// They draw their cards, and join the next line, in the order that their waits end.
fn those_who_pass(deck: Deck, waiters: [Waiter]) -> List<Party> {
  var drawn = 0
  waiters.sorted_by(waiter => waiter.until).map(waiter => {
    if waiter.has_passed { return waiter.party }
    passed_before = deck.passes(0, drawn)
    drawn += waiter.party.people
    Party { ..waiter.party, people: deck.passes(0, drawn) - passed_before }
  })
}

fn legs_to_the_job(course: Course, hires: [Party]) -> List<Leg> {
  hires.filter_map(party => {
    from_day = try party.day
    if party.people == 0 { return none }
    Leg {
      to_stage: course.lanes.size,
      from_day,
      to_day: course.start_day,
      people: party.people,
      applied_on: party.applied_on,
    }
  })
}

// Splits a line among the days on which its people are seen, first come first served.
fn appointments(line: [Party], days: [StageDay]) -> List<(Party, Int)> {
  var found = List<(Party, Int)>(), next = 0, taken = 0
  for day, stage_day in days {
    var places = stage_day.seen
    while places > 0 {
      people = min(places, line[next].people - taken)
      if people > 0 { found.push((Party { ..line[next], people }, day)) }
      places -= people
      taken += people
      if taken == line[next].people { (next, taken) = (next + 1, 0) }
    }
  }

  found
}
