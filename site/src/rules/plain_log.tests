// A slow and obvious version of the log, which moves one person at a time through each date.
import time { Date }
import ./course { date_on }
import ./log { Entry }
import ./plan { Group, Plan }
import ./standing { Mistake }

pub type Place = line(stage: Int) | wait(stage: Int, ends: Date, has_passed: Bool) | failed | hired

fn typed_people(plan: Plan) -> List<Place> {
  var people = List.filled(plan.hired, Place.hired)
  for at, stage in plan.stages {
    people.extend(List.filled(stage.waiting, Place.line(at)))
    for group in stage.groups {
      people.extend(List.filled(group.people, Place.wait(at, group.wait_ends, group.has_passed)))
    }
  }

  people
}

fn end_waits(edit people: List<Place>, plan: Plan, date: Date) {
  for edit place in people {
    if place is :wait(stage, ends, true) and ends <= date {
      place = if stage + 1 == plan.stages.size { :hired } else { :line(stage + 1) }
    }
  }
}

// The people whom a stage could see, in the order that it would see them.
fn candidates(people: [Place], at: Int) -> List<Int> {
  var in_line = List<Int>(), early = List<(Date, Int)>()
  for person, place in people {
    if place == :line(at) { in_line.push(person) }
    if place is :wait(stage, ends, true) and stage == at - 1 { early.push((ends, person)) }
  }

  in_line + early.sorted().map(it => it.1)
}

fn play(edit people: List<Place>, plan: Plan, entry: Entry) fails Mistake {
  end_waits(edit people, plan, entry.date)
  people.extend(List.filled(entry.applicants else 0, Place.line(0)))
  for at, results in entry.stages {
    ends = date_on(entry.date, plan.stages[at].wait)
    fates = List.filled(results.passed else 0, Place.wait(at, ends, true))
      + List.filled(results.failed else 0, Place.failed)
      + List.filled(results.to_come else 0, Place.wait(at, ends, false))
    could_see = candidates(people, at)
    if fates.size > could_see.size {
      fail Mistake { date: entry.date, stage: at, seen: fates.size, had: could_see.size }
    }

    for turn, fate in fates { people[could_see[turn]] = fate }
  }
}

pub fn places_one_by_one(plan: Plan, today: Date) -> List<Place> fails Mistake {
  var people = typed_people(plan)
  for entry in plan.log {
    if entry.date <= today { play(edit people, plan, entry) }
  }

  end_waits(edit people, plan, today)
  people
}

// The plan with no log, and with each person in the line, group or hires that they're now in.
pub fn typed_by_hand(plan: Plan, today: Date) -> Plan fails Mistake {
  people = places_one_by_one(plan, today)
  var typed = Plan { ..plan, log: [], hired: people.count(place => place == :hired) }
  for at in plan.positions() {
    var groups = List<Group>()
    for place in Set.of(people).keys() {
      if place is :wait(stage, wait_ends, has_passed) and stage == at {
        groups.push(Group { people: people.count(it => it == place), wait_ends, has_passed })
      }
    }

    typed.stages[at].waiting = people.count(place => place == :line(at))
    typed.stages[at].groups = groups
  }

  typed
}

// How many people each stage has seen on a date.
pub fn seen_on(plan: Plan, date: Date) -> List<Int> {
  entry = plan.log.first_where(it => it.date == date) else return []
  entry.stages.map(it => (it.passed else 0) + (it.failed else 0) + (it.to_come else 0))
}
