// Follows each day's applicants from stage to stage, for the ribbons on the calendar.
import ./course { Course }
import ./deck { Deck }
import ./schedule { Schedule, StageDay }

// Some people's move to the stage at `to_stage`, where one past the last stage is the job itself.
// `applied_on` is none for people who were already in line.
pub data Leg { to_stage: Size, from_day: Int, to_day: Int, people: Int, applied_on: Int? }

// People who set off together on `day`, which is none if they were already in line.
data Group { day: Int?, people: Int, applied_on: Int? }

// The legs are in the order that people are seen, one stage after another.
pub fn find_legs(course: Course, decks: [Deck], schedule: Schedule) -> List<Leg> {
  var legs = List<Leg>()
  var line = List.filled_by(schedule.applied.size, day => {
    Group { day, people: schedule.applied[day], applied_on: day }
  })

  for at, row in schedule.stages {
    line.insert(0, Group { day: none, people: course.lanes[at].waiting, applied_on: none })
    var passed = List<Group>(), seen = 0
    for (group, day) in appointments(line, row.days) {
      Group { people, applied_on, .. } = group
      if group.day is some(from_day) {
        legs.push(Leg { to_stage: at, from_day, to_day: day, people, applied_on })
      }

      passed.push(Group {
        day,
        people: decks[at].passes(0, seen + people) - decks[at].passes(0, seen),
        applied_on,
      })

      seen += people
    }

    line = passed
  }

  legs + legs_to_the_job(course, line)
}

fn legs_to_the_job(course: Course, hires: [Group]) -> List<Leg> {
  job = course.lanes.size
  deadline = course.deadline(job - 1)
  hires.filter_map(group => {
    from_day = try group.day
    if from_day > deadline or group.people == 0 { return none }
    Leg {
      to_stage: job,
      from_day,
      to_day: course.start_day,
      people: group.people,
      applied_on: group.applied_on,
    }
  })
}

// Splits a line among the days on which its people are seen, first come first served.
fn appointments(line: [Group], days: [StageDay]) -> List<(Group, Int)> {
  var found = List<(Group, Int)>(), next = 0, taken = 0
  for day, stage_day in days {
    var places = stage_day.seen
    while places > 0 {
      people = min(places, line[next].people - taken)
      if people > 0 { found.push((Group { ..line[next], people }, day)) }
      places -= people
      taken += people
      if taken == line[next].people { (next, taken) = (next + 1, 0) }
    }
  }

  found
}
