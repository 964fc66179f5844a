// How people move through the stages. Each stage sees its line in order, as many as it has slots
// for, and the rest keep their places until its next open day.
//
// Every list here is a running total, with an entry for each day of the course.
import ./course { Course, Lane }
import ./deck { Deck, Rehearsal }

// How many people the stage has seen, given how many have reached it.
pub fn see(lane: Lane, arrived: [Int]) -> List<Int> {
  var seen = List.filled(arrived.size, 0), total = 0
  for day, reached in arrived {
    total = min(lane.waiting + reached, total + lane.slots[day])
    seen[day] = total
  }

  seen
}

// How many have passed the stage and waited out its delay, given how many it has seen.
pub fn hand_on(lane: Lane, deck: Deck, rehearsal: Rehearsal, seen: [Int]) -> List<Int> {
  List.filled_by(seen.size, day => {
    if day < lane.wait { 0 } else { deck.passes(rehearsal, seen[day - lane.wait]) }
  })
}

// How many people show up for work on the start date.
pub fn workers(course: Course, decks: [Deck], rehearsal: Rehearsal, applied: [Int]) -> Int {
  var arrived: List<Int> = applied
  for stage, lane in course.lanes {
    arrived = hand_on(lane, decks[stage], rehearsal, see(lane, arrived))
  }

  decks[course.lanes.size].passes(rehearsal, course.hired + arrived[course.start_day])
}
