// How people move through the stages. Each stage sees its line in order, as many as it has slots
// for, and the rest keep their places until its next open day.
//
// Every list here is a running total, with an entry for each day of the course.
import ./course { Course, Lane }
import ./deck { Deck, Rehearsal }
import ./model { Run }

pub fn on_day(totals: [Int], day: Int) -> Int {
  totals[day] - if day == 0 { 0 } else { totals[day - 1] }
}

// How many people the stage has seen, given how many have reached it.
pub fn see(lane: Lane, arrived: [Int]) -> List<Int> {
  require arrived.size == lane.slots.size
  claim result.size == arrived.size
  claim every day, total in result {
    total == min(
      lane.waiting + arrived[day],
      (if day == 0 { 0 } else { result[day - 1] }) + lane.slots[day],
    )
  }

  var seen = List.filled(arrived.size, 0), total = 0
  for day, reached in arrived {
    total = min(lane.waiting + reached, total + lane.slots[day])
    seen[day] = total
  }

  seen
}

// How many have passed the stage and waited out its delay, given how many it has seen.
pub fn hand_on(lane: Lane, deck: Deck, rehearsal: Rehearsal, seen: [Int]) -> List<Int> {
  proved require every total in seen { total >= 0 }
  claim result.size == seen.size
  claim every day, total in result {
    total == if day < lane.wait { 0 } else { deck.passes(rehearsal, seen[day - lane.wait]) }
  }

  // Looking in the deck is the slow part, and on many days nobody new is seen.
  var ready = List.filled(seen.size, 0), drawn = 0, passed = 0
  for day in lane.wait..seen.size {
    invariant drawn >= 0 and passed == deck.passes(rehearsal, drawn) and ready.size == seen.size

    // The days so far are filled in, and the rest still have nobody.
    invariant every at, total in ready {
      total == if lane.wait <= at < day { deck.passes(rehearsal, seen[at - lane.wait]) } else { 0 }
    }

    if seen[day - lane.wait] != drawn {
      drawn = seen[day - lane.wait]
      passed = deck.passes(rehearsal, drawn)
    }

    ready[day] = passed
  }

  ready
}

// How many people show up for work on the start date.
pub fn workers(course: Course, decks: [Deck], rehearsal: Rehearsal, applied: [Int]) -> Int {
  spec run = Run { course, decks, rehearsal, applied }
  proved require run.is_whole()
  claim result == run.workers()

  var arrived: List<Int> = applied
  for stage, lane in course.lanes {
    invariant every day, total in arrived { total == run.arrived(stage, day) }

    seen = see(lane, arrived)
    prove every day in 0..seen.size { seen[day] == run.seen(stage, day) }
    arrived = hand_on(lane, decks[stage], rehearsal, seen)
  }

  decks[course.lanes.size].passes(rehearsal, course.hired + arrived[course.start_day])
}
