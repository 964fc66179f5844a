// How people move through the stages. Each stage sees its line in order, as many as it has room
// for, and the rest keep their places until its next open day.
//
// Every list here is a running total, with an entry for each day of the course.
import ./course { Course, Lane, only_grows }
import ./deck { Deck, Rehearsal }
import ./model { Run }

pub fn on_day(totals: [Int], day: Int) -> Int {
  totals[day] - if day == 0 { 0 } else { totals[day - 1] }
}

// How many people the stage has seen, given how many have reached it. This and hand_on run millions
// of times for a plan, so each writes over the list that it's given.
pub fn see(lane: Lane, take totals: List<Int>) -> List<Int> {
  require totals.size == lane.slots.size > 0
  spec arrived = old totals
  claim result.size == arrived.size
  claim every day, total in result {
    total == min(
      lane.waiting + arrived[day],
      (if day == 0 { 0 } else { result[day - 1] }) + lane.room(day),
    )
  }

  // Starting below 0 takes off the slots that are gone, and costs the other days nothing.
  var total = lane.room(0) - lane.slots[0]
  for day, slots in lane.slots {
    total = min(lane.waiting + totals[day], total + slots)
    totals[day] = total
  }

  totals
}

// How many have passed the stage and waited out its delay, given how many it has seen. People draw
// their cards in the order that their waits end, so a group never changes the luck of an earlier
// day.
pub fn hand_on(lane: Lane, deck: Deck, rehearsal: Rehearsal, take totals: List<Int>) -> List<Int> {
  require totals.size == lane.slots.size
  proved require only_grows(lane.undecided) and only_grows(lane.cleared)
  proved require every total in totals { total >= 0 }
  spec seen = old totals
  claim result.size == seen.size
  claim every day, total in result {
    waited = if day < lane.wait { 0 } else { seen[day - lane.wait] }
    total == deck.passes(rehearsal, waited + lane.undecided[day]) + lane.cleared[day]
  }

  // Looking in the deck is the slow part, and on many days nobody new is seen.
  var drawn = 0, passed = 0

  // Most stages have no groups, and adding their zeros would take a sixth longer.
  has_groups = lane.released_by(totals.size - 1) > 0
  for day in reverse 0..totals.size {
    invariant drawn >= 0 and passed == deck.passes(rehearsal, drawn) and totals.size == seen.size

    // Going backward leaves the earlier days as they were, until they have been read.
    invariant every at in 0..day { totals[at] == seen[at] }

    // The later days have their answers.
    invariant every at in day..totals.size {
      waited = if at < lane.wait { 0 } else { seen[at - lane.wait] }
      totals[at] == deck.passes(rehearsal, waited + lane.undecided[at]) + lane.cleared[at]
    }

    var people = if day < lane.wait { 0 } else { totals[day - lane.wait] }
    if has_groups { people += lane.undecided[day] }
    if people != drawn { (drawn, passed) = (people, deck.passes(rehearsal, people)) }
    totals[day] = if has_groups { passed + lane.cleared[day] } else { passed }
  }

  totals
}

// How many people show up for work on the start date.
pub fn workers(course: Course, decks: [Deck], rehearsal: Rehearsal, applied: [Int]) -> Int {
  spec run = Run { course, decks, rehearsal, applied }
  proved require run.is_whole()
  claim result == run.workers()

  var arrived: List<Int> = applied
  for stage, lane in course.lanes {
    invariant every day, total in arrived { total == run.arrived(stage, day) }

    seen = see(lane, arrived)
    prove every day in 0..seen.size { seen[day] == run.seen(stage, day) }
    arrived = hand_on(lane, decks[stage], rehearsal, seen)
  }

  decks[course.lanes.size].passes(rehearsal, course.hired + arrived[course.start_day])
}
