// A schedule of applicants: the same number each day, until there are enough.
import ./course { Course, max_applicants }
import ./log { Count }
import ./model { Run, feeding_the_first_stage_is_enough, is_schedule }

pub type Applicants = Int where 0 <= it <= max_applicants

// Today's pace takes in those who are logged, and the applicants to come are on top of them.
pub const max_pace = max_applicants + 999

claim every logged: Count { max_pace - logged >= max_applicants }

pub type Pace = Int where 0 <= it <= max_pace

pub data Intake { pace: Pace, total: Applicants }

pub const nobody = Intake { pace: 0, total: 0 }

// Everyone at once, which no other intake can beat.
pub const flood = Intake { pace: max_pace, total: max_applicants }

// The same pace on every day that can help.
pub fn steady(pace: Pace) -> Intake { Intake { pace, total: max_applicants } }

// Applicants are only asked for on days when the first stage is open and they could still finish.
pub spec fn is_recruiting_day(course: Course, day: Int) -> Bool {
  require 0 <= day <= course.start_day

  course.lanes[0].slots[day] > 0 and course.can_finish(0, day)
}

// The running total, on each day, of the applicants who are still to come. Those who have already
// come today are part of today's pace, and of no other day's.
pub fn Intake.applied(self, course: Course) -> List<Int> {
  claim is_schedule(course, result) and every total in result { total <= @total }
  claim every day, total in result {
    before = if day == 0 { 0 } else { result[day - 1] }
    asked = if day == 0 { max(@pace - course.applied_today, 0) } else { @pace }
    total == if is_recruiting_day(course, day) { min(before + asked, @total) } else { before }
  }

  last_day = course.deadline(0)
  var applied = List<Int>(), total = 0
  for day, slots in course.lanes[0].slots {
    already = if day == 0 { course.applied_today } else { 0 }
    if slots > 0 and day <= last_day { total = min(total + max(@pace - already, 0), @total) }
    applied.push(total)
  }

  applied
}

pub proof fn a_larger_intake_is_never_behind(course: Course, smaller: Intake, larger: Intake) {
  require smaller.pace <= larger.pace and smaller.total <= larger.total
  claim every day in 0..=course.start_day {
    smaller.applied(course)[day] <= larger.applied(course)[day]
  }
}

// Applicants who come faster than the first stage can see them would do as well to come later.
pub proof fn a_pace_above_capacity_adds_nothing(run: Run, intake: Intake, capacity: Pace) {
  require run.is_whole() and run.applied == intake.applied(run.course)
  require run.course.lanes[0].sees_at_most(capacity)

  spec slower = Intake { ..intake, pace: capacity }.applied(run.course)
  claim run.workers() <= run.given(slower).workers()

  // At the slower pace, everyone whom the first stage saw is still there in time to be seen.
  prove every day in 0..=run.course.start_day {
    if run.course.can_finish(0, day) {
      run.seen(0, day) <= run.course.lanes[0].waiting + slower[day]
    }
  }

  feeding_the_first_stage_is_enough(run, run.given(slower))
}
