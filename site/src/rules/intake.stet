// A schedule of applicants: the same number each day, until there are enough.
import ./course { Course, max_applicants }

pub type Applicants = Int where 0 <= it <= max_applicants

pub data Intake { pace: Applicants, total: Applicants }

pub const nobody = Intake { pace: 0, total: 0 }

// Everyone at once, which no other intake can beat.
pub const flood = Intake { pace: max_applicants, total: max_applicants }

// The same pace on every day that can help.
pub fn steady(pace: Applicants) -> Intake { Intake { pace, total: max_applicants } }

// The running total of applicants on each day. They're only asked for on days when the first stage
// is open, and never after its deadline.
pub fn Intake.applied(self, course: Course) -> List<Int> {
  last_day = course.deadline(0)
  var applied = List<Int>(), total = 0
  for day, slots in course.lanes[0].slots {
    if slots > 0 and day <= last_day { total = min(total + @pace, @total) }
    applied.push(total)
  }

  applied
}
