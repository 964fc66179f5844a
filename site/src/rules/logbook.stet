// The log as the recruiter sees it.
import time { Date }
import ./course { date_on }
import ./log { Entry, Results }
import ./outset { headcount }
import ./plan { PassRate, Plan }
import ./standing { counted, failed_in, passed_in }

const most_days_back = 120
const enough_results = 20

// It's blank if nothing has been typed for the date.
pub fn entry_on(plan: Plan, date: Date) -> Entry {
  plan.log.first_where(entry => entry.date == date)
    else Entry { date, stages: List.filled(plan.stages.size, Results {}) }
}

// There's a row for each date of recruiting up to today, and for any other date that has an entry.
pub fn rows(plan: Plan, today: Date) -> List<Entry> {
  recent = List
    .filled_by(most_days_back + 1, back => date_on(today, -back))
    .filter(date => date >= plan.recruit_from)
  Set.of(recent + plan.log.map(entry => entry.date))
    .keys()
    .sorted()
    .map(date => entry_on(plan, date))
}

spec fn is_anyone_typed_in(plan: Plan) -> Bool {
  plan.hired > 0 or any stage in plan.stages { stage.waiting > 0 or not stage.groups.is_empty() }
}

// How many people are typed in by hand: in line, in a group or already hired.
pub fn typed_in(plan: Plan) -> Int {
  claim (result == 0) == not is_anyone_typed_in(plan)

  plan.hired + plan.stages.sum(stage => stage.waiting + headcount(stage.groups))
}

pub fn first_unlogged(plan: Plan, today: Date) -> Date? {
  claim if result is some(date) { date < today }

  // People who are typed in by hand took their earlier steps before the log began. To ask for those
  // days would be to count them twice.
  claim if result is some(date) and is_anyone_typed_in(plan) {
    any entry in plan.log { entry.date <= date }
  }

  is_asked_from_the_start = typed_in(plan) == 0
  rows(plan, today)
    .filter(row => row.date < today)
    .filter(row => is_asked_from_the_start or plan.log.any(entry => entry.date <= row.date))
    .first_where(
      row => row.is_blank() and plan.stages.any(stage => plan.is_open(stage, row.date))
    )?.date
}

// How many of a stage's logged results were passes. One that's still to come isn't a result.
pub data Share { passed: Int, results: Int } where 0 <= @passed <= @results and @results > 0

pub fn Share.of(plan: Plan, at: Size, today: Date) -> Share? {
  entries = counted(plan, today)
  passed = passed_in(entries, at)
  results = passed + failed_in(entries, at)
  if results == 0 { none } else { Share { passed, results } }
}

// To the nearest percent, with halves rounded up.
pub fn Share.percent(self) -> Int {
  claim 0 <= result <= 100
  claim (2 * result - 1) * @results <= 200 * @passed < (2 * result + 1) * @results

  (200 * @passed + @results) / (2 * @results)
}

// There's none while there are too few results to go by.
pub fn Share.pass_rate(self) -> PassRate? {
  if @results < enough_results { none } else { max(@percent(), 1) }
}
