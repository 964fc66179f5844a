// Where planning sets out from: its first day, and the people who are already on their way by then.
import time { Date }
import ./log { Count, max_logged_applicants }
import ./plan { Group, Plan, max_groups, max_stages, max_waiting }

// Everyone who can be entered. They could all be in one place.
pub const max_people =
  max_stages * (max_waiting + max_groups * max_waiting) + max_waiting + max_logged_applicants

pub type Crowd = Int where 0 <= it <= max_people

pub fn headcount(groups: [Group]) -> Int { groups.sum(group => group.people) }

// A stage's line, and the people in its wait. `seen_today` is how many it has already seen on the
// first day of planning, so it's 0 until recruiting has begun.
pub data AtStage { waiting: Crowd, groups: List<Group>, seen_today: Crowd = 0 }
  where headcount(@groups) <= max_people

// `applied_today` is how many have already applied on the first day of planning. Each of them is in
// the first line, or has been seen.
pub data Outset { date: Date, stages: List<AtStage>, hired: Crowd, applied_today: Count = 0 }
  where @stages.is_empty() or @applied_today <= @stages[0].waiting + @stages[0].seen_today

pub fn Outset.fits(self, plan: Plan) -> Bool {
  @date <= plan.start_date and @stages.size == plan.stages.size
}

pub fn Outset.as_typed(plan: Plan, date: Date) -> Outset {
  claim result.date == date and result.hired == plan.hired
  claim result.stages.size == plan.stages.size
  claim every at, stage in plan.stages {
    result.stages[at].waiting == stage.waiting and result.stages[at].groups == stage.groups
  }

  claim result.applied_today == 0 and every stage in result.stages { stage.seen_today == 0 }

  stages = plan.stages.map(stage => AtStage { waiting: stage.waiting, groups: stage.groups })
  Outset { date, stages, hired: plan.hired }
}

// Everyone in a line, in a wait or hired.
pub spec fn Outset.people(self) -> Int {
  @stages.sum(stage => stage.waiting + headcount(stage.groups)) + @hired
}

// Those who have passed a stage, and whose wait is over by `today`, join the next line or are
// hired.
pub fn Outset.with_waits_ended(self, today: Date) -> Outset {
  claim result.people() == @people()
  claim result.date == @date and result.applied_today == @applied_today
  claim result.stages.size == @stages.size
  claim every at, stage in result.stages { stage.seen_today == @stages[at].seen_today }

  var stages = List<AtStage>(), moving_on = 0
  for stage in @stages {
    staying = stage.groups.filter(group => not group.has_passed or group.wait_ends > today)
    stages.push(AtStage { ..stage, waiting: stage.waiting + moving_on, groups: staying })
    moving_on = headcount(stage.groups) - headcount(staying)
  }

  Outset { ..self, stages, hired: @hired + moving_on }
}
