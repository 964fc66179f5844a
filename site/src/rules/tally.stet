// How many people are now in each place.
import fields
import time { Date }
import ./groups { cannot_finish, is_too_late }
import ./outset { headcount }
import ./plan { Plan }
import ./standing { counted, everyone_entered, failed_in, follow_log }

// `too_late` is how many of those in the line and the wait couldn't finish, even with no line.
pub data StageTally { stage: Size, name: Text, in_line: Int, in_wait: Int, too_late: Int }

pub StageTally is fields.Fields

pub data Tally { stages: List<StageTally>, failed: Int, hired: Int }

// There's none while the log has a mistake.
pub fn Tally.of(plan: Plan, today: Date) -> Tally? {
  claim (result is none) == (follow_log(plan, today) is :mistaken(_))

  // Everyone is in exactly one place: a line, a wait, failed or hired.
  claim if result is some(tally) { tally.everyone() == everyone_entered(plan, today) }

  :known(outset) = follow_log(plan, today) else return none
  entries = counted(plan, today)
  Tally {
    stages: List.filled_by(plan.stages.size, at => {
      people = outset.stages[at]
      late_in_line = if cannot_finish(plan, at, today, today) { people.waiting } else { 0 }
      late_groups = people.groups.filter(group => is_too_late(plan, at, group, today))
      StageTally {
        stage: at,
        name: plan.stage_name(at),
        in_line: people.waiting,
        in_wait: headcount(people.groups),
        too_late: late_in_line + headcount(late_groups),
      }
    }),
    failed: plan.positions().sum(at => failed_in(entries, at)),
    hired: outset.hired,
  }
}

pub fn Tally.everyone(self) -> Int {
  @stages.sum(stage => stage.in_line + stage.in_wait) + @failed + @hired
}

pub fn Tally.too_late(self) -> Int { @stages.sum(stage => stage.too_late) }
