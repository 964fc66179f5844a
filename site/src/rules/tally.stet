// How many people are now in each place.
import fields
import time { Date }
import ./groups { cannot_finish, is_too_late }
import ./outset { headcount }
import ./plan { Plan }
import ./standing { counted, everyone_entered, failed_in, set_out }

// `too_late` is how many of those in the line and the wait couldn't finish, even with no line.
pub data StageTally { stage: Size, name: Text, in_line: Int, in_wait: Int, too_late: Int }

pub StageTally is fields.Fields

pub data Tally { stages: List<StageTally>, failed: Int, hired: Int }

// There's none while the log has a mistake.
pub fn Tally.of(plan: Plan, today: Date) -> Tally? {
  claim (result is none) == (set_out(plan, today) is :mistaken(_))

  // Everyone is in exactly one place: a line, a wait, failed or hired.
  claim if result is some(tally) { tally.everyone() == everyone_entered(plan, today) }

  :known(outset) = set_out(plan, today) else return none

  // Until an entry counts, the outset can still have a group whose wait is over.
  now = outset.with_waits_ended(today)
  stages = List.filled_by(plan.stages.size, at => {
    people = now.stages[at]
    late_in_line = if cannot_finish(plan, at, today, today) { people.waiting } else { 0 }
    late_groups = people.groups.filter(group => is_too_late(plan, at, group, today))
    StageTally {
      stage: at,
      name: plan.stage_name(at),
      in_line: people.waiting,
      in_wait: headcount(people.groups),
      too_late: late_in_line + headcount(late_groups),
    }
  })

  prove stages.sum(stage => stage.in_line + stage.in_wait) + now.hired == now.people()

  entries = counted(plan, today)
  failed = plan.positions().sum(at => failed_in(entries, at))
  prove failed == range_list(0, plan.stages.size).sum(at => failed_in(entries, at))
  prove outset.people() + failed == everyone_entered(plan, today)
  Tally { stages, failed, hired: now.hired }
}

pub fn Tally.everyone(self) -> Int {
  @stages.sum(stage => stage.in_line + stage.in_wait) + @failed + @hired
}

pub fn Tally.too_late(self) -> Int { @stages.sum(stage => stage.too_late) }
