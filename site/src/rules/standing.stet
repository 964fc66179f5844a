// Where the log leaves everyone, which `set_out` gives. A stage's position `at` can be one past the
// last, for the job itself, whose line is the people who are hired.
import time { Date }
import ./log { Entry, applicants_in }
import ./outset { AtStage, Outset, headcount }
import ./plan { Group, GroupSize, Plan }

// On this date, a stage saw more people than it had.
pub data Mistake { date: Date, stage: Size, seen: Int, had: Int }

pub type Standing = known(Outset) | mistaken(Mistake)

// An entry counts from its own date, so today's counts at once.
pub fn counted(plan: Plan, today: Date) -> List<Entry> {
  plan.log.filter(entry => entry.date <= today)
}

pub fn passed_in(entries: [Entry], at: Size) -> Int {
  entries.sum(entry => entry.at(at).passed else 0)
}

pub fn failed_in(entries: [Entry], at: Size) -> Int {
  entries.sum(entry => entry.at(at).failed else 0)
}

fn seen_in(entries: [Entry], at: Size) -> Int { entries.sum(entry => entry.at(at).seen()) }

fn typed_line(plan: Plan, at: Size) -> Int { plan.stages.get(at)?.waiting else plan.hired }

fn typed_groups(plan: Plan, at: Size, has_passed: Bool) -> List<Group> {
  plan.stages[at].groups.filter(group => group.has_passed == has_passed)
}

// Everyone whom a stage has had to see by the end of these entries, whether or not it has seen
// them.
fn reached(plan: Plan, entries: [Entry], at: Size) -> Int {
  if at == 0 { return typed_line(plan, 0) + applicants_in(entries) }
  typed_line(plan, at) + headcount(typed_groups(plan, at - 1, true)) + passed_in(entries, at - 1)
}

fn had_on(plan: Plan, entries: [Entry], index: Size, at: Size) -> Int {
  reached(plan, entries[..index + 1], at) - seen_in(entries[..index], at)
}

// Whether no stage saw more people than it had, in the first so many entries.
spec fn is_sound(plan: Plan, entries: [Entry], count: Int) -> Bool {
  require count <= entries.size

  every index in 0..count {
    every at in 0..plan.stages.size {
      entries[index].at(at).seen() <= had_on(plan, entries, index, at)
    }
  }
}

// Whether this is the earliest entry that saw too many, with its two numbers.
spec fn Mistake.is_first_in(self, plan: Plan, entries: [Entry]) -> Bool {
  @stage < plan.stages.size and @seen > @had and any index, entry in entries {
    entry.date == @date
      and @seen == entry.at(@stage).seen()
      and @had == had_on(plan, entries, index, @stage)
      and is_sound(plan, entries, index)
  }
}

fn first_mistake(plan: Plan, entries: [Entry]) -> Mistake? {
  claim (result is none) == is_sound(plan, entries, entries.size)
  claim if result is some(mistake) { mistake.is_first_in(plan, entries) }

  for index, entry in entries {
    for stage in 0..plan.stages.size {
      (seen, had) = (entry.at(stage).seen(), had_on(plan, entries, index, stage))
      if seen > had { return Mistake { date: entry.date, stage, seen, had } }
    }
  }

  none
}

// Those of one entry's people who are in the wait that begins on its date.
fn logged_groups(plan: Plan, entry: Entry, at: Size, has_passed: Bool) -> List<Group> {
  spec it = entry.at(at)
  claim headcount(result) == ((if has_passed { it.passed } else { it.to_come }) else 0)

  results = entry.at(at)
  count = if has_passed { results.passed } else { results.to_come }
  people = GroupSize.of(count else 0) else return []
  wait_ends =
    entry.date.plus_days(plan.stages[at].wait) else panic("today is long before the year 9999")
  [Group { people, wait_ends, has_passed }]
}

// What's left of some groups, once so many people have been taken from the front.
fn without_first(groups: [Group], people: Int) -> List<Group> {
  proved require 0 <= people <= headcount(groups)
  claim headcount(result) == headcount(groups) - people

  var kept = List<Group>(), to_take = people
  for index, group in groups {
    invariant 0 <= to_take <= headcount(groups) - headcount(groups[..index])
    invariant headcount(kept) - to_take == headcount(groups[..index]) - people

    taken = min(to_take, group.people)
    to_take -= taken
    if taken < group.people { kept.push(Group { ..group, people: group.people - taken }) }
  }

  kept
}

// The people whom a stage could see next: its own line, and those who passed the stage before.
data Queue { line: Int, passed: List<Group> }

fn queue_for(plan: Plan, entries: [Entry], at: Size) -> Queue {
  proved require at <= plan.stages.size and is_sound(plan, entries, entries.size)
  proved require every entry in entries { entry.stages.size == plan.stages.size }
  claim result.line + headcount(result.passed) == reached(plan, entries, at) - seen_in(entries, at)
  claim if at == 0 { headcount(result.passed) == 0 }

  var line = typed_line(plan, at)
  var passed: List<Group> = if at == 0 { [] } else { typed_groups(plan, at - 1, true) }
  for index, entry in entries {
    invariant line >= 0 and if at == 0 { headcount(passed) == 0 }
    invariant line + headcount(passed)
      == reached(plan, entries[..index], at) - seen_in(entries[..index], at)

    if at == 0 {
      line += entry.applicants else 0
    } else {
      passed.extend(logged_groups(plan, entry, at - 1, true))
    }

    from_line = min(line, entry.at(at).seen())
    line -= from_line
    passed.sort_by(group => group.wait_ends)
    passed = without_first(passed, entry.at(at).seen() - from_line)
  }

  Queue { line, passed }
}

// Nothing moves these on, even when their wait is over, until their result is entered.
fn awaiting_results(plan: Plan, entries: [Entry], at: Size) -> List<Group> {
  claim headcount(result)
    == headcount(typed_groups(plan, at, false)) + entries.sum(entry => entry.at(at).to_come else 0)

  var groups = typed_groups(plan, at, false)
  for index, entry in entries {
    invariant headcount(groups)
      == headcount(typed_groups(plan, at, false))
        + entries[..index].sum(it => it.at(at).to_come else 0)

    groups.extend(logged_groups(plan, entry, at, false))
  }

  groups
}

// Everyone who was typed in, or who is logged as applying today or earlier.
pub spec fn everyone_entered(plan: Plan, today: Date) -> Int {
  plan.hired
    + plan.stages.sum(stage => stage.waiting + headcount(stage.groups))
    + plan.log.filter(entry => entry.date <= today).sum(entry => entry.applicants else 0)
}

// The log never makes up, loses or doubles a person.
spec fn accounts_for_everyone(outset: Outset, plan: Plan, today: Date) -> Bool {
  past = counted(plan, today)
  outset.people() + range_list(0, plan.stages.size).sum(at => failed_in(past, at))
    == everyone_entered(plan, today)
}

// Where planning begins, for the answer and the tally alike.
pub fn set_out(plan: Plan, today: Date) -> Standing {
  spec past = counted(plan, today)
  claim (result is :known(_)) == is_sound(plan, past, past.size)
  claim if result is :mistaken(mistake) { mistake.is_first_in(plan, past) }
  claim if result is :known(outset) {
    outset.date == max(plan.recruit_from, today) and outset.stages.size == plan.stages.size
  }

  // Until an entry counts, planning begins from just what was typed.
  claim if plan.log.all(entry => entry.date > today) {
    result == :known(Outset.as_typed(plan, max(plan.recruit_from, today)))
  } else if result is :known(outset) {
    outset == follow_log(plan, today)
  }

  claim if result is :known(outset) { accounts_for_everyone(outset, plan, today) }

  // With no entry to move it on, a group stays in its stage's wait even if that's over. The next
  // stage has it from the first day either way, but this way the calendar draws it as it was typed.
  entries = counted(plan, today)
  if entries.is_empty() {
    return :known(Outset.as_typed(plan, plan.planning_begins(today)))
  }

  if first_mistake(plan, entries) is some(mistake) { return :mistaken(mistake) }
  :known(follow_log(plan, today))
}

fn follow_log(plan: Plan, today: Date) -> Outset {
  proved require is_sound(plan, counted(plan, today), counted(plan, today).size)
  claim result.date == max(plan.recruit_from, today) and result.stages.size == plan.stages.size
  claim accounts_for_everyone(result, plan, today)

  // What's logged for today is taken from the first day's pace and places, if today is that day.
  spec todays = plan.log.filter(entry => entry.date == today and today >= plan.recruit_from)
  claim result.applied_today == todays.sum(entry => entry.applicants else 0)
    and every at, stage in result.stages {
      stage.seen_today == todays.sum(entry => entry.at(at).seen())
    }

  (entries, date) = (counted(plan, today), plan.planning_begins(today))
  so_far = plan.log.filter(entry => entry.date == today and today == date)
  var stages = List<AtStage>(), line = queue_for(plan, entries, 0).line
  for at in 0..plan.stages.size {
    // Whoever has been entered so far is placed, or else is at this stage or has been seen by it.
    invariant stages.size == at
    invariant every earlier, stage in stages { stage.seen_today == seen_in(so_far, earlier) }
    invariant stages.sum(stage => stage.waiting + headcount(stage.groups))
        + range_list(0, at).sum(earlier => failed_in(entries, earlier))
        + line
        + seen_in(entries, at)
      == plan.stages[..at].sum(stage => stage.waiting + headcount(stage.groups))
        + typed_line(plan, at)
        + applicants_in(entries)

    prove seen_in(entries, at)
      == passed_in(entries, at)
        + failed_in(entries, at)
        + entries.sum(entry => entry.at(at).to_come else 0)
    prove headcount(plan.stages[at].groups)
      == headcount(typed_groups(plan, at, true)) + headcount(typed_groups(plan, at, false))

    next = queue_for(plan, entries, at + 1)
    stages.push(AtStage {
      waiting: line,
      groups: next.passed + awaiting_results(plan, entries, at),
      seen_today: seen_in(so_far, at),
    })

    line = next.line
  }

  as_logged = Outset { date, stages, hired: line, applied_today: applicants_in(so_far) }
  as_logged.with_waits_ended(today)
}

// Whether the next stage has yet to see any of a typed group. That isn't known while the log has a
// mistake, unless the group's result is still to come.
pub fn is_untaken(plan: Plan, at: Size, group: Group, today: Date) -> Bool {
  require at < plan.stages.size
  claim if plan.log.is_empty() { result }

  entries = counted(plan, today)
  if entries.is_empty() or not group.has_passed { return true }
  if first_mistake(plan, entries) is not none { return false }
  left = queue_for(plan, entries, at + 1).passed
  headcount(left.filter(other => other.wait_ends == group.wait_ends)) >= group.people
}
