// Where the log leaves everyone. A stage's position `at` can be one past the last, for the job
// itself, whose line is the people who are hired.
import time { Date }
import ./log { Entry, applicants_in }
import ./outset { AtStage, Outset, headcount }
import ./plan { Group, GroupSize, Plan }

// On this date, a stage saw more people than it had.
pub data Mistake { date: Date, stage: Size, seen: Int, had: Int }

pub type Standing = known(Outset) | mistaken(Mistake)

// An entry counts once its day is over.
pub fn counted(plan: Plan, today: Date) -> List<Entry> {
  plan.log.filter(entry => entry.date < today)
}

pub fn passed_in(entries: [Entry], at: Size) -> Int {
  entries.sum(entry => entry.stages[at].passed else 0)
}

pub fn failed_in(entries: [Entry], at: Size) -> Int {
  entries.sum(entry => entry.stages[at].failed else 0)
}

// The job sees nobody.
fn seen_on(entry: Entry, at: Size) -> Int { entry.stages.get(at)?.seen() else 0 }

fn typed_line(plan: Plan, at: Size) -> Int { plan.stages.get(at)?.waiting else plan.hired }

fn typed_groups(plan: Plan, at: Size, has_passed: Bool) -> List<Group> {
  plan.stages[at].groups.filter(group => group.has_passed == has_passed)
}

// Everyone whom a stage has had to see by the end of these entries, whether or not it has seen
// them.
fn reached(plan: Plan, entries: [Entry], at: Size) -> Int {
  if at == 0 { return typed_line(plan, 0) + applicants_in(entries) }
  typed_line(plan, at) + headcount(typed_groups(plan, at - 1, true)) + passed_in(entries, at - 1)
}

fn had_on(plan: Plan, entries: [Entry], index: Size, at: Size) -> Int {
  reached(plan, entries[..index + 1], at) - entries[..index].sum(entry => seen_on(entry, at))
}

fn first_mistake(plan: Plan, entries: [Entry]) -> Mistake? {
  for index, entry in entries {
    for stage in 0..plan.stages.size {
      (seen, had) = (seen_on(entry, stage), had_on(plan, entries, index, stage))
      if seen > had { return Mistake { date: entry.date, stage, seen, had } }
    }
  }

  none
}

// Those of one entry's people who are in the wait that begins on its date.
fn logged_groups(plan: Plan, entry: Entry, at: Size, has_passed: Bool) -> List<Group> {
  results = entry.stages[at]
  count = if has_passed { results.passed } else { results.to_come }
  people = GroupSize.of(count else 0) else return []
  wait_ends =
    entry.date.plus_days(plan.stages[at].wait) else panic("today is long before the year 9999")
  [Group { people, wait_ends, has_passed }]
}

// What's left of some groups, once so many people have been taken from the front.
fn without_first(groups: [Group], people: Int) -> List<Group> {
  require 0 <= people <= headcount(groups)

  var kept = List<Group>(), to_take = people
  for group in groups {
    taken = min(to_take, group.people)
    to_take -= taken
    if taken < group.people { kept.push(Group { ..group, people: group.people - taken }) }
  }

  kept
}

// The people whom a stage could see next: its own line, and those who passed the stage before.
data Queue { line: Int, passed: List<Group> }

fn queue_for(plan: Plan, entries: [Entry], at: Size) -> Queue {
  var line = typed_line(plan, at)
  var passed: List<Group> = if at == 0 { [] } else { typed_groups(plan, at - 1, true) }
  for entry in entries {
    if at == 0 {
      line += entry.applicants else 0
    } else {
      passed.extend(logged_groups(plan, entry, at - 1, true))
    }

    from_line = min(line, seen_on(entry, at))
    line -= from_line
    passed.sort_by(group => group.wait_ends)
    passed = without_first(passed, seen_on(entry, at) - from_line)
  }

  Queue { line, passed }
}

// Those whose wait is over have joined the line.
fn Queue.as_of(self, today: Date) -> Queue {
  Queue {
    line: @line + headcount(@passed.filter(group => group.wait_ends <= today)),
    passed: @passed.filter(group => group.wait_ends > today),
  }
}

// Nothing moves these on, even when their wait is over, until their result is entered.
fn awaiting_results(plan: Plan, entries: [Entry], at: Size) -> List<Group> {
  typed_groups(plan, at, false) + entries.flat_map(entry => logged_groups(plan, entry, at, false))
}

pub fn follow_log(plan: Plan, today: Date) -> Standing {
  entries = counted(plan, today)
  if first_mistake(plan, entries) is some(mistake) { return :mistaken(mistake) }

  var stages = List<AtStage>(), line = queue_for(plan, entries, 0).as_of(today).line
  for at in 0..plan.stages.size {
    next = queue_for(plan, entries, at + 1).as_of(today)
    stages.push(AtStage {
      waiting: line,
      groups: next.passed + awaiting_results(plan, entries, at),
    })

    line = next.line
  }

  :known(Outset { date: max(plan.recruit_from, today), stages, hired: line })
}

// Until an entry counts, planning begins from just what was typed.
pub fn set_out(plan: Plan, today: Date) -> Standing {
  if not counted(plan, today).is_empty() { return follow_log(plan, today) }
  :known(Outset.as_typed(plan, max(plan.recruit_from, today)))
}

// Whether the next stage has yet to see any of a typed group. That isn't known while the log has a
// mistake, unless the group's result is still to come.
pub fn is_untaken(plan: Plan, at: Size, group: Group, today: Date) -> Bool {
  if not group.has_passed { return true }
  entries = counted(plan, today)
  if first_mistake(plan, entries) is not none { return false }
  left = queue_for(plan, entries, at + 1).passed
  headcount(left.filter(other => other.wait_ends == group.wait_ends)) >= group.people
}
