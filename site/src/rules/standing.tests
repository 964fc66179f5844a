import ./cases { passed }
import ./log { Count, Results }
import ./plain_log { Place, places_one_by_one }
import ./plan { Stage }
import ./rule_helpers { outset_on }
import ./samples { Day, Sketch, daily_stage, january, week_plan, with_log }

fn entry(day: Int, applicants: Count, first: Results, second: Results = Results {}) -> Entry {
  Entry { date: january(day), applicants, stages: [first, second] }
}

fn two_stages(log: List<Entry>, groups: List<Group> = []) -> Plan {
  stages: List<Stage> = [
    Stage { ..daily_stage(1), wait: 3, groups },
    Stage { ..daily_stage(2), wait: 1, capacity: 1, weekdays: [:sunday] },
  ]

  Plan { ..week_plan(stages), log }
}

test "an entry counts from its own date, and those who passed move on when their wait is" {
  plan = two_stages([entry(4, 9, Results { passed: 4, failed: 2 })])
  expect outset_on(january(3), plan) == Outset.as_typed(plan, january(4))
  expect outset_on(january(4), plan).applied_today == 9
    and outset_on(january(5), plan).applied_today == 0
  expect outset_on(january(4), plan).stages == [
    AtStage { waiting: 3, groups: [passed(4, january(7))], seen_today: 6 },
    AtStage { waiting: 0, groups: [] },
  ]
  expect outset_on(january(6), plan).stages
    == [AtStage { waiting: 3, groups: [passed(4, january(7))] }, AtStage { waiting: 0, groups: [] }]
  expect outset_on(january(7), plan).stages
    == [AtStage { waiting: 3, groups: [] }, AtStage { waiting: 4, groups: [] }]
}

test "a typed group whose wait is over stays where it was typed, until an entry counts" {
  groups: List<Group> = [passed(3, january(2)), Group { people: 5, wait_ends: january(2) }]
  plan = two_stages([entry(5, 0, Results {})], groups)
  expect outset_on(january(4), plan) == Outset.as_typed(plan, january(4))
  expect outset_on(january(5), plan).stages
    == [AtStage { waiting: 0, groups: groups[1..] }, AtStage { waiting: 3, groups: [] }]
}

test "before recruiting begins, today's entry takes nothing from the first day" {
  plan = two_stages([entry(3, 9, Results { passed: 4 }), entry(4, 7, Results { passed: 1 })])
  expect outset_on(january(3), plan).applied_today == 0
  expect outset_on(january(3), plan).stages[0]
    == AtStage { waiting: 5, groups: [passed(4, january(6))] }
}

test "a stage sees its line, and then those whose wait ends first, past its limit and when closed" {
  var plan = two_stages(
    [entry(4, 5, Results { passed: 5 }, Results { passed: 10 })],
    [passed(4, january(9)), passed(2, january(6))],
  )

  plan.stages[1].waiting = 2
  expect outset_on(january(5), plan).stages[0].groups == [passed(3, january(9))]
    and outset_on(january(5), plan).hired == 10
}

test "a stage can't take someone who only passed the one before on a later day" {
  log: List<Entry> = [
    entry(4, 5, Results {}, Results { failed: 2 }),
    entry(5, 0, Results { passed: 5 }),
  ]
  expect outset_on(january(6), two_stages(log, [passed(2, january(20))])).stages[0].groups
    == [passed(5, january(8))]
  expect set_out(two_stages(log), january(6))
    == :mistaken(Mistake { date: january(4), stage: 1, seen: 2, had: 0 })
}

test "someone whose result is to come stays in the wait, and can't be taken" {
  first = entry(4, 5, Results { passed: 1, to_come: 4 })
  expect outset_on(january(20), two_stages([first])).stages[0].groups
    == [Group { people: 4, wait_ends: january(7) }]
  expect set_out(two_stages([first, entry(9, 0, Results {}, Results { passed: 2 })]), january(20))
    == :mistaken(Mistake { date: january(9), stage: 1, seen: 2, had: 1 })
}

test "the earliest mistake is the one that's named, and only from its own date" {
  plan = two_stages([
    entry(4, 1, Results {}, Results { to_come: 1 }),
    entry(5, 0, Results { failed: 7 }),
  ])
  expect set_out(plan, january(3)) is :known(_)
  expect set_out(plan, january(each(4, 9)))
    == :mistaken(Mistake { date: january(4), stage: 1, seen: 1, had: 0 })
}

fn places_in(outset: Outset, failed: Int) -> List<Place> {
  var places = List.filled(outset.hired, Place.hired) + List.filled(failed, Place.failed)
  for at, stage in outset.stages {
    places.extend(List.filled(stage.waiting, Place.line(at)))
    for group in stage.groups {
      places.extend(List.filled(group.people, Place.wait(at, group.wait_ends, group.has_passed)))
    }
  }

  places
}

test "everyone is where following each person leaves them" (sketch: Sketch, seed: u16, day: Day) {
  (plan, today) = (with_log(sketch.plan(), seed, slips: each(0.0, 0.05)), january(1 + day / 2))
  expected = places_one_by_one(plan, today) catch mistake {
    expect set_out(plan, today) == :mistaken(mistake)
    return
  }

  failed = plan.positions().sum(at => failed_in(counted(plan, today), at))
  outset = outset_on(today, plan)
  is_as_typed = counted(plan, today).is_empty()
  found = places_in(if is_as_typed { outset.with_waits_ended(today) } else { outset }, failed)
  expect found.size == expected.size
  expect found.all(place => found.count(it => it == place) == expected.count(it => it == place))
}
