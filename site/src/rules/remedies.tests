import ./deck { shuffled_decks }
import ./plan { Stage }
import ./samples { daily_stage, january, week_plan }

fn remedies_for(plan: Plan) -> List<Remedy> {
  find_remedies(plan, january(4), shuffled_decks(plan))
}

test "each remedy is the smallest change of its kind" {
  // Two a day for seven days is 14. It takes 5 a day to see 29, or else 15 days.
  plan = Plan { ..week_plan([Stage { ..daily_stage(1), capacity: 2 }]), workers: 29 }
  expect remedies_for(plan) == [
    Remedy { kind: :more_capacity, plan: plan.with_capacity(0, 5) },
    Remedy { kind: :later_start, plan: Plan { ..plan, start_date: january(19) } },
    Remedy { kind: :smaller_order, plan: Plan { ..plan, workers: 14 } },
  ]
}

test "every stage that's too tight is raised, and no other" {
  stages = List.filled_by(3, at => Stage { ..daily_stage(at), capacity: [2, 9, 3][at] })
  remedies = remedies_for(Plan { ..week_plan(stages), workers: 28 })
  expect remedies[0].plan.stages.map(stage => stage.capacity else 0) == [4, 9, 4]
}

test "when nobody can finish, only a later start helps, and it isn't at the weekend" {
  // The first applicant would be ready on Saturday the 16th.
  remedies = remedies_for(week_plan([Stage { ..daily_stage(1), wait: 12 }]))
  expect remedies.map(remedy => (remedy.kind, remedy.plan.start_date))
    == [(:later_start, january(18))]
}
