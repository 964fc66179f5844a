import ./cases { small_plan_checked }

test "no stage is added or removed while the log has entries" {
  var plan = small_plan_checked()
  plan.add_stage()
  plan.remove_stage(1)
  expect plan == small_plan_checked()
}
