import ./samples { Sketch, daily_stage, week_plan }

test "a plan reads back from its link" (sketch: Sketch, name: Text) {
  var plan = sketch.plan()
  plan.stages[0].name = name
  expect from_fragment(to_fragment(plan)) == plan
}

test "a link that's cut short, or whose plan breaks a rule, is refused" {
  plan = week_plan([daily_stage(1), daily_stage(2)])
  expect from_fragment(to_fragment(plan).first_bytes(60)) is none

  (good, bad) = each(
    (`"id":2`, `"id":1`),
    (`"pass_rate":100`, `"pass_rate":0`),
    (`"workers":10`, `"workers":501`),
  )
  expect from_fragment("plan={codec.base64_url(json.encode(plan).replace(good, bad))}") is none
}
