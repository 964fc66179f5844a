import ./log { Entry, Results }
import ./plan { Stage }
import ./samples { Sketch, daily_stage, january, week_plan }

test "a plan reads back from its link" (sketch: Sketch, name: Text) {
  var plan = sketch.plan()
  plan.stages[0].name = name
  expect from_fragment(to_fragment(plan)) == plan
}

test "a link that's cut short, or whose plan breaks a rule, is refused" {
  plan = week_plan([daily_stage(1), daily_stage(2)])
  expect from_fragment(to_fragment(plan).first_bytes(60)) is none

  (good, bad) = each(
    (`"id":2`, `"id":1`),
    (`"pass_rate":100`, `"pass_rate":0`),
    (`"workers":10`, `"workers":501`),
    (`"groups":[]`, `"groups":[{"people":0,"wait_ends":"2027-01-05"}]`),
    (
      `"groups":[]`,
      "\"groups\":[{List.filled(11, `{"people":1,"wait_ends":"2027-01-05"}`).join(",")}]",
    ),
  )
  expect from_fragment("plan={codec.base64_url(json.encode(plan).replace(good, bad))}") is none
}

fn logged_plan() -> Plan {
  log: List<Entry> = [
    Entry { date: january(4), applicants: 9, stages: [Results { passed: 3, failed: 0 }] },
    Entry { date: january(5), stages: [Results { to_come: 2 }] },
  ]

  Plan { ..week_plan([daily_stage(1)]), log }
}

test "a log reads back from its link, with its blanks and its zeros" {
  expect from_fragment(to_fragment(logged_plan())) == logged_plan()
}

test "a link whose log breaks a rule is refused" {
  (good, bad) = each(
    (`"applicants":9`, `"applicants":1000`),
    (`"date":"2027-01-05"`, `"date":"2027-01-04"`),
    (`"date":"2027-01-05"`, `"date":"2027-01-03"`),
    (`{"to_come":2}`, `{"to_come":2},{}`),
    (`{"to_come":2}`, `{}`),
  )
  text = json.encode(logged_plan()).replace(good, bad)
  expect from_fragment("plan={codec.base64_url(text)}") is none
}

// People keep links, so this one has to go on working. It has every field that a plan had before
// groups.
test "a link that has already been sent still opens" {
  sent = "plan="
    + "eyJ3b3JrZXJzIjoxMCwicmVjcnVpdF9mcm9tIjoiMjAyNy0wMS0wNCIsInN0YXJ0X2RhdGUiOiIyMDI3LTAxLTEx"
    + "IiwiY29uZmlkZW5jZSI6OTAsIm5vX3Nob3dfcmF0ZSI6MTUsInN0YWdlcyI6W3siaWQiOjEsIm5hbWUiOiJDYWbD"
    + "qSIsInBhc3NfcmF0ZSI6NTUsIndhaXQiOjIsImNhcGFjaXR5Ijo0MCwid2Vla2RheXMiOlsibW9uZGF5Iiwic3Vu"
    + "ZGF5Il0sIndhaXRpbmciOjN9XSwiaGlyZWQiOjQsImRheXNfb2ZmIjpbIjIwMjctMDEtMDYiXX0"
  stage = Stage {
    id: 1,
    name: "Café",
    pass_rate: 55,
    wait: 2,
    capacity: 40,
    weekdays: [:monday, :sunday],
    waiting: 3,
  }

  expect from_fragment(sent)
    == Plan { ..week_plan([stage]), no_show_rate: 15, hired: 4, days_off: [january(6)] }
}
