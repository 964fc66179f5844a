// Leaving a field enters what's in it, so one click often does two things.
import json
import test_tabs { css }
import ../page_helpers { open_log, press_and_release, settle }
import ../rules/cases { march, small_plan }
import ../rules/plan { Group, Plan }

with test_tabs

fn plan_under_way() -> Plan {
  var plan = Plan { ..small_plan(), workers: 4, start_date: march(12) }
  plan.stages[0].waiting = 2
  plan.stages[0].groups = [Group { people: 1, wait_ends: march(9) }]
  plan
}

test "a click that ends an entry does just what it would after Enter" {
  set_time_limit(10m)

  // Each of these adds something above the controls: the log's notes, a share, or a group's mark.
  (field, text) = each(
    ("Thu, Mar 4: applicants", "5"),
    ("Thu, Mar 4, Check: passed", "2"),
    ("Orientation: wait, days", "9"),
  )

  tab = open_log(plan_under_way())
  tab.resize(1280, 1200)
  for target in [
    "Orientation: Saturday",
    "Add a group to Orientation",
    "Orientation: per day",
    css(".stages > li:last-child label", text: "In line"),
  ] {
    var outcomes = List<(Text?, Text)>()
    for presses_enter in [true, false] {
      tab.type(field, text)
      if presses_enter { tab.press("enter") }
      press_and_release(tab, target)
      outcomes.push((tab.stored(:local, "plan"), tab.name_of(css(":focus"))))
      tab.store(:local, "plan", json.encode(plan_under_way()))
      settle()
    }

    expect outcomes[1] == outcomes[0] and outcomes[0].0 != json.encode(plan_under_way())
  }
}

test "a click that ends a number that's out of range counts, and the number's limit is given" {
  set_time_limit(2m)
  tab = open_log(plan_under_way())
  tab.type("Workers promised", "900")
  press_and_release(tab, "Check: Saturday")
  expect tab.attribute("Check: Saturday", "aria-pressed") == "true"
  expect tab.value("Workers promised") == "4" and tab.has_text(css("#notices"), "500")
}
