import test_tabs { BrowserTab, css }
import ../page_helpers { click, enter, headline, open_log, stage_counts }
import ../rules/cases {
  log_day, march, small_plan, small_plan_after_february, small_plan_begun, small_plan_checked,
  small_plan_oriented,
}
import ../rules/log { Results }
import ../rules/plan { Group, Plan }

with test_tabs

// Everyone, and those who failed, are hired and couldn't finish.
fn totals(tab: BrowserTab) -> List<Text> { tab.texts(css(".tally dd")) }

test "the tab counts each line and wait, and those who failed, are hired or couldn't finish" {
  set_time_limit(2m)
  tab = open_log(small_plan_oriented())
  expect stage_counts(tab) == ["Check|0|12|7", "Orientation|2|0|0"]
  expect totals(tab) == ["23", "1", "8", "7"]

  // Tuesday's five are now through their wait, and Wednesday's seven will be on Friday.
  enter(tab, "Check: wait, days", "2")
  expect stage_counts(tab) == ["Check|0|7|0", "Orientation|7|0|0"]
  enter(tab, "Mon, Mar 1: applicants", "0")
  expect totals(tab).is_empty()
  expect tab.is_visible("They’re counted once the marked entry is put right.")
}

test "a longer wait takes back those whom the log had hired" {
  set_time_limit(2m)
  var plan = small_plan_begun(8, passed: 8)
  for day in [3, 4] {
    log_day(edit plan, march(day), none, [Results {}, Results { passed: 4 }])
  }

  tab = open_log(plan, day: 5)
  expect totals(tab) == ["8", "0", "8", "0"]
  expect headline(tab) == "The people you already have are enough"

  enter(tab, "Orientation: wait, days", "5")
  expect totals(tab) == ["8", "0", "0", "4"]
  expect stage_counts(tab) == ["Check|0|0|0", "Orientation|0|8|4"]
  expect headline(tab) == "No number of applicants is enough"
}

test "the people who couldn't finish aren't in the fixes" {
  set_time_limit(2m)
  tab = open_log(small_plan_checked())
  expect stage_counts(tab) == ["Check|0|12|7", "Orientation|6|0|0"]
  expect tab.texts(css(".remedies button"))
    == ["Raise Orientation to 5 a day", "Start on Tue, Mar 9", "Promise 8 workers"]
}

test "today's people who can't finish are counted as that, and don't fill the order" {
  set_time_limit(2m)
  var plan = Plan { ..small_plan(), workers: 6 }
  for (day, count) in [(1, 6), (2, 0), (3, 5)] {
    log_day(edit plan, march(day), count, [Results { passed: count }])
  }

  tab = open_log(plan, day: 3)
  expect stage_counts(tab) == ["Check|0|11|5", "Orientation|0|0|0"]
  expect headline(tab) == "The people you already have are enough"
  click(tab, "Calendar")
  expect tab.texts(css(".workers")) == ["6 workers for 6 places"]
  enter(tab, "Workers promised", "7")
  expect headline(tab) == "No number of applicants is enough"
}

test "the log can leave more in a line, and more groups, than could be typed" {
  set_time_limit(2m)
  tab = open_log(small_plan_after_february())
  expect stage_counts(tab) == ["Check|1,800|180|1,800", "Orientation|20|0|0"]
  expect tab.is_visible("Mon, Mar 1 isn’t logged.")
  click(tab, "Calendar")
  expect tab.texts(css(".workers")) == ["88 workers for 10 places"]
}

test "with an empty log, it counts the people who were typed in" {
  set_time_limit(2m)
  var plan = small_plan()
  plan.stages[0].groups = [Group { people: 3, wait_ends: march(2), has_passed: true }]
  tab = open_log(plan)
  expect stage_counts(tab) == ["Check|0|0|0", "Orientation|3|0|0"]
  click(tab, "Remove Orientation")
  expect stage_counts(tab) == ["Check|0|0|0"] and totals(tab) == ["3", "0", "3", "0"]
}
