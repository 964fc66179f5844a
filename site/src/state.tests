import test_tabs { BrowserTab, css, wait }
import ./page_helpers { headline, open_plan, settle, sure_plan }
import ./rules/cases { march }

with test_tabs

fn first_day(tab: BrowserTab) -> Text { tab.name_of(css(".date:first-child button")) }

test "at 03:00 on Tuesday in UTC, it's still Monday in Los Angeles" {
  set_time_limit(2m)
  (zone, begins, verdict) = each(
    ("America/Los_Angeles", "Take Monday, Mar 1 off", "You need 204 applicants by Monday, Mar 8"),
    ("Europe/London", "Take Tuesday, Mar 2 off", "No number of applicants is enough"),
  )
  tab = open_plan(examples.warehouse(march(1)), zone: zone)
  wait(18h)
  tab.reload()
  settle()
  expect first_day(tab) == begins and headline(tab) == verdict
}

test "a page that's left open loses its day at the recruiter's own midnight" {
  // The clock begins at 09:00 in UTC.
  (zone, until_midnight) = each(
    ("Pacific/Auckland", 2h),
    ("Asia/Kolkata", 9h + 30m),
    ("Europe/London", 15h),
    ("America/Los_Angeles", 23h),
  )
  tab = open_plan(sure_plan(), zone: zone)
  wait(until_midnight - 2m)
  expect first_day(tab) == "Take Monday, Mar 1 off"
  wait(4m)
  expect first_day(tab) == "Take Tuesday, Mar 2 off"
}
