import json
import test_tabs { BrowserTab, css, open_blank_tab, wait }
import ./page_helpers { headline, march, settle, sure_plan }

with test_tabs

fn open_in(zone: Str, saved: Plan) -> BrowserTab {
  tab = open_blank_tab()
  tab.set_time_zone(zone)
  tab.visit("/")
  tab.store(:local, "plan", json.encode(saved))
  settle()
  tab
}

fn first_day(tab: BrowserTab) -> Text { tab.name_of(css(".date:first-child button")) }

test "at 03:00 on Tuesday in UTC, it's still Monday in Los Angeles" {
  set_time_limit(2m)
  (zone, begins, answer) = each(
    ("America/Los_Angeles", "Take Monday, Mar 1 off", "You need 204 applicants by Monday, Mar 8"),
    ("Europe/London", "Take Tuesday, Mar 2 off", "No number of applicants is enough"),
  )
  tab = open_in(zone, examples.warehouse(march(1)))
  wait(18h)
  tab.reload()
  settle()
  expect first_day(tab) == begins and headline(tab) == answer
}

test "a page that's left open loses its day at the recruiter's own midnight" {
  // The clock begins at 09:00 in UTC.
  (zone, until_midnight) = each(
    ("Pacific/Auckland", 2h),
    ("Asia/Kolkata", 9h + 30m),
    ("Europe/London", 15h),
    ("America/Los_Angeles", 23h),
  )
  tab = open_in(zone, sure_plan())
  wait(until_midnight - 2m)
  expect first_day(tab) == "Take Monday, Mar 1 off"
  wait(4m)
  expect first_day(tab) == "Take Tuesday, Mar 2 off"
}
