// Logging today as it happens, on the page.
import test_tabs { BrowserTab, css, open_tab, wait }
import ./page_helpers { click, enter, figures, headline, open_log, settle }
import ./rules/cases { log_day, march, small_plan, small_plan_begun }
import ./rules/log { Results }
import ./rules/plan { Plan }

with test_tabs

// Each of the log's dates, with its mark.
fn dates(tab: BrowserTab) -> List<Text> { tab.texts(css(".log-table :is(.day, .note)")) }

// Each stage's line, its wait, and those in them who couldn't finish.
fn stages(tab: BrowserTab) -> List<Text> {
  tab.texts(css(".tally td")).chunks(4).map(cells => cells.join("|"))
}

test "the first day has a row, which counts at once and can be undone" {
  set_time_limit(2m)
  tab = open_log(Plan { ..small_plan(), workers: 8 }, day: 1)
  expect dates(tab) == ["Mon, Mar 1", "Today"] and tab.count(css(".unlogged")) == 0
  expect headline(tab) == "You need 8 applicants by Tuesday, Mar 2" and figures(tab)[0] == "4"

  enter(tab, "Mon, Mar 1: applicants", "3")
  expect headline(tab) == "You need 5 more applicants by Tuesday, Mar 2" and figures(tab)[0] == "4"
  click(tab, "Calendar")
  expect tab.texts(css(".applications .count")) == ["1", "4"]

  click(tab, "Undo")
  expect headline(tab) == "You need 8 applicants by Tuesday, Mar 2"
}

test "today's results are in the counts and the share, and are checked for mistakes" {
  set_time_limit(2m)
  tab = open_log(small_plan_begun(6), day: 1)
  enter(tab, "Mon, Mar 1, Check: passed", "7")
  expect tab.texts(css(".mistake")) == ["Saw 7, but had only 6"]
  expect headline(tab) == "There’s no answer until the log is put right"

  enter(tab, "Mon, Mar 1, Check: passed", "6")
  expect stages(tab) == ["Check|0|6|0", "Orientation|0|0|0"]
  expect tab.texts(css(".share")) == ["Logged: 100% (6 of 6)"]
  expect headline(tab) == "You need 2 more applicants by Tuesday, Mar 2" and figures(tab)[0] == "2"
}

test "at midnight the entry stays on its date, and the new day gets a blank row" {
  set_time_limit(2m)
  tab = open_log(small_plan_begun(6, passed: 6), day: 1)
  tab.type("Mon, Mar 1, Check: failed", "0")
  wait(16h)
  expect dates(tab) == ["Mon, Mar 1", "Tue, Mar 2", "Today"] and tab.count(css(".unlogged")) == 0

  // So does a number that was being typed.
  tab.press("enter")
  settle()
  expect tab.value("Mon, Mar 1, Check: failed") == "0"
    and tab.value("Tue, Mar 2, Check: failed") == ""
  expect tab.value("Mon, Mar 1: applicants") == "6" and tab.value("Tue, Mar 2: applicants") == ""
  expect headline(tab) == "You need 2 more applicants by Tuesday, Mar 2" and figures(tab)[0] == "2"
}

test "today's people who can't finish are counted as that, and don't fill the order" {
  set_time_limit(2m)
  var plan = Plan { ..small_plan(), workers: 6 }
  for (day, count) in [(1, 6), (2, 0), (3, 5)] {
    log_day(edit plan, march(day), count, [Results { passed: count }])
  }

  tab = open_log(plan, day: 3)
  expect stages(tab) == ["Check|0|11|5", "Orientation|0|0|0"]
  expect headline(tab) == "The people you already have are enough"
  click(tab, "Calendar")
  expect tab.texts(css(".workers")) == ["6 workers for 6 places"]
  enter(tab, "Workers promised", "7")
  expect headline(tab) == "No number of applicants is enough"
}

test "a link's entry for tomorrow waits until then" {
  set_time_limit(2m)
  var plan = Plan { ..small_plan(), workers: 8 }
  log_day(edit plan, march(2), 4, [])
  sender = open_log(plan, day: 1)
  click(sender, "Copy link")
  fragment = (sender.copied() else "").cut('#').1 else panic("a link has a fragment")
  sender.close()

  tab = open_tab("/#{fragment}", browser: "colleague")
  settle()
  click(tab, "Log")
  expect dates(tab) == ["Mon, Mar 1", "Today", "Tue, Mar 2", "Counts from that day"]
  expect headline(tab) == "You need 8 applicants by Tuesday, Mar 2"
  expect stages(tab)[0] == "Check|0|0|0"

  wait(16h)
  expect dates(tab) == ["Mon, Mar 1", "Tue, Mar 2", "Today"] and stages(tab)[0] == "Check|4|0|0"
}
