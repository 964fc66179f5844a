// Logging today as it happens, on the page.
import test_tabs { BrowserTab, css, wait }
import ./page_helpers {
  click, download_spreadsheet, enter, figures, headline, open_copied_link, open_log, open_plan, row,
  settle, stage_counts, table_rows,
}
import ./rules/cases { log_day, march, small_plan, small_plan_begun }
import ./rules/examples { warehouse }
import ./rules/log { Results }
import ./rules/plan { Plan }

with test_tabs

// Each of the log's dates, with its mark.
fn dates(tab: BrowserTab) -> List<Text> { tab.texts(css(".log-table :is(.day, .note)")) }

test "the first day has a row, which counts at once and can be undone" {
  set_time_limit(2m)
  tab = open_log(Plan { ..small_plan(), workers: 8 }, day: 1)
  expect dates(tab) == ["Mon, Mar 1", "Today"] and tab.count(css(".unlogged")) == 0
  expect headline(tab) == "You need 8 applicants by Tuesday, Mar 2" and figures(tab)[0] == "4"

  enter(tab, "Mon, Mar 1: applicants", "3")
  expect headline(tab) == "You need 5 more applicants by Tuesday, Mar 2" and figures(tab)[0] == "4"
  click(tab, "Calendar")
  expect tab.texts(css(".applications .count")) == ["1", "4"]

  click(tab, "Undo")
  expect headline(tab) == "You need 8 applicants by Tuesday, Mar 2"
}

test "today's results are in the counts and the share, and are checked for mistakes" {
  set_time_limit(2m)
  tab = open_log(small_plan_begun(6), day: 1)
  enter(tab, "Mon, Mar 1, Check: passed", "7")
  expect tab.texts(css(".mistake")) == ["Saw 7, but had only 6"]
  expect headline(tab) == "There’s no answer until the log is put right"

  enter(tab, "Mon, Mar 1, Check: passed", "6")
  expect stage_counts(tab) == ["Check|0|6|0", "Orientation|0|0|0"]
  expect tab.texts(css(".share")) == ["Logged: 100% (6 of 6)"]
  expect headline(tab) == "You need 2 more applicants by Tuesday, Mar 2" and figures(tab)[0] == "2"
}

test "at midnight the entry stays on its date, and the new day gets a blank row" {
  set_time_limit(2m)
  tab = open_log(small_plan_begun(6, passed: 6), day: 1)
  tab.type("Mon, Mar 1, Check: failed", "0")
  wait(16h)
  expect dates(tab) == ["Mon, Mar 1", "Tue, Mar 2", "Today"] and tab.count(css(".unlogged")) == 0

  // So does a number that was being typed.
  tab.press("enter")
  settle()
  expect tab.value("Mon, Mar 1, Check: failed") == "0"
    and tab.value("Tue, Mar 2, Check: failed") == ""
  expect tab.value("Mon, Mar 1: applicants") == "6" and tab.value("Tue, Mar 2: applicants") == ""
  expect headline(tab) == "You need 2 more applicants by Tuesday, Mar 2" and figures(tab)[0] == "2"
}

test "today's people who can't finish are counted as that, and don't fill the order" {
  set_time_limit(2m)
  var plan = Plan { ..small_plan(), workers: 6 }
  for (day, count) in [(1, 6), (2, 0), (3, 5)] {
    log_day(edit plan, march(day), count, [Results { passed: count }])
  }

  tab = open_log(plan, day: 3)
  expect stage_counts(tab) == ["Check|0|11|5", "Orientation|0|0|0"]
  expect headline(tab) == "The people you already have are enough"
  click(tab, "Calendar")
  expect tab.texts(css(".workers")) == ["6 workers for 6 places"]
  enter(tab, "Workers promised", "7")
  expect headline(tab) == "No number of applicants is enough"
}

test "a link's entry for tomorrow waits until then" {
  set_time_limit(2m)
  var plan = Plan { ..small_plan(), workers: 8 }
  log_day(edit plan, march(2), 4, [])
  sender = open_log(plan, day: 1)
  tab = open_copied_link(sender)
  sender.close()

  click(tab, "Log")
  expect dates(tab) == ["Mon, Mar 1", "Today", "Tue, Mar 2", "Counts from that day"]
  expect headline(tab) == "You need 8 applicants by Tuesday, Mar 2"
  expect stage_counts(tab)[0] == "Check|0|0|0"

  wait(16h)
  expect dates(tab) == ["Mon, Mar 1", "Tue, Mar 2", "Today"]
    and stage_counts(tab)[0] == "Check|4|0|0"
}

fn rest_of_today(tab: BrowserTab) -> Text { tab.texts(css(".rest-of-today")).join("") }

test "the warehouse's first applicants are part of today's pace, the page's or one's own" {
  set_time_limit(3m)
  tab = open_log(warehouse(march(1)), day: 1)
  expect headline(tab) == "You need 204 applicants by Monday, Mar 8" and rest_of_today(tab) == ""
  enter(tab, "Mon, Mar 1: applicants", "20")
  expect headline(tab) == "You need 184 more applicants by Monday, Mar 8"
  expect rest_of_today(tab) == "14 of them today, with 20 already logged."
  expect figures(tab) == ["34", "90%", "97%", "Mon, Mar 8"]

  click(tab, "Calendar")
  expect row(tab, 0).starts_with("14 34 34 34 34 . . 34 .")
  for (pace, asked) in [("25", "5 25 "), ("20", ". 20 "), ("12", ". 12 ")] {
    enter(tab, "Try applicants a day", pace)
    expect row(tab, 0).starts_with(asked)
    expect rest_of_today(tab) == "14 of them today, with 20 already logged."
  }
}

test "the table and the spreadsheet have today's entry, and then the rest of today" {
  set_time_limit(2m)
  tab = open_plan(small_plan_begun(3, passed: 2))
  click(tab, "Table")
  expect table_rows(tab)[..3] == [
    "Mon, Mar 1|3|3|2|–|Logged",
    "Mon, Mar 1|1|4|2|–|Rest of today",
    "Tue, Mar 2|4|8|4|–|Last day to apply",
  ]

  expect download_spreadsheet(tab)[1..4] == [
    "2027-03-01,3,3,2,0,Logged",
    "2027-03-01,1,4,2,0,Rest of today",
    "2027-03-02,4,8,4,0,Last day to apply",
  ]
}

test "once today's pace is met, none are asked for today" {
  set_time_limit(2m)
  tab = open_plan(small_plan_begun(6, passed: 6))
  expect rest_of_today(tab) == "None of them today, with 6 already logged."
  click(tab, "Table")
  expect table_rows(tab)[..2]
    == ["Mon, Mar 1|6|6|6|–|Logged", "Tue, Mar 2|2|8|2|–|Last day to apply"]

  enter(tab, "Workers promised", each("6", "9"))
  expect rest_of_today(tab) == ""
}

test "a stage that has used today's places is shown as full, with its line" {
  set_time_limit(2m)
  (logged, left, places) =
    each((3, 1, "only 1 more person"), (4, 0, "no more people"), (7, 0, "no more people"))
  var plan = small_plan()
  plan.stages[1].waiting = 12
  log_day(edit plan, march(5), none, [Results {}, Results { passed: logged }])
  tab = open_plan(plan, day: 5)
  line = 12 - logged - left
  expect tab.is_visible("Orientation is holding things up")
    and tab.is_visible("Raise Orientation to 10 a day")
  expect tab.has_text(css(".holdup"), "It can see {places} in time for the start date.")
  expect tab.texts(css(".count.full")) == ["{left}"] and tab.texts(css(".line")) == ["+{line}"]
  expect tab.attribute(css(".count.full"), "data-tip")
    == "Orientation, Fri, Mar 5: {logged} logged and {left} more seen of 4 it can take, {line} left in line"
  expect tab.count(css(".cell.closed")) == 0

  click(tab, "Table")
  expect table_rows(tab)[1].ends_with("|Rest of today; {line} left in line for Orientation")
}
