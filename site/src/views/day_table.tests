import test_tabs { BrowserTab, css }
import ../page_helpers {
  click, download_spreadsheet, enter, headline, open_example, open_plan, press_and_release, settle,
  spreadsheets, stage_counts, sure_plan, table_rows,
}
import ../rules/cases { log_day, march, small_plan, small_plan_begun, small_plan_oriented }
import ../rules/plan { Group }

with test_tabs

test "the table has a row for each day on which something happens" {
  tab = open_plan(sure_plan())
  tab.type("Pace", "6")
  click(tab, "Table")
  expect tab.texts(css("thead th"))
    == ["Date", "Applicants", "So far", "Call", "Interview", "Notes"]
  expect table_rows(tab) == [
    "Mon, Mar 1|6|6|6|–|",
    "Tue, Mar 2|6|12|6|–|",
    "Wed, Mar 3|6|18|6|5|Last day to apply; 1 left in line for Interview",
    "Thu, Mar 4|–|18|–|5|2 left in line for Interview",
    "Fri, Mar 5|–|18|–|5|3 left in line for Interview",
    "Mon, Mar 8|–|18|–|–|15 of 15 show up",
  ]

  click(tab, "Remove Call")
  expect tab.texts(css("thead th")) == ["Date", "Applicants", "So far", "Interview", "Notes"]
}

test "the columns follow the stages as they come and go" {
  set_time_limit(2m)
  tab = open_plan(sure_plan())
  click(tab, "Table")
  click(tab, "Add a stage")
  expect table_rows(tab)[0] == "Mon, Mar 1|5|5|5|–|–|"
  for stage in ["Stage 3", "Interview"] { click(tab, "Remove {stage}") }
  expect table_rows(tab)[0] == "Mon, Mar 1|3|3|3|"
  expect tab.browser_messages().is_empty() and tab.count(css("#notices *")) == 0
}

test "the spreadsheet has the same rows, and a stage's name can't run as a formula" {
  tab = open_plan(sure_plan())
  enter(tab, "Name of stage 1", "=1+1")
  click(tab, "Table")
  expect download_spreadsheet(tab) == [
    "Date,Applicants,So far,'=1+1,Interview,Notes",
    "2027-03-01,4,4,4,0,",
    "2027-03-02,4,8,4,0,",
    "2027-03-03,3,11,3,4,Last day to apply",
    "2027-03-04,0,11,0,4,",
    "2027-03-05,0,11,0,3,",
    "2027-03-08,0,11,0,0,11 of 11 show up",
  ]

  expect tab.downloads()[0].name == "applicants-for-2027-03-08.csv"
}

test "the table and the spreadsheet say when each group's wait ends" {
  var plan = sure_plan()
  plan.stages[0].groups = [
    Group { people: 7, wait_ends: march(2) },
    Group { people: 9, wait_ends: march(6) },
  ]
  plan.stages[1].groups = [Group { people: 4, wait_ends: march(8) }]
  tab = open_plan(plan)
  click(tab, "Table")
  expect table_rows(tab) == [
    "Tue, Mar 2|–|0|–|5|The wait after Call ends for 7; 2 left in line for Interview",
    "Wed, Mar 3|–|0|–|2|Last day to apply",
    "Sat, Mar 6|–|0|–|–|The wait after Call ends for 9, too late to count",
    "Mon, Mar 8|–|0|–|–|The wait after Interview ends for 4; 11 of 11 show up",
  ]

  expect download_spreadsheet(tab)[1..] == [
    "2027-03-02,0,0,0,5,The wait after Call ends for 7; 2 left in line for Interview",
    "2027-03-03,0,0,0,2,Last day to apply",
    "2027-03-06,0,0,0,0,The wait after Call ends for 9, too late to count",
    "2027-03-08,0,0,0,0,The wait after Interview ends for 4; 11 of 11 show up",
  ]
}

test "the table and the spreadsheet note a line while it's in time, and then that it's too late" {
  var plan = Plan { ..small_plan(), workers: 8 }
  (plan.stages[1].wait, plan.stages[1].waiting) = (5, 18)
  tab = open_plan(plan)
  click(tab, "Table")
  expect table_rows(tab) == [
    "Mon, Mar 1|–|0|–|4|14 left in line for Orientation",
    "Tue, Mar 2|–|0|–|4|10 left in line for Orientation",
    "Wed, Mar 3|–|0|–|4|6 left in line for Orientation",
    "Thu, Mar 4|–|0|–|4|Orientation is too late to count",
    "Fri, Mar 5|–|0|–|2|Orientation is too late to count",
    "Mon, Mar 8|–|0|–|–|12 of 12 show up",
  ]

  expect download_spreadsheet(tab)[1..] == [
    "2027-03-01,0,0,0,4,14 left in line for Orientation",
    "2027-03-02,0,0,0,4,10 left in line for Orientation",
    "2027-03-03,0,0,0,4,6 left in line for Orientation",
    "2027-03-04,0,0,0,4,Orientation is too late to count",
    "2027-03-05,0,0,0,2,Orientation is too late to count",
    "2027-03-08,0,0,0,0,12 of 12 show up",
  ]
}

test "a stage that's named with a number, or not at all, keeps its own column" {
  set_time_limit(2m)
  tab = open_plan(small_plan())
  enter(tab, "Name of stage 1", "1")
  enter(tab, "Name of stage 2", "")
  expect tab.is_visible("Stage 2 is holding things up")

  click(tab, "Table")
  expect tab.texts(css("thead th")) == ["Date", "Applicants", "So far", "1", "Stage 2", "Notes"]
  expect table_rows(tab)[0] == "Mon, Mar 1|4|4|4|–|"
  expect download_spreadsheet(tab)[..2]
    == ["Date,Applicants,So far,1,Stage 2,Notes", "2027-03-01,4,4,4,0,"]

  click(tab, "Log")
  enter(tab, "Mon, Mar 1: applicants", "5")
  enter(tab, "Mon, Mar 1, 1: passed", "5")
  expect stage_counts(tab) == ["1|0|5|0", "Stage 2|0|0|0"]
}

test "the table and the spreadsheet list the logged days first" {
  set_time_limit(2m)
  var plan = Plan { ..small_plan_oriented(), workers: 18, start_date: march(9) }
  log_day(edit plan, march(5), 50, [])
  plan.log[1].applicants = 6
  plan.log[1].stages[0].to_come = 1
  tab = open_plan(plan, day: 4)
  click(tab, "Table")
  expect table_rows(tab)[0] == "Mon, Mar 1|6|6|6|3|Logged"

  // Tomorrow's entry doesn't count yet.
  tab.type("Pace", "1")
  expect download_spreadsheet(tab)[1..5] == [
    "2027-03-01,6,6,6,3,Logged",
    "2027-03-02,6,12,6,0,Logged",
    "2027-03-03,7,19,7,4,Logged",
    "2027-03-04,1,20,1,2,",
  ]
}

test "the table and the spreadsheet have today's entry, and then the rest of today" {
  set_time_limit(2m)
  tab = open_plan(small_plan_begun(3, passed: 2))
  click(tab, "Table")
  expect table_rows(tab)[..3] == [
    "Mon, Mar 1|3|3|2|–|Logged",
    "Mon, Mar 1|1|4|2|–|Rest of today",
    "Tue, Mar 2|4|8|4|–|Last day to apply",
  ]

  expect download_spreadsheet(tab)[1..4] == [
    "2027-03-01,3,3,2,0,Logged",
    "2027-03-01,1,4,2,0,Rest of today",
    "2027-03-02,4,8,4,0,Last day to apply",
  ]
}

fn open_table_for_30_workers() -> BrowserTab {
  tab = open_example()
  enter(tab, "Workers promised", "30")
  expect headline(tab).starts_with("You need 155 applicants")
  click(tab, "Table")
  tab
}

test "a click on Download that ends a change gives one file, with that change in it" {
  set_time_limit(3m)
  tab = open_table_for_30_workers()
  tab.type("Workers promised", "40")
  click(tab, "Download as a spreadsheet")
  [lines] = spreadsheets(tab) else panic("one click gives one file")
  expect lines[1].starts_with("2027-03-01,34,34,")
  expect lines.any(line => line.starts_with("2027-03-08,34,204,"))
  expect lines[lines.size - 1].ends_with(",48 of 56 show up")
}

test "a click on Download gives no file if the change that it ends leaves no answer, even after Undo" {
  set_time_limit(3m)
  tab = open_table_for_30_workers()
  tab.type("Start date", "2027-03-01")
  tab.click("Download as a spreadsheet")

  // Undo may come before the page has said so.
  if each(true, false) {
    settle()
    expect headline(tab) == "There are no days left to recruit"
  }

  click(tab, "Undo")
  expect headline(tab).starts_with("You need 155 applicants") and spreadsheets(tab).is_empty()
}

test "however quickly it's asked for, the spreadsheet is the one that the page settles on" {
  set_time_limit(10m)
  (field, text) = each(
    ("Workers promised", "7"),
    ("Already hired", "3"),
    ("Recruit from", "2027-03-02"),
    ("Start date", "2027-03-10"),
    ("Name of stage 1", "Video call"),
    ("Interview: per day", "3"),
    ("Try applicants a day", "1"),
  )

  tab = open_plan(sure_plan())
  click(tab, "Table")
  click(tab, "Download as a spreadsheet")
  tab.type(field, text)
  steps = each("click", "enter, click", "click, change")
  if steps == "enter, click" { tab.press("enter") }
  tab.click("Download as a spreadsheet")

  // A file that's still waiting takes in what's changed meanwhile.
  if steps == "click, change" and spreadsheets(tab).size == 1 { tab.click("Interview: Saturday") }
  settle()
  click(tab, "Download as a spreadsheet")
  [before, hurried, settled] = spreadsheets(tab) else panic("three clicks give three files")
  expect hurried == settled and hurried != before
}

test "a slow click on Download isn't lost when the change that it ends makes the table shorter" {
  set_time_limit(3m)
  (field, text) = each(("Workers promised", "1"), ("Try applicants a day", "0"))
  tab = open_plan(sure_plan())
  tab.resize(1280, 1200)
  click(tab, "Table")
  tab.type(field, text)
  press_and_release(tab, "Download as a spreadsheet")
  click(tab, "Download as a spreadsheet")
  expect spreadsheets(tab).size == 2 and spreadsheets(tab)[0] == spreadsheets(tab)[1]
}
