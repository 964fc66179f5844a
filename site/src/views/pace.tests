import test_tabs { BrowserTab, css }
import ../page_helpers {
  click, enter, figures, headline, messages, open_example, open_log, open_plan, row, sure_plan,
  table_rows,
}
import ../rules/cases { log_day, march, small_plan_begun }
import ../rules/examples { warehouse }

with test_tabs

test "a pace of one's own changes the calendar and the chance, until it's reset" {
  tab = open_plan(sure_plan())
  tab.type("Pace", "3")
  expect tab.texts(css(".pace-result"))
    == ["With 9 applicants, the chance is <1%. That’s short of the 90% you asked for."]
  expect tab.texts(css(".applications .count")) == ["3", "3", "3"]
  expect headline(tab) == "You need 11 applicants by Wednesday, Mar 3"

  click(tab, "Reset")
  expect tab.texts(css(".pace-result")) == ["With 11 applicants, the chance is >99%."]
  expect tab.value("Try applicants a day") == "4" and tab.is_disabled("Reset")
}

test "once more applicants can't raise the chance, the stage is named" {
  tab = open_example()
  expect tab.texts(css(".pace-result")) == ["With 204 applicants, the chance is 90%."]
  enter(tab, "Try applicants a day", "100")
  expect tab.texts(css(".pace-result")) == [
    "With 600 applicants, the chance is 97%. More can’t raise it: Interview is holding things up.",
  ]

  // The phone screen still sees only its 40 a day.
  expect tab.texts(css(".stage-row:nth-of-type(2) .count")).all(count => count == "40")
}

test "a pace that's turned down gets a message with the limit, which takes in today's applicants" {
  set_time_limit(3m)
  tab = open_example()
  enter(tab, "Try applicants a day", "20001")
  expect messages(tab).contains("from 0 to 20,000.") and row(tab, 0).starts_with("34 34 ")
  expect tab.texts(css(".pace-result")) == ["With 204 applicants, the chance is 90%."]

  click(tab, css(".toast button"))
  click(tab, "Log")
  enter(tab, "Mon, Mar 1: applicants", "20")
  click(tab, "Calendar")
  enter(tab, "Try applicants a day", "20020")
  expect messages(tab) == "" and tab.value("Try applicants a day") == "20020"
  enter(tab, "Try applicants a day", "20021")
  expect messages(tab).contains("from 0 to 20,020.")
  expect tab.value("Try applicants a day") == "20020"
}

test "every pace is either taken, or turned down with the limit" {
  set_time_limit(5m)
  (logged, limit) = each((0, "20,000"), (1, "20,001"), (999, "20,999"))
  var plan = sure_plan()
  log_day(edit plan, march(1), logged, [])
  tab = open_plan(plan)
  for pace in [0, 20_000 + logged] {
    enter(tab, "Try applicants a day", "{pace}")
    expect tab.value("Try applicants a day") == "{pace}" and messages(tab) == ""
  }

  for text in ["{20_001 + logged}", "21000", "9".repeat(30), "-1", "2.5", "1e", ""] {
    enter(tab, "Try applicants a day", text)
    expect messages(tab).contains("Enter a whole number from 0 to {limit}.")
    expect tab.value("Try applicants a day") == "{20_000 + logged}"
    click(tab, css(".toast button"))
  }
}

test "a pace that's being tried is kept when the plan changes" {
  tab = open_plan(sure_plan())
  tab.type("Pace", "3")
  enter(tab, "Workers promised", "9")
  expect tab.texts(css(".pace-result")) == ["With 9 applicants, the chance is >99%."]
}

fn rest_of_today(tab: BrowserTab) -> Text { tab.texts(css(".rest-of-today")).join("") }

test "the warehouse's first applicants are part of today's pace, the page's or one's own" {
  set_time_limit(3m)
  tab = open_log(warehouse(march(1)), day: 1)
  expect headline(tab) == "You need 204 applicants by Monday, Mar 8" and rest_of_today(tab) == ""
  enter(tab, "Mon, Mar 1: applicants", "20")
  expect headline(tab) == "You need 184 more applicants by Monday, Mar 8"
  expect rest_of_today(tab) == "14 of them today, with 20 already logged."
  expect figures(tab) == ["34", "90%", "97%", "Mon, Mar 8"]

  click(tab, "Calendar")
  expect row(tab, 0).starts_with("14 34 34 34 34 . . 34 .")
  for (pace, asked) in [("25", "5 25 "), ("20", ". 20 "), ("12", ". 12 ")] {
    enter(tab, "Try applicants a day", pace)
    expect row(tab, 0).starts_with(asked)
    expect rest_of_today(tab) == "14 of them today, with 20 already logged."
  }
}

test "once today's pace is met, none are asked for today" {
  set_time_limit(2m)
  tab = open_plan(small_plan_begun(6, passed: 6))
  expect rest_of_today(tab) == "None of them today, with 6 already logged."
  click(tab, "Table")
  expect table_rows(tab)[..2]
    == ["Mon, Mar 1|6|6|6|–|Logged", "Tue, Mar 2|2|8|2|–|Last day to apply"]

  enter(tab, "Workers promised", each("6", "9"))
  expect rest_of_today(tab) == ""
}
