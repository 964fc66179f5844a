import test_tabs { css }
import ../page_helpers { click, enter, headline, messages, open_example, open_plan, row, sure_plan }
import ../rules/cases { log_day, march }

with test_tabs

test "a pace of one's own changes the calendar and the chance, until it's reset" {
  tab = open_plan(sure_plan())
  tab.type("Pace", "3")
  expect tab.texts(css(".pace-result"))
    == ["With 9 applicants, the chance is <1%. That’s short of the 90% you asked for."]
  expect tab.texts(css(".applications .count")) == ["3", "3", "3"]
  expect headline(tab) == "You need 11 applicants by Wednesday, Mar 3"

  click(tab, "Reset")
  expect tab.texts(css(".pace-result")) == ["With 11 applicants, the chance is >99%."]
  expect tab.value("Try applicants a day") == "4" and tab.is_disabled("Reset")
}

test "once more applicants can't raise the chance, the stage is named" {
  tab = open_example()
  expect tab.texts(css(".pace-result")) == ["With 204 applicants, the chance is 90%."]
  enter(tab, "Try applicants a day", "100")
  expect tab.texts(css(".pace-result")) == [
    "With 600 applicants, the chance is 97%. More can’t raise it: Interview is holding things up.",
  ]

  // The phone screen still sees only its 40 a day.
  expect tab.texts(css(".stage-row:nth-of-type(2) .count")).all(count => count == "40")
}

test "a pace of over 20,000 is refused" {
  tab = open_plan(sure_plan())
  enter(tab, "Try applicants a day", "20001")
  expect tab.texts(css(".pace-result")) == ["With 11 applicants, the chance is >99%."]
}

test "a pace that's turned down gets a message with the limit, which takes in today's applicants" {
  set_time_limit(3m)
  tab = open_example()
  enter(tab, "Try applicants a day", "20001")
  expect messages(tab).contains("from 0 to 20,000.") and row(tab, 0).starts_with("34 34 ")

  click(tab, css(".toast button"))
  click(tab, "Log")
  enter(tab, "Mon, Mar 1: applicants", "20")
  click(tab, "Calendar")
  enter(tab, "Try applicants a day", "20020")
  expect messages(tab) == "" and tab.value("Try applicants a day") == "20020"
  enter(tab, "Try applicants a day", "20021")
  expect messages(tab).contains("from 0 to 20,020.")
  expect tab.value("Try applicants a day") == "20020"
}

test "every pace is either taken, or turned down with the limit" {
  set_time_limit(5m)
  (logged, limit) = each((0, "20,000"), (1, "20,001"), (999, "20,999"))
  var plan = sure_plan()
  log_day(edit plan, march(1), logged, [])
  tab = open_plan(plan)
  for pace in [0, 20_000 + logged] {
    enter(tab, "Try applicants a day", "{pace}")
    expect tab.value("Try applicants a day") == "{pace}" and messages(tab) == ""
  }

  for text in ["{20_001 + logged}", "21000", "9".repeat(30), "-1", "2.5", "1e", ""] {
    enter(tab, "Try applicants a day", text)
    expect messages(tab).contains("Enter a whole number from 0 to {limit}.")
    expect tab.value("Try applicants a day") == "{20_000 + logged}"
    click(tab, css(".toast button"))
  }
}

test "a pace that's being tried is kept when the plan changes" {
  tab = open_plan(sure_plan())
  tab.type("Pace", "3")
  enter(tab, "Workers promised", "9")
  expect tab.texts(css(".pace-result")) == ["With 9 applicants, the chance is >99%."]
}
