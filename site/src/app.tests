import test_tabs { css, wait }
import ./page_helpers {
  click, download_spreadsheet, enter, figures, headline, open_example, open_plan, settle, sure_plan,
}
import ./rules/cases { log_day, march }
import ./rules/log
import ./rules/plan { Plan, Stage, max_stages }

with test_tabs

test "the page opens on the warehouse's order, solved" {
  tab = open_example()
  expect tab.is_visible("To start 40 workers on Monday, Mar 22")
  expect headline(tab) == "You need 204 applicants by Monday, Mar 8"
  expect figures(tab) == ["34", "90%", "97%", "Mon, Mar 8"]
}

test "the example in README.md runs as it's shown, on every day of the week" {
  set_time_limit(5m)
  day = each(2..=8)
  tab = open_plan(sure_plan(), day: day)
  tab.click("Examples")
  click(tab, "Warehouse: 40 pickers in three weeks")
  click(tab, "Open it")
  expect tab.value("Recruit from") == "2027-03-08"
  expect headline(tab) == "You need 204 applicants by Monday, Mar 15"
  expect figures(tab) == ["34", "90%", "97%", "Mon, Mar 15"]
  expect tab.is_visible("48 workers for 40 places")

  enter(tab, "Workers promised", "45")
  expect headline(tab) == "No number of applicants is enough"
  expect tab.is_visible("Interview is holding things up")
  click(tab, "Raise Interview to 21 a day")
  expect headline(tab) == "You need 232 applicants by Monday, Mar 15" and figures(tab)[0] == "39"

  click(tab, "Table")
  expect download_spreadsheet(tab)[1].starts_with("2027-03-08,39,39,")
}

test "the answer follows the order" {
  tab = open_plan(sure_plan())
  expect headline(tab) == "You need 11 applicants by Wednesday, Mar 3"
  expect figures(tab) == ["4", ">99%", ">99%", "Wed, Mar 3"]

  enter(tab, "Workers promised", "16")
  expect headline(tab) == "No number of applicants is enough"
  expect figures(tab) == ["90%", "<1%", "Wed, Mar 3"]

  enter(tab, "Already hired", "15")
  expect headline(tab) == "You need 1 applicant by Monday, Mar 1"
  enter(tab, "Already hired", "16")
  expect headline(tab) == "The people you already have are enough"
}

test "no-shows and confidence set how many spare applicants it takes" {
  // If half stay home, n applicants give one worker with a chance of 1 - 1/2^n.
  tab = open_plan(Plan { ..sure_plan(), workers: 1 })
  enter(tab, "First-day no-shows, %", "50")
  expect headline(tab) == "You need 4 applicants by Tuesday, Mar 2"
  enter(tab, "Confidence, %", "80")
  expect headline(tab) == "You need 3 applicants by Wednesday, Mar 3"
}

test "dates that leave no days, or too many, are explained" {
  tab = open_plan(sure_plan())
  enter(tab, "Start date", "2027-03-01")
  expect headline(tab) == "There are no days left to recruit"
  enter(tab, "Start date", "2028-03-01")
  expect headline(tab) == "That start date is too far off"
  enter(tab, "Recruit from", "2028-02-21")
  expect headline(tab) == "You need 11 applicants by Thursday, Feb 24"
}

test "the headline asks for more applicants once an entry counts" {
  var plan = Plan { ..sure_plan(), workers: 5 }
  log_day(edit plan, march(2), 4, [log.Results { passed: 4 }])
  tab = open_plan(plan)
  expect headline(tab) == "You need 5 applicants by Wednesday, Mar 3"
  wait(16h)
  expect headline(tab) == "You need 1 more applicant by Wednesday, Mar 3"
}

test "a log with a mistake gets no answer" {
  var plan = sure_plan()
  log_day(edit plan, march(1), 4, [log.Results { passed: 4, failed: 1 }])
  tab = open_plan(plan, day: 2)
  expect headline(tab) == "There’s no answer until the log is put right"
  expect tab.is_visible("On Mon, Mar 1, Call saw 5, but had only 4.") and figures(tab).is_empty()
}

test "a year that's half typed isn't taken" {
  tab = open_plan(sure_plan())
  enter(tab, "Start date", "0020-03-08")
  expect tab.is_visible("To start 11 workers on Monday, Mar 8")
  tab.focus("Workers promised")
  expect tab.value("Start date") == "2027-03-08"
}

test "the plan is kept after a reload, and a damaged one gives way to the example" {
  tab = open_example()
  enter(tab, "Workers promised", "25")
  tab.reload()
  expect tab.value("Workers promised") == "25"
  tab.store(:local, "plan", `{"workers": -3}`)
  tab.reload()
  expect tab.value("Workers promised") == "40"
}

test "a page that's left open overnight has a day less to recruit" {
  tab = open_plan(Plan { ..sure_plan(), workers: 10 })
  expect figures(tab)[0] == "4"
  wait(16h)
  expect figures(tab)[0] == "5"
}

test "the page fits a phone, where the answer stays in sight of the fields" {
  tab = open_example()
  tab.resize(360, 740)
  expect not tab.overflows_horizontally(css("html"))
  tab.click("Enter your own order")
  enter(tab, "Orientation: per day", "5")
  expect tab.texts(css("button.bar")) == ["No number of applicants is enough"]
  expect 0.0 <= tab.bounding_box(css("button.bar")).y < 100.0
  expect not tab.overflows_horizontally(css("html"))
}

test "a remedy that raises several stages fits a phone" {
  tab = open_example()
  tab.resize(360, 740)
  enter(tab, "Workers promised", "100")
  expect tab.texts(css(".remedies button"))[0].contains(", and Orientation to ")
  expect not tab.overflows_horizontally(css("html"))
}

test "the most stages, with the longest names, fit a phone and a laptop" {
  set_time_limit(3m)
  name = each("Background and right-to-work check, no. ", "W".repeat(40))
  stages = List.filled_by(max_stages, id => Stage { id, name, pass_rate: 99, wait: 0, capacity: 1 })
  tab = open_plan(Plan { ..sure_plan(), stages })
  expect tab.count(css(".remedies button")) == 3
  for layout in ["Calendar", "Table"] {
    tab.click(layout)
    for width in [360, 1024] {
      tab.resize(width, 740)
      expect not tab.overflows_horizontally(css("html"))
    }
  }
}

test "whatever has a tooltip can take the focus" {
  // The calendar's cells are left out, since the Table tab has their numbers.
  tab = open_example()
  expect tab.count(css("[data-tip]:not(.stage-row .count)")) > 20
  expect tab.count(css("[data-tip]:not(.stage-row .count, button, input, [tabindex='0'])")) == 0
}

test "random clicks and typing never break the page" {
  set_time_limit(5m)
  tab = open_plan(sure_plan())
  tab.run_random_steps(60)
  settle()
  expect not headline(tab).is_empty()
}
