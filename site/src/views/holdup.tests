import test_tabs { BrowserTab, css }
import ../page_helpers {
  click, enter, figures, headline, open_example, open_plan, strict_plan, sure_plan, table_rows,
}
import ../rules/cases { log_day, march, small_plan, small_plan_checked }
import ../rules/examples { warehouse }
import ../rules/log { Results }
import ../rules/plan { Plan }

with test_tabs

fn big_order() -> Plan { Plan { ..sure_plan(), workers: 19 } }

test "an order that's out of reach names the full stage, and how to fix it" {
  tab = open_plan(big_order())
  expect tab.is_visible("Interview is holding things up")
  expect tab.has_text(css(".holdup"), "It can see only 15 people in time")

  // Interviews on Monday the 8th would make 20 places, and they have a day's wait.
  expect tab.texts(css(".remedies button"))
    == ["Raise Interview to 7 a day", "Start on Tue, Mar 9", "Promise 15 workers"]
}

test "each remedy does what it says, and brings the order within reach" {
  (remedy, field, value) = each(
    ("Raise Interview to 7 a day", "Interview: per day", "7"),
    ("Start on Tue, Mar 9", "Start date", "2027-03-09"),
    ("Promise 15 workers", "Workers promised", "15"),
  )
  tab = open_plan(big_order())
  click(tab, remedy)
  expect tab.value(field) == value and headline(tab).starts_with("You need")
  expect tab.count(css(".remedies")) == 0
}

test "the notice is above the tabs, or under the log's rows, where its fixes work too" {
  set_time_limit(2m)
  tab = open_plan(small_plan())
  expect tab.texts(css(".holdup h2")) == ["Orientation is holding things up"]
  expect tab.bounding_box(css(".holdup")).y < tab.bounding_box("Log").y

  click(tab, "Log")
  expect tab.texts(css(".holdup h2")) == ["Orientation is holding things up"]
  expect tab.bounding_box(css(".holdup")).y > tab.bounding_box(css(".log-table")).y

  click(tab, "Raise Orientation to 5 a day")
  expect tab.count(css(".holdup")) == 0 and tab.is_visible(css(".log-table"))
  expect headline(tab) == "You need 10 applicants by Tuesday, Mar 2"
}

test "of two stages that are alike, the earlier is named" {
  var plan = Plan { ..small_plan(), workers: 11 }
  for edit stage in plan.stages { (stage.capacity, stage.wait) = (2, 0) }

  tab = open_plan(plan)
  expect_full(tab, "Check", 10, "<1%")
  expect tab.texts(css(".remedies button"))
    == ["Raise Check to 3 and Orientation to 3 a day", "Start on Tue, Mar 9", "Promise 10 workers"]
}

test "a stage that would have to see over 999 a day is offered no limit" {
  // It takes about 4,000 calls in three days to find 35 people, and 12 interviews a day to see
  // them.
  var plan = Plan { ..sure_plan(), workers: 35 }
  (plan.stages[0].pass_rate, plan.stages[0].capacity) = (1, 500)
  (interviews, remedy) = each(
    (20, "Lift the limit on Call"),
    (5, "Raise Interview to 12 a day, and lift the limit on Call"),
  )
  plan.stages[1].capacity = interviews
  tab = open_plan(plan)
  expect tab.texts(css(".remedies button"))[0] == remedy
  click(tab, remedy)
  expect tab.value("Call: per day") == "" and headline(tab).starts_with("You need")
}

test "the warehouse's limits are raised together, and no further than they must be" {
  set_time_limit(2m)
  (workers, calls, interviews, orientations) = each((60, 54, 27, 40), (100, 88, 44, 66))
  tab = open_example()
  enter(tab, "Workers promised", "{workers}")
  click(tab, tab.texts(css(".remedies button"))[0])
  expect tab.value("Interview: per day") == "{interviews}" and headline(tab).starts_with("You need")
  expect tab.value("Phone screen: per day").to_int() is some(limit) and limit <= calls
  expect tab.value("Orientation: per day").to_int() is some(limit) and limit <= orientations
}

test "a limit that's high enough isn't raised along with the rest" {
  tab = open_example()
  enter(tab, "Workers promised", "45")
  expect tab.texts(css(".remedies button"))[0] == "Raise Interview to 21 a day"
}

test "a later start skips a day that's taken off, though one that's typed is left alone" {
  set_time_limit(2m)
  tab = open_example()
  enter(tab, "Workers promised", "45")
  enter(tab, "Start date", "2027-03-29")
  click(tab, "Take Wednesday, Mar 24 off")
  enter(tab, "Start date", "2027-03-22")
  expect tab.texts(css(".remedies button"))[1] == "Start on Thu, Mar 25"

  enter(tab, "Start date", "2027-03-24")
  expect tab.is_visible("To start 45 workers on Wednesday, Mar 24")
}

test "a remedy for an earlier plan doesn't undo what was just typed" {
  tab = open_plan(big_order())
  tab.type("Already hired", "1")
  click(tab, "Promise 15 workers")
  expect tab.value("Already hired") == "1"
}

test "when nobody can finish in time, the slowest stage is named" {
  tab = open_plan(sure_plan())
  enter(tab, "Call: wait, days", "9")
  expect tab.is_visible("Call is holding things up")
  expect tab.has_text(css(".holdup"), "They’d spend 9 days at Call")
  expect tab.texts(css(".remedies button")) == ["Start on Mon, Mar 15"]
}

fn expect_full(tab: BrowserTab, stage: Str, places: Int, chance: Str) {
  expect tab.texts(css(".holdup h2")) == ["{stage} is holding things up"]
  expect tab.texts(css(".holdup p")) == [
    "It can see only {places} people in time for the start date. More applicants would just stand in line, so the chance stops at {chance}.",
  ]

  expect tab.texts(css(".pace-result strong"))
    == ["More can’t raise it: {stage} is holding things up."]
  expect tab.texts(css(".ceiling")) == ["{stage} stops it at {chance}"]
}

test "after the last day to apply, the stage with the line is named, and not an empty one" {
  set_time_limit(2m)
  var plan = warehouse(march(1))
  plan.stages[3].waiting = 70
  tab = open_plan(plan, day: 18)
  expect_full(tab, "Orientation", 30, "<1%")
  expect tab.texts(css(".remedies button"))
    == ["Raise Orientation to 58 a day", "Start on Wed, Mar 24", "Promise 20 workers"]
}

test "the stage with the line is named, though a slower stage comes after it" {
  set_time_limit(2m)
  var plan = Plan { ..warehouse(march(1)), hired: 28 }
  plan.stages[1].waiting = 100
  expect_full(open_plan(plan, day: 9), "Interview", 40, "64%")
}

test "the stage with the line is named when its people come from the log" {
  set_time_limit(2m)
  tab = open_plan(Plan { ..small_plan_checked(), workers: 11 }, day: 4)
  expect_full(tab, "Orientation", 8, "<1%")
  expect tab.texts(css(".remedies button"))[0] == "Raise Orientation to 6 a day"
}

test "a stage that has used today's places is shown as full, with its line" {
  set_time_limit(2m)
  (logged, left, places) =
    each((3, 1, "only 1 more person"), (4, 0, "no more people"), (7, 0, "no more people"))
  var plan = small_plan()
  plan.stages[1].waiting = 12
  log_day(edit plan, march(5), none, [Results {}, Results { passed: logged }])
  tab = open_plan(plan, day: 5)
  line = 12 - logged - left
  expect tab.is_visible("Orientation is holding things up")
    and tab.is_visible("Raise Orientation to 10 a day")
  expect tab.has_text(css(".holdup"), "It can see {places} in time for the start date.")
  expect tab.texts(css(".count.full")) == ["{left}"] and tab.texts(css(".line")) == ["+{line}"]
  expect tab.attribute(css(".count.full"), "data-tip")
    == "Orientation, Fri, Mar 5: {logged} logged and {left} more seen of 4 it can take, {line} left in line"
  expect tab.count(css(".cell.closed")) == 0

  click(tab, "Table")
  expect table_rows(tab)[1].ends_with("|Rest of today; {line} left in line for Orientation")
}

fn expect_no_stage_is_blamed(tab: BrowserTab) {
  expect tab.texts(css(".pace-result strong"))
    == ["More can’t raise it: it’s too late for new applicants."]
  expect tab.count(css(".ceiling")) == 0 and not tab.has_text(css("body"), "holding things up")
}

test "when no limit is in the way, it's too late for new applicants, and the fixes stay" {
  set_time_limit(2m)
  tab = open_plan(Plan { ..small_plan_checked(), workers: 12 }, day: 4)
  expect tab.texts(css(".holdup h2")) == ["It’s too late for new applicants"]
  expect tab.texts(css(".holdup p")) == [
    "Someone who applies on Thu, Mar 4 can’t finish by the start date. They’d spend 3 days at Check, which is the longest.",
  ]

  expect tab.texts(css(".remedies button")) == ["Start on Tue, Mar 9", "Promise 8 workers"]
  expect_no_stage_is_blamed(tab)
}

test "it's too late with nobody left in line, whether or not those who are hired are enough" {
  set_time_limit(2m)
  tab = open_plan(Plan { ..warehouse(march(1)), hired: 50 }, day: 19)
  expect figures(tab)[1] == "88%"
  expect tab.texts(css(".holdup h2")) == ["It’s too late for new applicants"]
  expect tab.texts(css(".holdup p")) == [
    "Someone who applies on Fri, Mar 19 can’t finish by the start date. They’d spend 4 days at Background check, which is the longest.",
  ]

  expect_no_stage_is_blamed(tab)

  enter(tab, "Already hired", "54")
  expect headline(tab) == "The people you already have are enough" and figures(tab)[1] == "98%"
  expect tab.count(css(".holdup")) == 0
  expect_no_stage_is_blamed(tab)
}

test "until recruiting has begun, the slowest stage is blamed, from the first day of planning" {
  set_time_limit(2m)
  first = each(8, 1)
  tab = open_plan(Plan {
    ..warehouse(march(1)),
    recruit_from: march(first),
    start_date: march(first + 7),
  })

  expect tab.texts(css(".holdup h2")) == ["Background check is holding things up"]
  expect tab.texts(css(".holdup p")) == [
    "Someone who applies on Mon, Mar {first} can’t finish by the start date. They’d spend 4 days at Background check, which is the longest.",
  ]

  expect tab.texts(css(".pace-result strong"))
    == ["More can’t raise it: Background check is holding things up."]
  expect tab.count(css(".ceiling")) == 0
}

test "when almost nobody passes, the strictest stage is named" {
  tab = open_plan(strict_plan(500).without_limits())
  expect headline(tab) == "You’d need over 20,000 applicants"
  expect tab.is_visible("Call is holding things up")
  expect tab.texts(css(".holdup p")) == [
    "It passes only 1%, the fewest of any stage. Enough applicants would fill the order, but this page plans for only 20,000.",
  ]

  // More applicants could raise the chance, so nothing may say that they can't.
  expect tab.texts(css(".verdict dt"))[1] == "Chance with 20,000 applicants"
  enter(tab, "Try applicants a day", "20000")
  expect tab.texts(css(".pace-result"))
    == ["With 20,000 applicants, the chance is <1%. That’s short of the 90% you asked for."]
}

test "a stage that passes everyone isn't blamed for the no-shows" {
  tab = open_plan(Plan { ..sure_plan(), workers: 500, no_show_rate: 99 }.without_limits())
  expect headline(tab) == "You’d need over 20,000 applicants"
  expect tab.is_visible("The first day is holding things up")
}

test "the page doesn't ask for over 20,000 applicants when no number would get past a stage" {
  tab = open_plan(each(strict_plan(500), Plan { ..sure_plan(), workers: 500, no_show_rate: 99 }))
  expect headline(tab) == "No number of applicants is enough"
  expect tab.is_visible("Interview is holding things up")
  expect tab.has_text(css(".holdup"), "It can see only 15 people in time")
  expect tab.texts(css(".verdict dt"))[1] == "Best chance, at any pace"
}

test "a full stage stops the chance where endless applicants would, and not where 20,000 do" {
  // The Interview's 501 places each give a worker half the time, so 251 is an even chance. The
  // rehearsals put it a point higher.
  var plan = strict_plan(251)
  (plan.stages[1].capacity, plan.stages[1].pass_rate) = (167, 50)
  tab = open_plan(plan)
  expect headline(tab) == "No number of applicants is enough" and figures(tab)[1] == "<1%"
  expect tab.texts(css(".ceiling")) == ["Interview stops it at 51%"]
  expect tab.has_text(css(".holdup"), "so the chance stops at 51%.")
}
