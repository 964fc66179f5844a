import test_tabs { css }
import ../page_helpers {
  click, enter, figures, headline, open_example, open_plan, row, stage_counts, sure_plan,
}
import ../rules/cases { march, passed, small_plan }
import ../rules/course { date_on }
import ../rules/examples
import ../rules/plan { Group, Plan, Stage }

with test_tabs

test "each row has the numbers for its days" {
  tab = open_plan(sure_plan())
  expect row(tab, 0) == "4 4 3 . . . . ."
  expect row(tab, 1) == "4 4 3 . . . . ."
  expect row(tab, 2) == ". . 4 4 3 . . ."
  expect tab.is_visible("11 workers for 11 places")
}

test "the warehouse's funnel narrows by its pass rates, and lines form on its full days" {
  tab = open_example()

  // 204 × 55% is 112, × 65% is 73, × 85% is 62, × 90% is 56, and × 85% is 48.
  expect tab.texts(css(".labels small")) == [
    "204 in all", "112 of 204 pass", "73 of 112 pass", "62 of 73 pass", "56 of 62 pass",
    "48 of 56 show up",
  ]

  // Thursday's and Friday's calls both come due on Monday, when only 20 of the 38 can be seen.
  expect row(tab, 2).starts_with(". . 19 18 19 . . 20 18 18 .")
  expect tab.texts(css(".count.full")) == ["20", "30"]
  expect tab.texts(css(".line")) == ["+18", "+22"]
}

test "a small funnel narrows too, though each stage by itself would round up" {
  // Five people take six chances of 90%, and 5 × 0.9^6 is 2.7.
  stages = List.filled_by(5, id => Stage { id, name: "", pass_rate: 90, wait: 0, capacity: 1 })
  tab = open_plan(Plan { ..sure_plan(), workers: 5, no_show_rate: 10, stages })
  expect tab.texts(css(".labels small"))[0] == "5 in all"
  expect tab.texts(css(".workers")) == ["3 workers for 5 places"]
}

test "the last day to apply is marked on its own date" {
  tab = open_plan(sure_plan())
  expect tab.attribute(css(".date.last-day button"), "aria-label") == "Take Wednesday, Mar 3 off"
  expect tab.texts(css(".applications .cell:nth-child(3) .flag")) == ["Last day to apply"]
}

test "taking a day off moves the last day, and a second click puts it back" {
  tab = open_plan(Plan { ..sure_plan(), workers: 10 })
  click(tab, "Take Friday, Mar 5 off")
  expect row(tab, 2) == ". . 5 5 . . . ." and figures(tab)[3] == "Tue, Mar 2"
  click(tab, "Take Friday, Mar 5 off")
  expect figures(tab)[3] == "Wed, Mar 3"
}

test "people who are seen too late are shown, but aren't counted" {
  var plan = sure_plan()
  plan.stages[1].wait = 5
  plan.stages[1].waiting = 18
  tab = open_plan(plan)
  expect row(tab, 2) == "5 5 5 3 . . . ."
  expect tab.texts(css(".late .count")) == ["3"]
  expect tab.is_visible("15 workers for 11 places")
  expect tab.count(css(".flag")) == 0
}

test "a ribbon is gray if its people are seen too late" {
  // Of Monday's 18 who passed the Call, 15 are interviewed by Wednesday and 3 on Thursday.
  var plan = sure_plan()
  (plan.stages[0].groups, plan.stages[1].wait) = ([passed(18, march(1))], 5)
  tab = open_plan(plan)
  tab.type("Pace", "0")
  expect row(tab, 2) == "5 5 5 3 . . . ." and tab.count(css("path.late")) == 1
  expect (tab.attribute(css("path.late"), "d") else "").ends_with(" 350.0,245 v5")
}

test "a group is drawn on the day that its wait ends, and only counted if that's in time" {
  var plan = Plan { ..sure_plan(), workers: 4 }
  plan.stages[0].pass_rate = 50
  plan.stages[0].groups = [
    Group { people: 2, wait_ends: march(4), has_passed: true },
    Group { people: 6, wait_ends: march(4) },
    Group { people: 30, wait_ends: march(6) },
  ]

  tab = open_plan(plan)
  tab.type("Pace", "0")
  expect tab.texts(css(".cell:nth-child(4) .released:not(.missed)")) == ["8"]
  expect tab.texts(css(".cell:nth-child(6) .released.missed")) == ["30"]
  expect tab.attribute(css(".missed"), "data-tip")
    == "Call, Sat, Mar 6: the wait ends for 30 seen earlier, too late to count"
  expect row(tab, 1) == ". . . . . . . ." and row(tab, 2) == ". . . 5 . . . ."
  expect tab.texts(css(".labels small"))
    == ["0 in all", "5 of 8 pass", "8 seen earlier", "5 of 5 pass", "5 of 5 show up"]
}

test "a group whose wait is over is drawn until an entry counts, and counted as in line throughout" {
  set_time_limit(2m)
  var plan = Plan { ..small_plan(), workers: 8, start_date: march(15) }
  plan.stages[0].groups = [passed(3, march(2))]
  tab = open_plan(plan, day: 4)
  expect headline(tab) == "You need 5 applicants by Monday, Mar 8"
  expect tab.texts(css(".cells:nth-of-type(2) .released")) == ["3"]
  expect tab.texts(css(".labels > :nth-child(2) small")) == ["8 of 8 pass", "3 seen earlier"]
  expect row(tab, 2) == "3 . . . 4 . . 1 . . . ."

  click(tab, "Log")
  expect stage_counts(tab) == ["Check|0|0|0", "Orientation|3|0|0"]
  enter(tab, "Thu, Mar 4: applicants", "0")
  expect headline(tab) == "You need 5 more applicants by Monday, Mar 8"
  expect stage_counts(tab) == ["Check|0|0|0", "Orientation|3|0|0"]

  click(tab, "Calendar")
  expect tab.count(css(".released")) == 0
  expect tab.texts(css(".labels > :nth-child(2) small")) == ["5 of 5 pass"]
  expect row(tab, 2) == "3 . . . 4 . . 1 . . . ."
}

test "a group at the last stage has a ribbon to the first day, though nobody is seen" {
  var plan = sure_plan()
  plan.stages[1].groups = [Group { people: 11, wait_ends: march(2) }]
  tab = open_plan(plan)
  expect tab.attribute(css(".rows path"), "d") == "M150.0,250 v5 C150.0,305 750.0,295 750.0,345 v5"
  expect tab.attribute(css(".rows path"), "style") == "--width: 29;"
}

test "pointing at a day's applicants follows them to the start date" {
  tab = open_plan(sure_plan())
  expect tab.count(css("path.traced")) == 0
  tab.hover(css(".applications .cell:nth-child(3) .count"))
  expect tab.is_visible("Wed, Mar 3: of 3 applicants, about 3 will be ready by the start date.")
  expect tab.count(css("path.traced")) == 3

  // The ribbon to the interview goes from the middle of Wednesday to the middle of Friday.
  expect tab.attribute(css(".rows path:nth-of-type(6)"), "d")
    == "M250.0,150 v5 C250.0,205 450.0,195 450.0,245 v5"
}

test "applicants who are still in line at the deadline aren't said to be ready" {
  // Fifteen can be interviewed, and twelve of those applied on Monday and Tuesday.
  tab = open_plan(sure_plan())
  tab.type("Pace", "6")
  tab.hover(css(".applications .cell:nth-child(3) .count"))
  expect tab.is_visible("Wed, Mar 3: of 6 applicants, about 3 will be ready by the start date.")
}

test "each row is hatched from the day after its deadline" {
  tab = open_plan(sure_plan())
  styles = [1, 2, 3].map(at => tab.attribute(css(".cells:nth-of-type({at})"), "style") else "")
  expect styles == ["--days-in-time: 3;", "--days-in-time: 3;", "--days-in-time: 5;"]
}

test "a long calendar has the start date and the turnout in sight, without being scrolled" {
  set_time_limit(3m)
  tab = open_plan(Plan { ..examples.warehouse(march(1)), start_date: date_on(march(1), 70) })
  expect tab.texts(css(".start-date")) == ["Monday, May 10"]
  expect tab.texts(css(".workers"))[0].ends_with(" workers for 40 places")
  for width in [1280, 390, 320] {
    tab.resize(width, 800)
    (scroller, labels) = (tab.bounding_box(css(".scroller")), tab.bounding_box(css(".labels")))
    shown = tab.bounding_box(css(".first-day"))
    expect tab.overflows_horizontally(css(".scroller"))
    expect shown.x >= labels.x + labels.width
    expect shown.x + shown.width <= scroller.x + scroller.width + 0.5
  }
}
