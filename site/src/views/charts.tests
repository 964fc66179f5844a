import test_tabs { BrowserTab, css, role }
import ../page_helpers { enter, headline, open_example, open_plan, settle, strict_plan, sure_plan }
import ../rules/cases { march }
import ../rules/examples { warehouse }
import ../rules/plan { Capacity, Plan, Workers }

with test_tabs

test "the curve jumps at the first pace that fills the order, and is marked at the one shown" {
  tab = open_plan(sure_plan())
  expect tab.attribute(css("polyline"), "points")
    == "0,100 10,100 20,100 30,100 40,0 50,0 60,0 70,0 80,0 90,0 100,0"
  expect tab.attribute(css(".marker"), "style") == "left: 40%; bottom: 100%;"

  enter(tab, "Try applicants a day", "2")
  expect tab.attribute(css(".marker"), "style") == "left: 20%; bottom: 0%;"

  // A pace that's off the chart widens it.
  enter(tab, "Try applicants a day", "50")
  expect tab.texts(css(".chance .x-tick")) == ["0", "25", "50"]
}

test "the curve says which stage stops it, if one does" {
  expect open_example().texts(css(".ceiling")) == ["Interview stops it at 97%"]
  expect open_plan(sure_plan()).count(css(".ceiling")) == 0
}

const limit_note = "It levels off because this page stops at 20,000 applicants. More would help."

test "a curve that only the page's limit levels off doesn't say that more wouldn't help" {
  tab = open_plan(strict_plan(205).without_limits())
  expect headline(tab) == "You’d need over 20,000 applicants"
  expect tab.has_text(css(".charts"), limit_note)
}

test "the curve says that more would help just when they would, in reach or not" {
  set_time_limit(2m)
  cases: List<(Workers, Capacity?, Bool)> = [
    (178, none, true), (251, 167, true), (500, none, true), (100, none, false), (205, 5, false),
  ]

  (workers, interviews, would_help) = cases[each(0..5)]
  tab = open_plan(strict_plan(workers).with_capacity(1, interviews))
  expect tab.has_text(css(".charts"), limit_note) == would_help
}

test "with no luck involved, every rehearsal has the same turnout" {
  tab = open_plan(sure_plan())
  enter(tab, "Try applicants a day", "3")
  expect tab.texts(css(".turnout-summary"))
    == ["0 of 2,000 rehearsals filled the order. Most had 9 workers."]
  expect tab.texts(css(".turnout .x-tick")) == ["9", "10", "11"]
  expect tab.attribute(css(".column:nth-child(1)"), "data-tip") == "9 workers in 2,000 rehearsals"
}

test "two hires who each toss a coin give bars of about 1 to 2 to 1" {
  tab = open_plan(Plan { ..sure_plan(), workers: 1, hired: 2, no_show_rate: 50, confidence: 60 })
  counts = List.filled_by(3, at => {
    tip = tab.attribute(css(".column:nth-child({at + 1})"), "data-tip") else ""
    tip.words().list()[3].replace(",", "").to_int() else panic("the tip has a count")
  })

  expect (counts[0] - 500).abs() < 50 and (counts[1] - 1000).abs() < 50 and counts.sum() == 2000
  expect tab.count(css(".bar.short")) == 1
  expect tab.texts(css(".turnout-summary")) == [
    "{(2000 - counts[0]).with_commas()} of 2,000 rehearsals filled the order. Most had 0 to 2 workers.",
  ]
}

test "the confidence and the order are ruled across their charts" {
  tab = open_plan(sure_plan())
  expect tab.attribute(css(".goal"), "style") == "bottom: 90%;"

  // The two bars are for 10 workers and 11, and the order falls between them.
  expect tab.attribute(css(".turnout .order"), "style") == "left: 50%;"
}

test "the keyboard gets each bar's count, as the pointer does" {
  tab = open_plan(sure_plan())
  tab.press_in("How this is worked out", "shift+tab")
  settle()
  expect tab.texts(role(:tooltip)) == ["11 workers in 2,000 rehearsals"]
}

fn expect_the_goals_words_are_clear(tab: BrowserTab) {
  (words, panel) =
    (tab.bounding_box(css(".goal b")), tab.bounding_box(css(".charts > :first-child")))
  expect words.width > 0.0 and words.x + words.width <= panel.x + panel.width
  for other in [tab.bounding_box(css(".marker")), tab.bounding_box(css(".chance svg"))] {
    expect other.x + other.width < words.x
  }
}

test "the dot never covers the confidence's words, from one end of the chart to the other" {
  set_time_limit(3m)
  tab = open_plan(Plan { ..warehouse(march(1)), hired: 50 }, day: 19)
  expect tab.attribute(css(".marker"), "style") == "left: 0%; bottom: 88%;"
  expect tab.is_visible("Your 90%")
  for pace in ["0", "1", "5", "10"] {
    enter(tab, "Try applicants a day", pace)
    for width in [320, 1024, 1280] {
      tab.resize(width, 800)
      expect_the_goals_words_are_clear(tab)
    }
  }

  expect (tab.attribute(css(".marker"), "style") else "").contains("left: 100%;")
}
