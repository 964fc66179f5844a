import test_tabs { BrowserTab, css }
import ../page_helpers { enter, open_plan, sure_plan }
import ../rules/cases { march }
import ../rules/course { date_on }
import ../rules/examples { warehouse }
import ../rules/plan { Group }

with test_tabs

// A path's box leaves out its stroke, whose width is in hundredths of a day's column.
fn thickness(tab: BrowserTab, path: Str) -> F64 {
  style = tab.attribute(path, "style") else panic("a ribbon has a style")
  width = style.strip_prefix("--width: ")?.strip_suffix(";")?.to_float()
    else panic("the style is just the width")
  width * tab.bounding_box(css(".date.start")).width / 100.0
}

// A ribbon ends with a short upright. Before that it may be level, with half of its stroke below.
fn expect_the_ribbon_stays_above_the_turnouts_foot(tab: BrowserTab) {
  path = css(".rows path")
  (ribbon, turnout) = (tab.bounding_box(path), tab.bounding_box(css(".first-day")))
  expect ribbon.y + 0.95 * ribbon.height + thickness(tab, path) / 2.0 <= turnout.y + turnout.height
}

test "the ribbon from Orientation doesn't spill below the turnout on a five-day calendar" {
  set_time_limit(3m)
  var plan = warehouse(march(1))
  plan.stages[3].waiting = 70
  tab = open_plan(plan, day: 18)
  tab.resize(1280, 800)
  expect tab.count(css(".date")) == 5
  expect_the_ribbon_stays_above_the_turnouts_foot(tab)
}

test "the widest ribbon doesn't spill below the turnout, on any calendar or in any window" {
  set_time_limit(3m)

  // Everyone is in one ribbon, from the first day to the last.
  var plan = sure_plan()
  plan.stages[1].groups = [Group { people: 11, wait_ends: march(1) }]
  tab = open_plan(plan)
  for days in (List.filled_by(24, at => at + 2) + [40, 121]) {
    enter(tab, "Start date", "{date_on(march(1), days - 1)}")
    expect tab.count(css(".date")) == days
    for width in [320, 990, 1280, 2560] {
      tab.resize(width, 800)
      expect_the_ribbon_stays_above_the_turnouts_foot(tab)
    }
  }
}
