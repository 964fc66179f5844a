import test_tabs { BrowserTab, css }
import ../page_helpers { march, open_plan_on }
import ../rules/examples { warehouse }

with test_tabs

// A path's box leaves out its stroke, whose width is in hundredths of a day's column.
fn thickness(tab: BrowserTab, path: Str) -> F64 {
  style = tab.attribute(path, "style") else panic("a ribbon has a style")
  width = style.strip_prefix("--width: ")?.strip_suffix(";")?.to_float()
    else panic("the style is just the width")
  width * tab.bounding_box(css(".date.start")).width / 100.0
}

// A ribbon ends with a short upright. Before that it may be level, with half of its stroke below.
fn expect_the_ribbon_stays_above_the_turnouts_foot(tab: BrowserTab) {
  path = css(".rows path")
  (ribbon, turnout) = (tab.bounding_box(path), tab.bounding_box(css(".first-day")))
  expect ribbon.y + 0.95 * ribbon.height + thickness(tab, path) / 2.0 <= turnout.y + turnout.height
}

test "the ribbon from Orientation doesn't spill below the turnout on a five-day calendar" {
  set_time_limit(3m)
  var plan = warehouse(march(1))
  plan.stages[3].waiting = 70
  tab = open_plan_on(18, plan)
  tab.resize(1280, 800)
  expect tab.count(css(".date")) == 5
  expect_the_ribbon_stays_above_the_turnouts_foot(tab)
}
