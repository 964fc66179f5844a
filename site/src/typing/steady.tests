import random
import test_tabs { BoundingBox, BrowserTab, css }
import ../page_helpers { headline, open_log, settle }
import ../rules/cases { log_day, march, small_plan }
import ../rules/examples { warehouse }
import ../rules/log { Results }
import ../rules/plan { Plan }

with test_tabs

fn warehouse_on_its_fourth_day() -> Plan {
  var plan = warehouse(march(1))
  for day in 1..=3 {
    log_day(edit plan, march(day), 34, [Results { passed: 19, failed: 15 }])
  }

  plan.log[2].stages[1] = Results { passed: 12, failed: 7 }
  plan
}

fn fields(tab: BrowserTab) -> List<BoundingBox> { tab.bounding_boxes(css(".log input")) }

// Enters a number, and gives the furthest that any of the log's fields has moved by the answer.
fn movement(tab: BrowserTab, field: Str, text: Str) -> F64 {
  tab.type(field, text)
  before = fields(tab)
  tab.press("enter")
  settle()
  var furthest = 0.0
  for at, box in fields(tab) {
    furthest = max(furthest, max((box.x - before[at].x).abs(), (box.y - before[at].y).abs()))
  }

  furthest
}

fn is_in_sight(tab: BrowserTab, target: Str, height: Int) -> Bool {
  box = tab.bounding_box(target)
  box.y >= 0.0 and box.y + box.height <= F64(height)
}

test "today's row stays where it is as the answer, the notice and a mistake come and go" {
  set_time_limit(5m)
  (width, height) = each((1280, 900), (390, 800))
  tab = open_log(warehouse_on_its_fourth_day())
  tab.resize(width, height)
  expect movement(tab, "Thu, Mar 4: applicants", "20") <= 2.0
  expect headline(tab).starts_with("You need 78 more")

  failed = "Thu, Mar 4, Interview: failed"
  expect movement(tab, failed, "12") <= 2.0 and tab.is_visible("Interview is holding things up")
  if width == 1280 {
    expect is_in_sight(tab, css(".verdict h2"), height)
    expect is_in_sight(tab, css(".holdup h2"), height)
  }

  expect movement(tab, failed, "0") <= 2.0 and headline(tab).starts_with("You need 78 more")
  expect movement(tab, failed, "99") <= 2.0 and tab.is_visible("Saw 99, but had only 38")
}

test "no entry moves any of the log's fields, in a window of any size" {
  set_time_limit(10m)
  (width, height) = each((320, 600), (700, 1000), (800, 500), (1024, 740), (1920, 1400))

  // The answer begins at its tallest, with a day that isn't logged, and the page at its top.
  var plan = Plan { ..small_plan(), workers: 8, start_date: march(11) }
  log_day(edit plan, march(3), 1, [])
  tab = open_log(plan, day: 3)
  tab.resize(width, height)

  var rng = random.new(width)
  var headlines = Set<Text>()
  for (field, text) in [
    ("Mon, Mar 1: applicants", "0"),
    ("Tue, Mar 2: applicants", "3"),
    ("Wed, Mar 3, Orientation: to come", "999"),
    ("Wed, Mar 3, Orientation: to come", ""),
    ("Wed, Mar 3: applicants", "20"),
  ] {
    expect movement(tab, field, text) <= 2.0
    headlines.add(headline(tab))
  }

  for _ in 0..8 {
    day = ["Mon, Mar 1", "Tue, Mar 2", "Wed, Mar 3"][rng.below(3)]
    field =
      [": applicants", ", Check: passed", ", Check: failed", ", Orientation: failed"][rng.below(4)]
    tab.scroll_by(css(".log-table"), 0.0, F64(rng.below(600) - 300))
    expect movement(tab, "{day}{field}", ["", "0", "3", "23"][rng.below(4)]) <= 2.0
  }

  expect headlines.size == 4
}
