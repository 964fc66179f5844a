import test_tabs { BrowserTab, css, open_tab, wait }
import ../page_helpers {
  click, enter, figures, headline, open_copied_link, open_log, open_plan, settle, stage_counts,
}
import ../rules/cases {
  log_day, march, small_plan, small_plan_after_february, small_plan_begun, small_plan_checked,
  small_plan_oriented, warehouse_after_a_day, warehouse_after_three_days,
}
import ../rules/course { date_on }
import ../rules/plan { Stage }

with test_tabs

// A row's fields, with a dot for each that's blank.
fn logged(tab: BrowserTab, day: Str) -> Text {
  var texts: List<Text> = [tab.value("{day}: applicants")]
  for stage in ["Check", "Orientation"] {
    for field in ["passed", "failed", "to come"] {
      texts.push(tab.value("{day}, {stage}: {field}"))
    }
  }

  texts.map(text => if text.is_empty() { "." } else { text }).join(" ")
}

test "there's nothing to log until recruiting begins, and then a row for each day up to today" {
  set_time_limit(2m)
  early = open_log(Plan { ..small_plan(), recruit_from: march(2) }, day: 1)
  expect early.count(css(".log input")) == 0
  expect early.is_visible("There’s nothing to log until recruiting begins.")
  expect open_log(small_plan()).texts(css(".day"))
    == ["Mon, Mar 1", "Tue, Mar 2", "Wed, Mar 3", "Thu, Mar 4"]
}

// Each of the log's dates, with its mark.
fn marked_dates(tab: BrowserTab) -> List<Text> { tab.texts(css(".log-table :is(.day, .note)")) }

test "the first day has a row, which counts at once and can be undone" {
  set_time_limit(2m)
  tab = open_log(Plan { ..small_plan(), workers: 8 }, day: 1)
  expect marked_dates(tab) == ["Mon, Mar 1", "Today"] and tab.count(css(".unlogged")) == 0
  expect headline(tab) == "You need 8 applicants by Tuesday, Mar 2" and figures(tab)[0] == "4"

  enter(tab, "Mon, Mar 1: applicants", "3")
  expect headline(tab) == "You need 5 more applicants by Tuesday, Mar 2" and figures(tab)[0] == "4"
  click(tab, "Calendar")
  expect tab.texts(css(".applications .count")) == ["1", "4"]

  click(tab, "Undo")
  expect headline(tab) == "You need 8 applicants by Tuesday, Mar 2"
}

test "today's results are in the counts and the share, and are checked for mistakes" {
  set_time_limit(2m)
  tab = open_log(small_plan_begun(6), day: 1)
  enter(tab, "Mon, Mar 1, Check: passed", "7")
  expect tab.texts(css(".mistake")) == ["Saw 7, but had only 6"]
  expect headline(tab) == "There’s no answer until the log is put right"

  enter(tab, "Mon, Mar 1, Check: passed", "6")
  expect stage_counts(tab) == ["Check|0|6|0", "Orientation|0|0|0"]
  expect tab.texts(css(".share")) == ["Logged: 100% (6 of 6)"]
  expect headline(tab) == "You need 2 more applicants by Tuesday, Mar 2" and figures(tab)[0] == "2"
}

test "at midnight the entry stays on its date, and the new day gets a blank row" {
  set_time_limit(2m)
  tab = open_log(small_plan_begun(6, passed: 6), day: 1)
  tab.type("Mon, Mar 1, Check: failed", "0")
  wait(16h)
  expect marked_dates(tab) == ["Mon, Mar 1", "Tue, Mar 2", "Today"]
    and tab.count(css(".unlogged")) == 0

  // So does a number that was being typed.
  tab.press("enter")
  settle()
  expect tab.value("Mon, Mar 1, Check: failed") == "0"
    and tab.value("Tue, Mar 2, Check: failed") == ""
  expect tab.value("Mon, Mar 1: applicants") == "6" and tab.value("Tue, Mar 2: applicants") == ""
  expect headline(tab) == "You need 2 more applicants by Tuesday, Mar 2" and figures(tab)[0] == "2"
}

test "a link's entry for tomorrow waits until then" {
  set_time_limit(2m)
  var plan = Plan { ..small_plan(), workers: 8 }
  log_day(edit plan, march(2), 4, [])
  sender = open_log(plan, day: 1)
  tab = open_copied_link(sender)
  sender.close()

  click(tab, "Log")
  expect marked_dates(tab) == ["Mon, Mar 1", "Today", "Tue, Mar 2", "Counts from that day"]
  expect headline(tab) == "You need 8 applicants by Tuesday, Mar 2"
  expect stage_counts(tab)[0] == "Check|0|0|0"

  wait(16h)
  expect marked_dates(tab) == ["Mon, Mar 1", "Tue, Mar 2", "Today"]
    and stage_counts(tab)[0] == "Check|4|0|0"
}

test "a row is filled in from the keyboard, and the answer follows" {
  set_time_limit(2m)
  tab = open_log(Plan { ..small_plan(), workers: 4 })
  tab.focus("Mon, Mar 1: applicants")
  for key in ["9", "tab", "4", "tab", "0", "tab", "2", "tab"] {
    tab.press(key)
    settle()
  }

  expect logged(tab, "Mon, Mar 1") == "9 4 0 2 . . ."
  expect tab.is_focused("Mon, Mar 1, Orientation: passed")
  expect headline(tab) == "The people you already have are enough"
}

test "a number that's out of range isn't logged" {
  set_time_limit(2m)
  tab = open_log(small_plan_checked())
  enter(tab, "Mon, Mar 1: applicants", each("-1", "1000", "2.5"))
  tab.reload()
  settle()
  click(tab, "Log")
  expect logged(tab, "Mon, Mar 1") == "6 6 . . . . ."
}

test "the 121st date and the 20,001st applicant are refused in words" {
  set_time_limit(2m)
  (dates, applicants, limit) = each((120, 0, "120 dates"), (20, 999, "20,000 applicants"))
  var plan = small_plan()
  for day in -dates..0 { log_day(edit plan, date_on(march(1), day), applicants, []) }

  tab = open_log(plan)
  enter(tab, "Mon, Mar 1: applicants", "21")
  expect tab.is_visible("That wasn’t logged. The log can hold only {limit}.")
  expect tab.value("Mon, Mar 1: applicants") == "" and tab.is_disabled("Undo")
}

test "the log stays open, and keeps the focus, while there's no answer" {
  set_time_limit(2m)
  tab = open_log(small_plan_checked())
  enter(tab, "Mon, Mar 1: applicants", "5")
  expect headline(tab) == "There’s no answer until the log is put right"
  expect tab.is_focused("Mon, Mar 1: applicants")
  enter(tab, "Mon, Mar 1: applicants", "6")
  expect headline(tab) == "No number of applicants is enough"
  expect tab.is_focused("Mon, Mar 1: applicants")

  enter(tab, "Start date", "2027-03-04")
  expect headline(tab) == "There are no days left to recruit"
  expect logged(tab, "Mon, Mar 1") == "6 6 . . . . ."
}

test "an entry can be undone, and so can clearing the log" {
  set_time_limit(2m)
  tab = open_log(small_plan_oriented())
  enter(tab, "Mon, Mar 1, Orientation: failed", "")
  expect logged(tab, "Mon, Mar 1") == "6 6 . . 2 . ."
  click(tab, "Undo")
  click(tab, "Clear the log")
  expect logged(tab, "Mon, Mar 1") == ". . . . . . ." and tab.is_disabled("Clear the log")
  expect tab.is_focused(css(".log"))
  click(tab, "Undo")
  expect logged(tab, "Mon, Mar 1") == "6 6 . . 2 1 ."
}

test "a reload, and a copied link, give the same log and numbers" {
  set_time_limit(2m)
  tab = open_log(small_plan_oriented())
  enter(tab, "Tue, Mar 2, Check: to come", "0")
  theirs = open_copied_link(tab)
  tab.reload()
  settle()

  for it in [tab, theirs] {
    expect it.texts(css(".workers")) == ["14 workers for 10 places"]
    click(it, "Log")
    expect ["Mon, Mar 1", "Tue, Mar 2", "Wed, Mar 3"].map(day => logged(it, day))
      == ["6 6 . . 2 1 .", "5 5 . 0 . . .", "7 7 . . 4 . ."]
  }
}

test "a fix keeps the log" {
  set_time_limit(3m)
  tab = open_log(warehouse_after_three_days())
  expect figures(tab)[1] == "87%" and tab.is_visible("Interview is holding things up")
  click(tab, "Raise Interview to 21 a day")
  expect headline(tab).contains(" more applicants by ")
  expect tab.value("Wed, Mar 3, Phone screen: to come") == "3"
}

test "the log of the most stages, with the longest names, fits a phone and a laptop" {
  set_time_limit(3m)
  stages = List.filled_by(8, id => Stage { id, name: "W".repeat(40), pass_rate: 100, wait: 0 })
  var plan = Plan { ..small_plan(), stages }
  log_day(edit plan, march(1), 999, [])
  tab = open_log(plan)
  for width in [1024, 360] {
    tab.resize(width, 740)
    expect not tab.overflows_horizontally(css("html"))
  }

  expect not tab.overflows_horizontally(css(".log-table"))
  expect tab.texts(css("tr:first-child .card-label")).size == 9
}

test "the warehouse's second morning names the day that isn't logged, until it is" {
  set_time_limit(3m)
  tab = open_plan(Plan { ..warehouse_after_a_day(), log: [] }, day: 2)
  expect headline(tab) == "No number of applicants is enough" and figures(tab)[1] == "69%"
  expect tab.is_visible("Mon, Mar 1 isn’t logged.")

  click(tab, "Log that day")
  expect tab.is_focused("Mon, Mar 1: applicants")
  enter(tab, "Mon, Mar 1: applicants", "34")
  enter(tab, "Mon, Mar 1, Phone screen: passed", "19")
  enter(tab, "Mon, Mar 1, Phone screen: failed", "15")
  expect tab.count(css(".unlogged")) == 0
  expect headline(tab) == "You need 169 more applicants by Monday, Mar 8"
  expect figures(tab)[..3] == ["34", "90%", "97%"]
}

test "an entry that saw more people than it had is marked, until it's put right" {
  set_time_limit(3m)
  tab = open_plan(warehouse_after_three_days(41), day: 4)
  click(tab, "Go to that entry")
  expect tab.is_focused("Wed, Mar 3, Interview: passed")
  expect tab.texts(css("tr:nth-child(3) td:nth-child(4) .mistake")) == ["Saw 47, but had only 46"]
  expect tab.count(css(".mistake")) == 1 and tab.count(css("[aria-invalid='true']")) == 3

  enter(tab, "Wed, Mar 3, Interview: passed", "40")
  expect tab.count(css(".mistake")) == 0 and figures(tab)[0] == "27"
  expect headline(tab) == "You need 80 more applicants by Monday, Mar 8"
}

test "the way to a day far down the log brings its field into sight" {
  set_time_limit(3m)
  tab = open_plan(small_plan_after_february(), day: 4)
  tab.resize(each(390, 1280), 700)
  click(tab, "Log that day")
  field = tab.bounding_box("Mon, Mar 1: applicants")
  expect tab.is_focused("Mon, Mar 1: applicants") and 0.0 <= field.y <= 700.0 - field.height
}

test "random clicks and typing never break the log" {
  set_time_limit(5m)
  tab = open_log(small_plan_oriented())
  tab.run_random_steps(40)
  settle()
  expect not headline(tab).is_empty()
}

fn start_the_log_partway() -> BrowserTab {
  tab = open_log(Plan { ..small_plan(), workers: 12, start_date: march(15) })
  enter(tab, "Orientation: in line", "6")
  enter(tab, "Thu, Mar 4: applicants", "0")
  tab
}

fn unlogged(tab: BrowserTab) -> List<Text> { tab.texts(css(".unlogged span")) }
fn typed_in(tab: BrowserTab) -> List<Text> { tab.texts(css(".typed-in")) }

test "a log that's begun partway doesn't ask for the days before it, and says who's typed in" {
  set_time_limit(3m)
  tab = start_the_log_partway()
  expect headline(tab) == "You need 6 more applicants by Monday, Mar 8" and unlogged(tab).is_empty()
  expect tab.texts(css(".day")) == ["Mon, Mar 1", "Tue, Mar 2", "Wed, Mar 3", "Thu, Mar 4"]
  expect typed_in(tab)
    == ["6 people are typed in by hand. Logging their earlier steps would count them twice."]
  expect tab.bounding_box(css(".typed-in")).y < tab.bounding_box(css(".log-table")).y

  // What's logged on an earlier day still counts on top.
  enter(tab, "Mon, Mar 1: applicants", "2")
  expect headline(tab).starts_with("You need 4 more applicants")
  expect unlogged(tab) == ["Tue, Mar 2 isn’t logged."]
}

test "a day after the log's first entry is named, and one before it once nobody is typed in" {
  set_time_limit(3m)
  start_the_log_partway().close()
  wait(24h * 4)
  tab = open_tab("/")
  settle()
  click(tab, "Log")
  expect unlogged(tab) == ["Fri, Mar 5 isn’t logged."]
  enter(tab, "Orientation: in line", "0")
  expect unlogged(tab) == ["Mon, Mar 1 isn’t logged."] and typed_in(tab).is_empty()
}
