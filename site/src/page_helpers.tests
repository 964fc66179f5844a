// Steps that the page tests share. Their clock begins on Monday, March 1, 2027.
import json
import test_tabs { BrowserTab, css, open_blank_tab, open_tab, wait }
import ./rules/cases { march }
import ./rules/plan { Plan, Stage, Workers }

// Everyone passes, so that each figure can be worked out by hand. Someone who's called on Wednesday
// the 3rd has the interview on Friday, and is the last who can be ready for Monday the 8th.
pub fn sure_plan() -> Plan {
  Plan {
    workers: 11,
    recruit_from: march(1),
    start_date: march(8),
    confidence: 90,
    no_show_rate: 0,
    stages: [
      Stage { id: 1, name: "Call", pass_rate: 100, wait: 2 },
      Stage { id: 2, name: "Interview", pass_rate: 100, wait: 1, capacity: 5 },
    ],
  }
}

// The Call passes about 200 of 20,000 applicants.
pub fn strict_plan(workers: Workers) -> Plan {
  var plan = Plan { ..sure_plan(), workers }
  plan.stages[0].pass_rate = 1
  plan
}

// The answer comes from a worker.
pub fn settle() { wait(1s) }

pub fn open_example() -> BrowserTab {
  tab = open_tab("/")
  settle()
  tab
}

// `day` is the day in March on which it's opened.
pub fn open_plan(plan: Plan, day: Int = 1, zone: Str = "UTC") -> BrowserTab {
  tab = open_blank_tab()
  tab.set_time_zone(zone)
  wait(24h * (day - 1))
  tab.visit("/")
  tab.store(:local, "plan", json.encode(plan))
  settle()
  tab
}

pub fn open_log(plan: Plan, day: Int = 4) -> BrowserTab {
  tab = open_plan(plan, day: day)
  click(tab, "Log")
  tab
}

// Copies a link to the tab's plan, and opens it in someone else's browser.
pub fn open_copied_link(tab: BrowserTab) -> BrowserTab {
  click(tab, "Copy link")
  fragment = (tab.copied() else "").cut('#').1 else panic("a link has a fragment")
  theirs = open_tab("/#{fragment}", browser: "colleague")
  settle()
  theirs
}

pub fn enter(tab: BrowserTab, field: Str, text: Str) {
  tab.type(field, text)
  tab.press("enter")
  settle()
}

// `type` sets a date all at once, as the browser's calendar does. This presses each key, from the
// month on, and stays in the field.
pub fn type_date(tab: BrowserTab, field: Str, digits: Str) {
  tab.point_at(field, 12.0, 12.0)
  tab.pointer_down()
  tab.pointer_up()
  for digit in digits.chars { tab.press("{digit}") }
  settle()
}

pub fn leave_the_field(tab: BrowserTab) { click(tab, css("h1")) }

// What the page has said of entries that it turned down.
pub fn messages(tab: BrowserTab) -> Text { tab.texts(css(".toast")).join("") }

pub fn click(tab: BrowserTab, target: Str) {
  tab.click(target)
  settle()
}

// The pointer stays where it was pressed, as a person's does, whatever the page does meanwhile.
pub fn press_and_release(tab: BrowserTab, target: Str) {
  box = tab.bounding_box(target)
  tab.point_at(target, box.width / 2.0, min(box.height / 2.0, 8.0))
  tab.pointer_down()
  settle()
  tab.pointer_up()
  settle()
}

pub fn headline(tab: BrowserTab) -> Text { tab.texts(css(".verdict h2")).join("") }

pub fn figures(tab: BrowserTab) -> List<Text> { tab.texts(css(".verdict dd")) }

// The numbers in a row of the calendar, with a dot for each day that has none.
pub fn row(tab: BrowserTab, at: Int) -> Text {
  days = tab.count(css(".date"))
  List
    .filled_by(days, day => {
      tab.texts(css(".cells:nth-of-type({at + 1}) .cell:nth-child({day + 1}) .count")).first()
        else "."
    })
    .join(" ")
}

// Each row of a table, with a bar between its cells.
fn rows_of(tab: BrowserTab, table: Str) -> List<Text> {
  columns = tab.count(css("{table} thead th"))
  tab.texts(css("{table} tbody td")).chunks(columns).map(cells => cells.join("|"))
}

// The Table tab's rows.
pub fn table_rows(tab: BrowserTab) -> List<Text> { rows_of(tab, ".day-table") }

// The Log tab's counts of each stage's line, its wait, and those in them who couldn't finish.
pub fn stage_counts(tab: BrowserTab) -> List<Text> { rows_of(tab, ".tally") }

// The lines of each file that has been downloaded, without quotes or the mark for Excel.
pub fn spreadsheets(tab: BrowserTab) -> List<List<Text>> {
  tab.downloads().map(file => {
    file.text().replace("\u{feff}", "").replace("\"", "").lines().map(line => Text(line))
  })
}

pub fn download_spreadsheet(tab: BrowserTab) -> List<Text> {
  click(tab, "Download as a spreadsheet")
  spreadsheets(tab).last() else panic("the click gives a file")
}
