import test_tabs { BrowserTab, css, role }
import ../page_helpers {
  click, enter, figures, headline, open_example, open_log, open_plan, settle, sure_plan,
}
import ../rules/cases { small_plan_oriented, warehouse_after_three_days }

with test_tabs

fn names(tab: BrowserTab) -> List<Text> {
  List.filled_by(tab.count(css(".stage")), at => tab.value("Name of stage {at + 1}"))
}

test "a shorter wait leaves more days to apply" {
  tab = open_plan(sure_plan())
  enter(tab, "Call: wait, days", "0")
  expect figures(tab) == ["3", ">99%", ">99%", "Fri, Mar 5"]
}

test "a blank capacity is no limit, and a capacity of 0 is turned down" {
  tab = open_plan(sure_plan())
  enter(tab, "Interview: per day", "3")
  expect headline(tab) == "No number of applicants is enough"
  enter(tab, "Interview: per day", "0")
  expect headline(tab) == "No number of applicants is enough"
  enter(tab, "Interview: per day", "")
  expect headline(tab) == "You need 11 applicants by Wednesday, Mar 3"
}

test "people in line need no application" {
  tab = open_plan(sure_plan())
  enter(tab, "Interview: in line", "5")
  expect headline(tab) == "You need 6 applicants by Wednesday, Mar 3"
}

test "a pass rate changes the stage that it was typed in" {
  tab = open_plan(sure_plan())
  enter(tab, "Interview: pass, %", "20")
  expect headline(tab) == "No number of applicants is enough"
  enter(tab, "Interview: pass, %", "100")
  enter(tab, "Call: pass, %", "20")
  expect headline(tab).starts_with("You need")
}

test "opening a stage on Saturday moves the last day, and its only day can't be closed" {
  set_time_limit(2m)
  tab = open_plan(sure_plan())
  click(tab, "Interview: Saturday")
  expect figures(tab)[3] == "Thu, Mar 4"
  for day in ["Monday", "Tuesday", "Wednesday", "Thursday", "Friday"] {
    click(tab, "Interview: {day}")
  }

  expect tab.is_disabled("Interview: Saturday")
}

test "there can be from one to eight stages" {
  set_time_limit(120s)
  tab = open_plan(sure_plan())
  click(tab, "Remove Call")
  expect names(tab) == ["Interview"] and tab.is_disabled("Remove Interview")
  for _ in 0..7 { tab.click("Add a stage") }
  expect tab.is_disabled("Add a stage") and tab.value("Stage 8: pass, %") == "90"
}

test "a stage can be renamed and moved" {
  tab = open_plan(sure_plan())
  enter(tab, "Name of stage 1", "Video call")
  tab.press_in("Move Video call", "space")
  tab.press("down")
  tab.press("space")
  settle()
  expect names(tab) == ["Interview", "Video call"]
  expect tab.value("Video call: wait, days") == "2"
}

test "the keyboard gets a field's explanation, as the pointer does" {
  tab = open_plan(sure_plan())
  tab.press_in("Call: per day", "tab")
  settle()
  expect tab.texts(role(:tooltip))
    == ["Calendar days from being seen here to being ready for what’s next"]
}

test "a new stage's handle says which stage it moves" {
  tab = open_plan(sure_plan())
  click(tab, "Add a stage")
  expect tab.name_of(css(".stages > li:nth-child(3) > button")) == "Move Stage 3"
}

test "while the log has entries, the stages are fixed and the fields say what they mean" {
  set_time_limit(2m)
  tab = open_log(small_plan_oriented())
  expect tab.is_disabled("Remove Check") and tab.is_disabled("Add a stage")
  expect not tab.is_visible("Move Check")
  expect tab.texts(css(".inputs p.muted")) == [
    "“Already hired” is what you had before the log’s first entry, on Mon, Mar 1.",
    "“In line” and groups are what you had before the log’s first entry, on Mon, Mar 1. Its numbers belong to these stages, so none can be added, removed or reordered until it’s cleared.",
  ]

  click(tab, "Clear the log")
  expect tab.is_visible("Move Check") and tab.is_enabled("Add a stage")
  expect not tab.has_text(css(".inputs"), "first entry")
  click(tab, "Remove Check")
  expect names(tab) == ["Orientation"]
  for _ in 0..2 { click(tab, "Undo") }
  expect names(tab) == ["Check", "Orientation"] and tab.value("Wed, Mar 3, Check: passed") == "7"
}

test "a stage shows its logged share, which becomes its pass rate only at a click" {
  set_time_limit(3m)
  tab = open_log(warehouse_after_three_days())
  expect tab.texts(css(".share span")) == ["Logged: 48% (46 of 95)", "Logged: 65% (11 of 17)"]
  expect tab.texts(css(".share button")) == ["Use 48%"]
  expect tab.value("Phone screen: pass, %") == "55"

  click(tab, "Use 48% as the pass rate for Phone screen")
  expect tab.value("Phone screen: pass, %") == "48" and figures(tab)[1] == "79%"
  expect tab.is_visible("Phone screen is holding things up")
  click(tab, "Undo")
  expect tab.value("Phone screen: pass, %") == "55"
}

// The sign isn't removed, but covered by the end of the stages.
fn shows_more_below(tab: BrowserTab) -> Bool {
  tab.bounding_box(css(".more")).y + 1.0 < tab.bounding_box(css("#stages-end")).y
}

test "on a desktop, a sign says that there are more stages below, until they're in sight" {
  set_time_limit(2m)
  tab = open_example()
  tab.resize(1280, 800)
  sign = tab.bounding_box(css(".more"))
  expect tab.texts(css(".more")) == ["More below: 4 stages in all"]
  expect sign.y + sign.height <= 800.0 and shows_more_below(tab)

  click(tab, css(".more"))
  expect tab.bounding_box("Orientation: Sunday").y < 750.0 and not shows_more_below(tab)
}

test "a click among the stages counts when it also ends the log's first entry" {
  set_time_limit(3m)
  tab = open_example()
  click(tab, "Log")
  tab.type("Mon, Mar 1: applicants", "20")
  if each(true, false) {
    click(tab, "Phone screen: Saturday")
    expect tab.attribute("Phone screen: Saturday", "aria-pressed") == "true"
  } else {
    click(tab, "Interview: per day")
    expect tab.is_focused("Interview: per day")
    for key in ["ctrl+a", "2", "5", "enter"] { tab.press(key) }
    expect tab.value("Interview: per day") == "25"
  }

  expect tab.value("Mon, Mar 1: applicants") == "20" and not tab.is_visible("Move Interview")
}

test "a click or a drag that ends the log's first entry can't add, remove or move a stage" {
  set_time_limit(3m)
  tab = open_log(sure_plan())
  tab.resize(1280, 1200)
  tab.type("Thu, Mar 4: applicants", "5")
  target = each("Add a stage", "Remove Call", "Move Call")
  tab.hover(target)
  tab.pointer_down()
  if target == "Move Call" { tab.hover("Interview: Sunday") }
  settle()
  tab.pointer_up()
  settle()
  expect names(tab) == ["Call", "Interview"] and tab.is_enabled("Clear the log")
}
