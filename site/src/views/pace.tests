import test_tabs { css }
import ../page_helpers { click, enter, headline, open_example, open_plan, sure_plan }

with test_tabs

test "a pace of one's own changes the calendar and the chance, until it's reset" {
  tab = open_plan(sure_plan())
  tab.type("Pace", "3")
  expect tab.texts(css(".pace-result"))
    == ["With 9 applicants, the chance is <1%. That’s short of the 90% you asked for."]
  expect tab.texts(css(".applications .count")) == ["3", "3", "3"]
  expect headline(tab) == "You need 11 applicants by Wednesday, Mar 3"

  click(tab, "Reset")
  expect tab.texts(css(".pace-result")) == ["With 11 applicants, the chance is >99%."]
  expect tab.value("Try applicants a day") == "4" and tab.is_disabled("Reset")
}

test "once more applicants can't raise the chance, the stage is named" {
  tab = open_example()
  expect tab.texts(css(".pace-result")) == ["With 204 applicants, the chance is 90%."]
  enter(tab, "Try applicants a day", "100")
  expect tab.texts(css(".pace-result")) == [
    "With 600 applicants, the chance is 97%. More can’t raise it: Interview is holding things up.",
  ]

  // The phone screen still sees only its 40 a day.
  expect tab.texts(css(".stage-row:nth-of-type(2) .count")).all(count => count == "40")
}

test "a pace of over 20,000 is refused" {
  tab = open_plan(sure_plan())
  enter(tab, "Try applicants a day", "20001")
  expect tab.texts(css(".pace-result")) == ["With 11 applicants, the chance is >99%."]
}

test "a pace that's being tried is kept when the plan changes" {
  tab = open_plan(sure_plan())
  tab.type("Pace", "3")
  enter(tab, "Workers promised", "9")
  expect tab.texts(css(".pace-result")) == ["With 9 applicants, the chance is >99%."]
}
