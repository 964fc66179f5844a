import test_tabs { css }
import ../page_helpers { click, enter, headline, open_example }

with test_tabs

test "background checks that come back after the last orientation aren't counted" {
  set_time_limit(2m)
  tab = open_example()
  enter(tab, "Workers promised", "10")
  enter(tab, "Start date", "2027-03-08")
  click(tab, "Add a group to Background check")
  enter(tab, "Background check, group 1: people", "20")
  enter(tab, "Background check, group 1: wait ends", "2027-03-05")
  expect tab.texts(css(".too-late")) == ["Too late to finish by the start date"]
  expect headline(tab) == "No number of applicants is enough"
  expect tab.texts(css(".workers")) == ["0 workers for 10 places"]

  click(tab, "Start on Wed, Mar 10")
  expect tab.value("Background check, group 1: wait ends") == "2027-03-05"
  expect tab.count(css(".too-late")) == 0
  expect headline(tab) == "The people you already have are enough"
}
