import test_tabs { BrowserTab, open_tab, role }
import ./page_helpers {
  click, enter, headline, open_copied_link, open_example, open_plan, settle, sure_plan,
}
import ./rules/examples { Example }

with test_tabs

fn shared_address() -> Text { "/#{link.to_fragment(sure_plan())}" }

test "a copied link opens the same plan in another browser" {
  tab = open_plan(sure_plan())
  theirs = open_copied_link(tab)
  expect tab.is_visible("Copied a link to this plan.")
  copied = tab.copied() else ""
  expect copied.starts_with("http") and copied.ends_with(shared_address())
  expect headline(theirs) == "You need 11 applicants by Wednesday, Mar 3"

  enter(theirs, "Workers promised", "6")
  theirs.reload()
  settle()
  expect theirs.value("Workers promised") == "6" and theirs.count(role(:dialog)) == 0
}

test "a link asks before it replaces a saved plan" {
  (answer, workers) = each(("Open it", "11"), ("Keep mine", "33"))
  tab = open_example()
  enter(tab, "Workers promised", "33")
  other = open_tab(shared_address())
  click(other, answer)
  expect other.value("Workers promised") == workers and not other.address().contains("plan=")
}

// Each example is a way to open another plan. The last way is a link, which opens in a new tab.
fn open_another_plan(tab: BrowserTab, way: Int) -> BrowserTab {
  example = Example.all.get(way) else {
    linked = open_tab(shared_address())
    settle()
    return linked
  }

  tab.click("Examples")
  click(tab, example.title)
  tab
}

test "one's own plan is only replaced after a yes" {
  set_time_limit(3m)
  way = each(0..=Example.all.size)
  tab = open_example()
  enter(tab, "Workers promised", "33")
  saved = tab.stored(:local, "plan")

  asking = open_another_plan(tab, way)
  expect tab.stored(:local, "plan") == saved
  click(asking, "Keep mine")
  expect tab.stored(:local, "plan") == saved and tab.value("Workers promised") == "33"

  click(open_another_plan(tab, way), "Open it")
  expect tab.value("Workers promised") == ["40", "25", "120", "60", "11"][way]
}

test "a plan that the browser had no room to save is only replaced after a yes" {
  set_time_limit(2m)
  tab = open_example()
  tab.set_storage_full(true)
  enter(tab, "Workers promised", "33")
  click(open_another_plan(tab, 0), "Keep mine")
  expect tab.value("Workers promised") == "33"
}

test "an example that hasn't been changed gives way without a question" {
  set_time_limit(2m)
  tab = open_example()
  for way in 1..=Example.all.size {
    expect not open_another_plan(tab, way).is_visible("Keep mine")
  }

  expect tab.value("Workers promised") == "11"
}

test "a damaged link says so, and changes nothing" {
  tab = open_tab(shared_address().first_bytes(50))
  settle()
  expect tab.is_visible("That link’s plan couldn’t be read. It may have been cut short.")
  expect tab.value("Workers promised") == "40"
}
