import test_tabs { open_tab, role }
import ./page_helpers { click, enter, headline, open_example, open_plan, settle, sure_plan }

with test_tabs

fn shared_address() -> Text { "/#{link.to_fragment(sure_plan())}" }

test "a copied link opens the same plan in another browser" {
  tab = open_plan(sure_plan())
  click(tab, "Copy link")
  expect tab.is_visible("Copied a link to this plan.")
  copied = tab.copied() else ""
  expect copied.starts_with("http") and copied.ends_with(shared_address())

  theirs = open_tab(shared_address(), browser: "colleague")
  settle()
  expect headline(theirs) == "You need 11 applicants by Wednesday, Mar 3"

  enter(theirs, "Workers promised", "6")
  theirs.reload()
  settle()
  expect theirs.value("Workers promised") == "6" and theirs.count(role(:dialog)) == 0
}

test "a link asks before it replaces a saved plan" {
  (answer, workers) = each(("Open it", "11"), ("Keep mine", "33"))
  tab = open_example()
  enter(tab, "Workers promised", "33")
  other = open_tab(shared_address())
  click(other, answer)
  expect other.value("Workers promised") == workers and not other.address().contains("plan=")
}

test "a damaged link says so, and changes nothing" {
  tab = open_tab(shared_address().first_bytes(50))
  settle()
  expect tab.is_visible("That link’s plan couldn’t be read. It may have been cut short.")
  expect tab.value("Workers promised") == "40"
}
