import ./course { date_on }
import ./samples { january }

fn applied(day: Int, applicants: Count?) -> Entry {
  Entry { date: date_on(january(4), day), applicants, stages: [Results {}] }
}

test "entries are kept by date, and one replaces another for its date" {
  log = with_entry([applied(0, 5), applied(2, 7)], applied(1, 6))
  expect log == [applied(0, 5), applied(1, 6), applied(2, 7)]
  expect with_entry(log, applied(0, 9)) == [applied(0, 9), applied(1, 6), applied(2, 7)]
}

test "a 0 is an entry, and a row that's all blank isn't" {
  zero_failed = Entry { ..applied(0, none), stages: [Results { failed: 0 }] }
  expect with_entry([], applied(0, 0)).size == 1 and with_entry([], zero_failed).size == 1
  expect with_entry([applied(0, 5)], applied(0, none)).is_empty()
}

test "a log of 120 dates takes no other, but can still be corrected" {
  full = with_entry(List.filled_by(119, day => applied(day, 1)), applied(119, 1))
  expect with_entry(full, applied(120, 0)) fails Refusal.too_many_dates
  expect with_entry(full, applied(7, 2)).size == 120
  expect with_entry(full, applied(120, none)) == full
}

test "a log takes 20,000 applicants, and no more" {
  log = with_entry(List.filled_by(20, day => applied(day, 999)), applied(20, 20))
  expect with_entry(log, applied(20, 21)) fails Refusal.too_many_applicants
  expect with_entry(log, applied(21, 1)) fails Refusal.too_many_applicants
  expect applicants_in(with_entry(log, applied(20, 19))) == 19_999
}
