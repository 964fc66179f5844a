// How dates, counts and chances are written.
import locale
import time { Date }

// As in "Monday, Jan 18".
pub fn long_date(date: Date) -> Text {
  "{locale.date(date, :weekday)}, {locale.date(date, :month_and_day)}"
}

// As in "Mon, Jan 18".
pub fn short_date(date: Date) -> Text {
  "{locale.date(date, :short_weekday)}, {locale.date(date, :month_and_day)}"
}

// Rehearsals can't show that anything is certain, or that it's impossible.
pub fn chance(percent: Int) -> Text {
  match percent {
    0 => "<1%"
    100 => ">99%"
    else => "{percent}%"
  }
}

pub fn applicants(count: Int) -> Text { count.with_noun("applicant", "applicants") }
pub fn workers(count: Int) -> Text { count.with_noun("worker", "workers") }
pub fn days(count: Int) -> Text { count.with_noun("day", "days") }
