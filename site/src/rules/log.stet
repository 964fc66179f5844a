// What really happened, day by day. A number that's none was left blank, and counts as 0.
import fields
import json { Json }
import time { Date }

pub const max_entries = 120
pub const max_logged_applicants = 20_000

pub type Count = Int where 0 <= it <= 999, "Enter a whole number from 0 to 999."

// What became of the people whom a stage saw on one day.
pub data Results { passed: Count? = none, failed: Count? = none, to_come: Count? = none }

pub Results is Json
pub Results is fields.Fields

pub fn Results.seen(self) -> Int { (@passed else 0) + (@failed else 0) + (@to_come else 0) }

// `stages` is in the plan's order.
pub data Entry { date: Date, applicants: Count? = none, stages: List<Results> }

pub Entry is Json
pub Entry is fields.Fields

// Past the last stage is the job itself, which sees nobody.
pub fn Entry.at(self, stage: Size) -> Results { @stages.get(stage) else Results {} }

pub fn Entry.is_blank(self) -> Bool {
  @applicants is none and @stages.all(results => results == Results {})
}

pub fn applicants_in(entries: [Entry]) -> Int { entries.sum(entry => entry.applicants else 0) }

fn are_in_order(entries: [Entry]) -> Bool {
  for at in 1..entries.size {
    if entries[at - 1].date >= entries[at].date { return false }
  }

  true
}

pub type Entries = List<Entry>
  where it.size <= max_entries
    and applicants_in(it) <= max_logged_applicants
    and are_in_order(it)
    and not it.any(entry => entry.is_blank())

pub type Refusal = too_many_dates | too_many_applicants

// The entry takes the place of any other for its date, and a blank one just removes that.
pub fn with_entry(log: Entries, entry: Entry) -> Entries fails Refusal {
  spec others = log.filter(other => other.date != entry.date)
  spec kept = if entry.is_blank() { others } else { others + [entry] }
  claim fails == (kept.size > 120 or applicants_in(kept) > 20_000)
  claim if succeeds { is_permutation(result, kept) }

  var entries = log.filter(other => other.date != entry.date)
  if not entry.is_blank() { entries.push(entry) }
  if entries.size > max_entries { fail Refusal.too_many_dates }
  if applicants_in(entries) > max_logged_applicants { fail Refusal.too_many_applicants }
  entries.sorted_by(it => it.date)
}
