// The log and the calendar as rows, for the table and the spreadsheet.
import csv
import fields
import time { Date }
import ./course { max_days }
import ./log { Entry, applicants_in, max_entries }
import ./outlook { Outlook }
import ./preview { Preview }

pub const most_rows = max_entries + max_days + 1

// `seen` has a number for each stage. Today can have two rows, one logged and one planned.
pub data DayRow {
  date: Date,
  is_logged: Bool,
  applicants: Int,
  so_far: Int,
  seen: List<Int>,
  note: Text,
}

pub DayRow is fields.Fields

pub fn day_rows(outlook: Outlook, preview: Preview) -> List<DayRow> {
  planned = List.filled_by(preview.dates.size, day => planned_row(outlook, preview, day))
  logged_rows(outlook.logged) + planned.filter_map(row => row)
}

fn logged_rows(entries: [Entry]) -> List<DayRow> {
  List.filled_by(entries.size, index => DayRow {
    date: entries[index].date,
    is_logged: true,
    applicants: entries[index].applicants else 0,
    so_far: applicants_in(entries[..index + 1]),
    seen: entries[index].stages.map(results => results.seen()),
    note: "Logged",
  })
}

// There's none for a day on which nothing happens, even if it's the rest of today.
fn planned_row(outlook: Outlook, preview: Preview, day: Int) -> DayRow? {
  schedule = preview.schedule
  (applicants, seen) = (schedule.applied[day], schedule.stages.map(row => row.days[day].seen))
  notes = notes_for(outlook, preview, day)
  if applicants == 0 and seen.sum() == 0 and notes.is_empty() { return none }

  label: List<Text> = if outlook.is_rest_of_today(preview.dates[day]) {
    ["Rest of today"]
  } else {
    []
  }

  DayRow {
    date: preview.dates[day],
    is_logged: false,
    applicants,
    so_far: applicants_in(outlook.logged) + schedule.applied[..day + 1].sum(),
    seen,
    note: (label + notes).join("; "),
  }
}

fn notes_for(outlook: Outlook, preview: Preview, day: Int) -> List<Text> {
  var notes = List<Text>()
  if preview.dates[day] == outlook.last_date { notes.push("Last day to apply") }
  for at, row in preview.schedule.stages {
    (name, it) = (outlook.plan.stage_name(at), row.days[day])
    if it.released > 0 {
      lateness = if it.is_release_late { ", too late to count" } else { "" }
      notes.push("The wait after {name} ends for {it.released}{lateness}")
    }

    if it.is_late {
      if it.seen > 0 { notes.push("{name} is too late to count") }
    } else if it.is_full() and it.line > 0 {
      notes.push("{it.line} left in line for {name}")
    }
  }

  if preview.dates[day] == outlook.plan.start_date {
    notes.push("{preview.schedule.workers} of {preview.schedule.ready} show up")
  }

  notes
}

pub fn spreadsheet(outlook: Outlook, preview: Preview) -> Text {
  var sheet = csv.Writer.for_people(',')
  var headings: List<Text> = ["Date", "Applicants", "So far"]
  headings.extend(outlook.plan.positions().map(at => outlook.plan.stage_name(at)))
  sheet.write_row(headings + ["Notes"])
  for row in day_rows(outlook, preview) {
    for cell in ["{row.date}", "{row.applicants}", "{row.so_far}"] { sheet.write_cell(cell) }
    for seen in row.seen { sheet.write_cell("{seen}") }
    sheet.write_cell(row.note)
    sheet.end_row()
  }

  // Excel needs this mark to read the file as UTF-8.
  "\u{feff}{sheet.take_text()}"
}
