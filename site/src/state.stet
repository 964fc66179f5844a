// The plan that's being edited, and what has been worked out from it.
import browser
import locale
import storage
import time { Date }
import worker
import extra/undo
import widgets/dialog
import widgets/toasts
import ./rules/examples { Example }
import ./rules/intake { Pace, steady }
import ./rules/log { Entry, max_entries, max_logged_applicants, with_entry }
import ./rules/logbook { entry_on }
import ./rules/outlook { Outlook, Reading, has_answer, look_ahead }
import ./rules/plan { Plan, Stage }
import ./rules/preview { Preview }
import ./rules/standing { set_out }
import ./rules/worksheet { spreadsheet }

fn local_today() -> Date { locale.local_date(Clock.now()) else time.date(Clock.now()) }

pub var today = local_today()

var history = undo.History<Plan>.new()
pub live can_undo = @history.can_undo()
pub live can_redo = @history.can_redo()

// Undo would erase another tab's work, so a change from there ends the history.
live saved = storage.slot("plan", examples.warehouse(@today), on.outside_change: @history.clear())
pub live plan = @saved.value
live has_own_plan = Example.all.all(example => example.plan(@today) != @plan)

pub live standing = set_out(@plan, @today)

// This is about the plan as it was a moment ago, until the worker has caught up.
pub var reading: Reading? = none
var reading_is_for: (Plan, Date)? = none
pub live is_working = @reading_is_for != (@plan, @today)
live outlook: Outlook? = if @reading is some(:ready(it)) { it } else { none }

// A daily number of applicants to show in place of the one that was solved for.
pub var tried_pace: Pace? = none

// The outlook, if there is one, with what the pace that's shown would lead to.
pub live answer: (Outlook, Preview)? = @outlook.map(it => {
  (it, Preview.of(it.plan, it.outset, @tried_pace.map(pace => steady(pace)) else it.suggested))
})

pub fn try_pace(pace: Pace?) { @tried_pace = pace }

pub fn change(make_change: fn(edit Plan)) {
  var changed = copy @plan
  @history.change(edit changed, make_change)
  @saved.set(changed)
}

pub fn undo_change() {
  var earlier = copy @plan
  if @history.undo(edit earlier) { @saved.set(earlier) }
}

pub fn redo_change() {
  var later = copy @plan
  if @history.redo(edit later) { @saved.set(later) }
}

// Undo doesn't outlast the page, so this asks before it replaces anything but an example.
pub fn open(other: Plan, question: Str) {
  if @has_own_plan and other != @plan and not await may_replace_own_plan(question) { return }
  change(plan => plan = copy other)

  // A pace that suited one order means nothing for another.
  @tried_pace = none
}

fn may_replace_own_plan(question: Str) -> Bool {
  await dialog.confirm(
    question,
    detail: "It will replace the plan that’s saved in this browser.",
    accept: "Open it",
    decline: "Keep mine",
  )
}

pub action open_example(example: Example) {
  skip if running

  await open(example.plan(@today), "Open this example?")
}

pub fn change_stage(id: Int, make_change: fn(edit Stage)) {
  change(plan => if edit plan.stages.first_where(stage => stage.id == id) is some(stage) {
    make_change(edit stage)
  })
}

pub fn change_entry(date: Date, make_change: fn(edit Entry)) {
  var entry = entry_on(@plan, date)
  make_change(edit entry)
  entries = with_entry(@plan.log, entry) catch refusal {
    limit = match refusal {
      :too_many_dates => "{max_entries} dates"
      :too_many_applicants => "{max_logged_applicants.with_commas()} applicants"
    }

    return toasts.show("That wasn’t logged. The log can hold only {limit}.", kind: :error)
  }

  change(plan => plan.log = copy entries)
}

// A remedy is a whole plan, so one that's still on the screen from an earlier plan would undo
// whatever has been changed since.
pub fn apply(worked_out_for: Plan, remedied: Plan) {
  if worked_out_for == @plan { change(plan => plan = copy remedied) }
}

// The file is for the plan as it stands, so it waits for the worker, unless no answer is coming.
pub fn download_spreadsheet() {
  await until not @is_working or not has_answer(@plan, @today)
  if not @is_working and @answer is some((ahead, run)) {
    Files.download(File([spreadsheet(ahead, run)], "applicants-for-{ahead.plan.start_date}.csv"))
  }
}

// A long course takes a second or two to rehearse, which would freeze the fields.
task rehearse {
  restart on @plan, @today

  (latest, date) = (@plan, @today)
  @reading = await worker.run(() => look_ahead(latest, date)) else look_ahead(latest, date)
  @reading_is_for = (latest, date)
}

// A page that's left open overnight mustn't go on counting yesterday's slots.
task follow_the_date {
  loop {
    await sleep(1m)
    @today = local_today()
  }
}
