# Applicants Needed by Monday

This page is for a recruiter who has promised some workers by a start date. It works back through
each hiring stage's dropouts, wait and daily limit to the applicants you need each day. When more
applicants can't help, it names what's in the way and offers fixes.

It runs in the browser, with no server. It's written in Stet, whose pages are experimental, and it
has only been tried in Chromium.

## Work out an order

Run `stet run --watch` in this folder, and open http://127.0.0.1:8080. The example below recruits
from the coming Monday, or from today if it's a Monday, so only its dates depend on when you try it.

1. Click **Examples**, and choose **Warehouse: 40 pickers in three weeks**. If the page asks, click
   **Open it**. The order is for 40 workers, at 90% confidence, through four stages.
2. Read the answer: **You need 204 applicants** by the second Monday, at 34 a day. The calendar
   follows them through the stages to "48 workers for 40 places".
3. Type 45 in **Workers promised**, and press Enter. Now no number of applicants is enough, and the
   notice says "Interview is holding things up".
4. Click **Raise Interview to 21 a day**. The answer is now **232 applicants**, at 39 a day.
5. Open the **Table** tab, and click **Download as a spreadsheet** to keep the daily numbers.

For your own order, type over the order's fields, and each stage's pass rate, daily limit, wait and
open days. Once recruiting has begun, fill in the **Log** tab as things happen, and the page plans
the rest from where everyone is. Or keep no log, and type in who's in line, who's in a stage's wait
(a *group*) and who's already hired. Read [the limits](#limits) before you rely on an answer.

## What is proved, and what is only tested

The page finds a chance by *rehearsing* the order 2,000 times, with each person passing or failing
by luck. Stet proves, for every plan and every run of luck, that people who can't finish never count
toward the order, and that no stage is planned past its limit. It proves that the answer reaches
your confidence in those rehearsals, and that the log never loses or doubles a person. These and the
other proved rules are given exactly under [The rules](#the-rules), each marked **Proved**.

That a fix works is checked on every call: each is rehearsed, and dropped unless it brings the order
within reach. It's proved that this check is never skipped.

Every rule without the mark is only tested. The proved rules rest on the first three of these.

- **The odds.** The proofs are about the rehearsals, and not the true odds. Tests compare the two by
  the binomial formula, up to nearly 20,000 applicants. Of 100 random orders, 95 must be within two
  points, and all within three. Plans with lines are compared with a sum over every case, and with a
  simulation in which each person tosses a coin.
- **Where the log puts each person.** Which line or wait they're in, and when it ends, are compared
  with a slow model that moves one person at a time. So is that today's places are used in full.
- **The page itself.** Tests cover what you type, today's date, saving and links, and read back
  what's drawn and written. Some press random keys in Chromium, or measure the log's fields in
  windows from 320 to 1,920 wide.
- **Which stage is named, and the rest of the fixes.** Generated plans are compared with a model
  that follows each person, and 200 plans of a real size with a model of average luck. They check
  that a stage's places or days aren't overstated, and that one with nobody to see isn't called full
  after the last day to apply. They also check that a later start or a smaller order is found when
  there is one, and that no fix would work if it went one step less far.

## The rules

A *line* is the people who are ready for a stage, and a *place* is room to see one of them on one
day. The *pace* is the applicants a day.

### Days and stages

- **Proved:** Planning begins today or on "Recruit from", whichever is later.
- Today is the recruiter's own date. A stage is closed on the weekdays that you turn off, on dates
  that you take off, and on the start date.
- A full stage keeps a line, first come first served. Nobody gives up while waiting, apart from what
  the pass rate allows for.
- A wait comes after its stage, in calendar days, and may end on the start date.
- **Proved:** On each planned day, in the calendar and in every rehearsal, a stage sees a whole
  number of people up to its limit, and nobody if it's closed.
- **Proved:** No applicants are asked for on a day when the first stage is closed, or when they
  couldn't finish.

### Who counts

- With no log, "In line" and "Already hired" mean ready now.
- A group is 1 to 999 people whom a stage has seen, and who are still in its wait. A new one is one
  person who was seen today, and whose result is to come. Those who go on join the next line on the
  date that the wait ends, and can be seen that day. After the last stage they're hired, if that's
  by the start date, and no-shows still apply. A date before planning begins means its first day.
- **Proved:** In the days to come, a group goes on from its own date and no sooner, and takes none
  of its stage's places. The pass rate applies only if its result is to come.
- **Proved:** There are never more workers than those who applied in time, were in line, were in a
  group that could finish or were already hired.
- **Proved:** A line or a group is too late just when its people couldn't finish with nobody ahead
  of them. With an empty log, every such group is marked.
- With a log, a typed group that has passed is only marked while the log leaves that many people in
  the wait with its date. The Log tab counts whoever is left.
- **Proved:** Applicants who can't finish never change how many workers start. People who are too
  late, today's included, never change the applicants needed or the chance. They may change the
  fixes, since a later start can save them.

### The answer

- **Proved:** A chance is the share of rehearsals that fill the order, rounded down. It comes from
  the plan's own order, calendar, pass rates and no-shows.
- The rehearsals are seeded, so a plan always gets the same answer.
- **Proved:** The answer reaches your confidence. No slower pace does, and nor do fewer applicants
  at the same pace, though a faster pace may need fewer in all. The headline's chance is that
  answer's, and its date is the day that the last applicant comes.
- **Proved:** A faster pace or a larger total never lowers the chance, and nothing beats the chance
  with no end of applicants.
- **Proved:** The suggested pace is never more than the first stage can see in a day.
- Your own pace can be. Drag the slider, or type 0 to 20,000 plus today's logged applicants.
  Anything else is turned down with a message that gives the limit.

### The last day to apply

- **Proved:** Someone who applies on the last day can finish if there's no line, and nobody who
  applies later can. The answer never needs applicants after it.
- There's none if nobody can finish, or if the people in line, in groups and seen today take every
  place that an applicant could reach, in every rehearsal.
- **Proved:** If none is shown, no applicant would add a worker in any rehearsal. One is always
  shown if an applicant can finish, unless someone is in line, a group could finish, or a stage has
  run out of today's places.

### An order that's out of reach

- **Proved:** An order is out of reach just when no pace would do, with up to 20,000 applicants. A
  reason is always given.
- **Proved:** The reason is "over 20,000 applicants" just when no end of applicants would reach the
  confidence. The page then names the stage that passes the fewest, or the first day if no-shows
  lose more. That's never the reason if a stage's places, plus the people already past it, are fewer
  than the order.
- **Proved:** If no number of applicants is enough, but higher limits would be, a stage is called
  full, even after the last day to apply. It has a limit, and beyond those logged, it can't see more
  people in time than the page says. If any one stage's limit is enough to keep the order out of
  reach, it's such a stage.
- Beyond that, the full stage is the one whose limit costs the most workers: what lifting it would
  gain, plus what it would lose as the only limit. A tie goes to the one that lets the fewest
  through as the only limit. Next it goes to one that has a day's worth of people to see, or too few
  of today's places left for them, and then to the earliest.
- **Proved:** When no new applicant can finish, a stage is called full just when lifting every limit
  would save the order. Otherwise it's too late for new applicants if "Recruit from" is before
  today, and a stage is too slow if it isn't. Neither is said while an applicant can finish.
- In those two cases, the notice follows someone who applies on the first day of planning, and names
  the stage that would keep them longest. When it's too late, no stage is said to be holding things
  up. The chart only ever names a full stage.

### The fixes

- **Proved:** A fix raises or lifts limits, puts off the start, or cuts the order. It changes
  nothing else, so it keeps the log.
- **Proved:** If lifting every limit would save the order, higher limits are offered. The biggest
  raise, as a share of that stage's limit, is as small as it can be. A limit that would pass 999 is
  lifted, which counts as a raise to 1,000.
- No one number in that fix can be lowered, and each fix's button says all that it changes.
- **Proved:** A later start is never at a weekend, or on a date that's taken off.
- It's the first such date that works. A start date that you type can be any day.

### The log

- There's a row for each date from "Recruit from" to today, up to 120 days back, and for any other
  date with an entry. Today's is marked "Today". A row takes the day's applicants, and how many of
  those that each stage saw passed, failed or have a result to come. A dropout has failed. Each
  number is 0 to 999, and a blank is 0.
- **Proved:** An entry is refused just when the log would pass 120 dates or 20,000 applicants.
  Otherwise it replaces its own date's, and no other.
- An entry counts from its own date, so today's counts at once. At midnight it stays on its date,
  and the new day gets a blank row. One for a later date, as from a link sent across time zones, is
  in no count, share or spreadsheet until then.
- Once there's any entry, "In line", "Already hired" and groups are what you had before the first,
  and stages can't be added, removed or reordered.
- Applicants join the first line. A stage sees its own line first, and then those who passed the
  stage before on or before that day, in the order that their waits end, even if a wait isn't over.
  So someone can pass several stages on one date. The log is what happened, so it may pass a limit
  or fall on a closed day.
- A wait runs from the date seen, and those who passed are then in the next line, or hired. Someone
  whose result is to come can't be taken, and stays in the wait until the row is corrected.
- **Proved:** The people in lines and waits, the failed and the hired add up to everyone typed in or
  logged up to today.
- **Proved:** The log has a mistake just when a stage saw more people than it had, today or earlier.
  The earliest such entry is named, with both numbers, and there's no answer.
- **Proved:** Planning starts from where the log leaves people, or from what was typed if no entry
  counts yet. While today's row is blank, the same people are rehearsed in the same way whether
  they're logged or typed by hand.
- They then get the same answer, fixes and calendar, however many there are.
- A stage shows the share of its logged results that passed, leaving out those to come. From 20
  results, a button makes that its pass rate, at least 1. No rate changes by itself.
- **Proved:** That share is rounded to the nearest percent, with halves up.
- The first row with a stage open and nothing typed, not even 0, is named beside the answer as not
  logged.
- **Proved:** That's only ever a day before today. While anyone is typed in by hand, it's never
  before the log's first entry, so none is named while the log is empty.

### Today

- **Proved:** Once recruiting has begun, today's logged applicants come off today's pace, down to
  none, and off no other day's. That goes for your own pace too. At 34 a day with 20 logged, the
  page asks for 14 more today, and for 34 tomorrow.
- The headline's total is of those still to come. Once someone has applied today, a line under it
  says how many more to find today.
- **Proved:** A stage is never planned for more people today than its limit leaves after those
  logged, whatever their result.
- It gets all the places that are left, until midnight. One that sees 4 a day and has logged 3 is
  planned for 1 more, and still has 4 tomorrow.
- A stage with no places left is full, and not closed, so today's pace still holds. The calendar's
  first column has just the rest of today, and shows a full 0 for it.
- If "Recruit from" is after today, an entry for today counts, but takes nothing from the first
  day's pace or places.

### The calendar, the table and the spreadsheet

- **Proved:** The calendar's numbers all come from one run of the funnel. A stage's day is too late
  just when someone who reaches it that day couldn't finish, even with no line.
- That run has average luck, so it usually ends with workers to spare. Each stage passes its rate,
  rounded to the nearest person. If that would end outside the middle third of the rehearsals, as it
  can for a small order, the stages lean toward rounding down or up.
- A group is drawn in its stage's row on the day that its wait ends, and is in that row's totals if
  it's in time. If it has passed and its wait is already over, the Log tab counts it in the next
  line, and the calendar only draws it until an entry counts.
- Point at a day's applicants to follow them, and click a date to take it off. Under three weeks the
  ribbons take less of each column, so that they stay about as thick as on a longer calendar.
- The table and the spreadsheet list the logged days, today's among them, and then the rest of today
  and the planned days, with "So far" running on through both. A planned day is left out if nothing
  happens on it, and so is the rest of today.
- The spreadsheet is for the plan as it stands. It waits for the answer, and takes in any change
  that's made meanwhile. If the plan has no answer, there's no file.

### Typing, saving and sharing

- What you type is saved when you press Enter or leave its field, and a click that ends it still
  counts. A number that's out of range is turned down with a message.
- A typed date is one step of Undo, and one from the browser's calendar counts at once. Going to
  another window isn't leaving its field. One with a blank part, with a year that isn't four digits,
  or that doesn't exist is turned down with a message. Otherwise it's saved as the field shows it,
  so you can retype just the day. Chromium itself shows a month over 12 as 12, and a day over 31 as
  31, as they're typed.
- The log's rows stay where they are on the screen when the answer changes, unless you've gone on to
  the order, the stages or the toolbar. The page scrolls to make room for a taller answer, or leaves
  a gap under a shorter one. In the Log tab, the notice and its fixes are under the rows.
- The plan is saved in the browser, and Copy link shares it. The log is saved, shared and undone
  with it. There's one saved plan, so a link or an example asks before it replaces yours.

## Limits

- **A plan can have** 500 workers, 8 stages, 10 typed groups at a stage, 120 days and 20,000
  applicants on top of all those in the log. The example takes about a third of a second to work
  out, and the largest plans take a few seconds.
- **The answer keeps no margin.** A chance is an estimate, usually within two points, so the true
  one can be a point or two under your confidence.
- **Applying on the last day may not help.** It's marked even when earlier applicants would have
  taken every place, or a group takes the last ones.
- **"Couldn't finish, even with no line" leaves out people who have no place.** Those who miss their
  last day for want of one never count toward the order, though a higher limit can save them.
- **The page can't know who is who.** Dates before the log's first entry keep their rows, and
  logging the earlier steps of people whom you typed in counts them twice. Whenever anyone is typed
  in, the Log tab says so above its rows, with how many.
- **The last order's hires count toward the next.** New dates don't empty the log, so clear it for a
  new order.
- **"Clear the log" doesn't ask.** Undo brings it back, but not after a reload.
- **A result that never comes is counted on for good,** at the stage's pass rate. Nothing says that
  it's overdue.
- **Changing a wait changes the past.** Every entry uses the stage's present wait, so a longer one
  can put hired people back in it, and make them too late.
- **A dropout who's logged today takes one of today's places,** even if the stage never saw them.
- **Yesterday's row can be marked "Today" for up to a minute,** after midnight or when a laptop
  wakes. Check the date before you type there.
- **Your own pace still drives the charts in the Log tab,** where nothing says so. Reset it in the
  Calendar tab.

## The code

`stet test` runs the tests, `stet prove` proves the claims, and `stet release` writes the site to
site/dist. The code is in site/src, and each file's tests are beside it.

- **rules/** has the arithmetic and its claims, with no vars or views. `plan` and its `log` are
  what's entered. `standing` follows the log to the `outset` that planning begins from, which
  `tally` counts. `logbook` has the log's rows and shares, and `groups` says who is too late.
  `course` lays a plan on the calendar, `deck` is the luck, and `funnel` moves an `intake` through.
  `forecast` solves, `last_day`, `holdup` and `remedies` say when applicants stop helping and what
  would, and `outlook` gathers the answer. `preview` and `schedule` say what each day means.
- **state.stet** keeps the plan and works out the answer in a worker, and **views/** draws it.
- **typing/** has the number and date fields, and keeps clicks from being lost and the log's rows
  from moving.
- **The checks** in rules/ are `model`, `places`, `compare` and proofs/, which are only for the
  proofs, and the slow models in plain.tests and plain_log.tests. These, and the claims' own
  formulas, only look like copies of the code. Keep them apart, so that one slip can't change both.

The proofs stop at these points.

- They reach as far as `look_ahead`, `Preview.of`, `Tally.of`, `set_out`, `first_unlogged`,
  `is_too_late` and `is_untaken`. None covers a view or state.stet, rules out a panic, or says how
  long a call takes.
- A stage's luck is a deck of cards, which is proved to hold exactly its pass rate, but not to be
  well shuffled or evenly dealt. Only the calendar's decks, which have no luck in them, are proved
  to pass their rate of the people who draw.
- "No end of applicants" is a crowd of 228,792, which loses nobody until it meets a stage that has a
  limit. That's more than such a stage can see in 120 days, with everyone else added.
- The claims share some helpers with the code, so a slip in one could pass the proofs. They are
  `Plan.is_open`, `Lane.released_by`, `Lane.room`, `had_on`, and those in plan.stet that lift
  limits.

The page uses Stet's look, icons, data_table, sortable, undo, tabs, menus, dialog, toasts, tooltips
and shortcuts. The calendar isn't a data_table, since it's a drawing with ribbons between its cells,
and isn't zoomable, since it should scroll with its stages' names in view. The log doesn't use
data_table's grid, which only edits a row's own fields, while a day has three numbers for every
stage. There are no panes, since the fields have a natural width, and go below the answer on a
phone.
