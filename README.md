# Applicants Needed by Monday

A recruiting calculator. You've promised some workers by a start date, and it works back through
dropouts, waits and each stage's capacity to the applicants you need each day.

It's a page with no server, written in Stet. Stet's pages are experimental, and this one has only
been tried in Chromium.

    stet run --watch    # serves it at http://127.0.0.1:8080
    stet test           # runs the tests
    stet prove          # proves the claims
    stet release        # writes the site to site/dist

## Using it

Enter the order, and each stage's pass rate, daily capacity, wait and open days. The page gives the
applicants needed at your confidence, draws the funnel across the calendar, and marks the last day
to apply. If the order is out of reach, it names the stage in the way, or says that it's too late
for new applicants, and offers fixes to click.

- Drag the slider to see the chance at a pace of your own, or type one. It can be 0 to 20,000, plus
  today's logged applicants. Anything else is turned down with a message that gives the limit.
- Point at a day's applicants to follow them, and click a date to take it off.
- Once recruiting has begun, fill in the Log tab with each day's applicants and results, today's as
  they happen. It works out where everyone is, and plans the rest of today and the days to come. Or
  keep no log, and enter who's in line and who's already hired.
- For people who are still in a stage's wait, add a group to that stage, with the date that the wait
  ends. One that couldn't finish by the start date, even with no line, is marked as too late. A new
  group is one person who was seen today, and whose result is still to come.
- The table downloads as a spreadsheet, for the plan as it stands. The file waits for the answer,
  and takes in any change that's made meanwhile. If the plan has no answer, there's no file.
- The plan is saved in the browser, and Copy link shares it. There's one saved plan, so a link or an
  example asks before it replaces yours. An entry is saved when you press Enter or leave its field.
  A click that ends an entry still counts.
- A typed date is saved in the same way, as one step of Undo, and one from the browser's calendar
  counts at once. One that has a blank part, has a year that isn't four digits, or doesn't exist is
  turned down with a message. Otherwise it's saved as the field shows it, so you can retype just the
  day. Chromium itself shows a month over 12 as 12, and a day over 31 as 31, as they're typed. Going
  to another window isn't leaving the field.

## The log

- **Rows.** There's one for each date from "Recruit from" to today, up to 120 days back, and for any
  other date that has an entry. Today's is marked "Today". A row takes the day's applicants, and how
  many of those that each stage saw passed, failed or have a result to come. A dropout has failed.
  Each number is 0 to 999, and a blank is 0. Over 120 dates or 20,000 applicants are refused.
- **An entry counts from its own date,** so today's counts at once. At midnight it stays on its
  date, and the new day gets a blank row. With entries, "In line", "Already hired" and groups are
  what you had before the first, and stages can't be added, removed or reordered.
- **Today's applicants are part of today's pace,** whether that's the page's or your own. At 34 a
  day with 20 logged, it asks for 14 more today. With 34 or more, it asks for none today, and still
  for 34 tomorrow. The headline's total is of those still to come.
- **Who was seen.** Applicants join the first line. A stage sees its own line first, and then those
  who had passed the stage before by that day, in the order that their waits end, even if a wait
  isn't over. Someone whose result is to come can't be taken. The log is what happened, so it may
  pass a limit or fall on a closed day.
- **A wait** runs from the date seen, for the stage's present wait. Those who passed are then in the
  next line, or hired. So everyone is in just one place: a line, a wait, failed or hired.
- **If a stage saw more people than it had,** the earliest such entry is marked with both numbers,
  and there's no answer until it's put right.
- **The answer,** while today's row is blank, is the one you'd get by typing those lines, groups and
  hires by hand, however many there are. People who can't finish by the start date never count.
- **A stage's share** is of its logged results, to the nearest percent, with halves rounded up. From
  20 results, a button makes that its pass rate, at least 1. No rate changes by itself.
- **A day that isn't logged** is the first row before today with a stage open and nothing typed, not
  even 0. It's named beside the answer. While anyone is typed in by hand (in line, in a group or
  already hired), no date before the log's first entry is named, so none is while the log is empty.
- **The page can't know who is who.** Those earlier dates keep their rows, and what you log there
  counts on top of the people typed in, so logging their earlier steps counts them twice. Whenever
  anyone is typed in, the Log tab says so above its rows, with how many.
- **The rows stay where they are** on the screen when the answer changes, unless you've gone on to
  the order, the stages or the toolbar. The page scrolls to make room for a taller answer, or leaves
  a gap under a shorter one. In the Log tab, the notice and its fixes are under the rows.
- The table and the spreadsheet list the logged days first, today's among them, and then the rest of
  today with the planned days. The log is saved, shared and undone with the plan.

The tickets leave these open, so they're this page's choices.

- **The people whom a stage has seen today have taken today's places,** whatever their result. One
  that sees 4 a day and has logged 3 is planned for 1 more. At 4 or more it's planned for none, and
  still has 4 tomorrow.
- A stage with no places left today is full, and not closed. So today's pace still holds, and people
  who miss their last day for want of a place aren't among those who "couldn't finish, even with no
  line". They never count toward the order, and a higher limit can still save them.
- If "Recruit from" is after today, an entry for today counts, but takes nothing from the first
  day's pace or places.
- "By that day" includes the day itself, so someone can pass several stages on one date.
- Someone whose result is to come stays in that stage's wait, even past its end, until the row is
  corrected. The plan counts on them at the pass rate, and the stage's share leaves them out.
- "So far" runs on from the logged days into the planned ones. The rest of today is left out if
  nothing happens in it, like any planned day.
- An entry for a later date, as from a link sent across time zones, fixes the stages and has a row.
  It's in no count, share or spreadsheet until that date.
- A typed group that has passed is only marked as too late while the log leaves that many people in
  the wait with its date. The Log tab counts whoever is left.
- The 20,000 applicants that the page plans for are on top of those in the log, today's included.
- Once someone has applied today, a line under the headline says how many more to find today. The
  calendar's first column has just the rest of today, so a stage with no places left shows a full 0.

## How it counts

The brief leaves these open, so they're this page's choices.

- **Today** is the recruiter's own date, and has its full capacity until midnight, less those whom
  the log says were seen today.
- **A chance** is the share of 2,000 rehearsals that fill the order, rounded down. It's an estimate,
  usually within two points. The rehearsals are seeded, so a plan always gets the same answer.
- **The answer** is the slowest steady pace that reaches the confidence, and then the fewest
  applicants at that pace. A faster pace can need fewer in all. It keeps no margin, so the true
  chance can be a point or two under the confidence.
- **Applicants** are counted on days when the first stage is open.
- **A full stage** keeps a line, first come first served. Nobody gives up while waiting, apart from
  what the pass rate allows for.
- **A wait** comes after its stage, in calendar days. It may end on the start date, but no stage is
  held on that day.
- **A group** is 1 to 999 people whom a stage has already seen, and who are still in its wait. It
  takes none of that stage's places. The stage's pass rate applies unless they've passed. Those who
  go on join the next line on the date that the wait ends, and can be seen that day. After the last
  stage they're hired, if that's by the start date, and no-shows still apply. A date before planning
  begins means its first day. With no log, "In line" and "Already hired" mean ready now.
- **The last day to apply** is for someone who finds no line, so it's marked even when earlier
  applicants would have taken every place, or a group takes the last ones. There's none if nobody
  can finish in time, or if the people in line, in groups and seen today take every place that an
  applicant could reach, in every rehearsal.
- **An order that's out of reach** is also rehearsed with no end of applicants. If that reaches the
  confidence, the page says that it would take over 20,000, and names the strictest stage, or the
  first day if no-shows lose more. If not, no number is enough. It then names the stage whose limit
  costs the most workers. A limit's cost is what lifting it would gain, plus what it would lose as
  the only limit. One that keeps the order out of reach by itself always comes first, and a stage
  with less than a day's worth of people to see never wins a tie, unless it has too few of today's
  places left for them.
- **When no new applicant can finish,** the full stage is named in the same way, if the order is out
  of reach and lifting every limit would bring it within reach. Otherwise, if "Recruit from" is
  before today, it's too late for new applicants, and no stage is said to be holding things up.
  Otherwise the slowest stage is. In both of those, the notice follows someone who applies on the
  first day of planning, and names the stage that would keep them longest. The chart only ever names
  a full stage.
- **A capacity fix** has the smallest largest raise that works, as a share of that stage's present
  limit, and no one number in it can be lowered. A limit that would pass 999 is lifted, which counts
  as a raise to 1,000.
- **A later start** is the first weekday that works and isn't taken off. A start date that you type
  can be any day.
- **The calendar** is a run with average luck, so it usually ends with workers to spare. Each stage
  passes its rate, rounded to the nearest person. If that would end outside the middle third of the
  rehearsals, as it can for a small order, the stages lean toward rounding down or up. A group is
  drawn in its stage's row on the day that its wait ends, and is in that row's totals if it's in
  time. On a calendar of under three weeks the ribbons take less of each column, so that they stay
  about as thick as on a longer one.
- **Limits** are 500 workers, 8 stages, 10 typed groups at a stage, 120 days and 20,000 applicants.
  The example takes about a third of a second to work out, and the largest plans take a few seconds.

## The rules, and how they're checked

### Proved

These hold for every plan and every run of luck. Their claims are in site/src/rules. Three things
that they rest on are only tested:

- **The odds.** Every rule about a chance is about the 2,000 rehearsals, and not the true odds.
- **Where the log puts each person.** It's proved that nobody is lost or counted twice. Once the log
  has an entry, which line or wait each person is in, and when that wait ends, are only tested. The
  other rules take those as given.
- **The page itself:** how what you type reaches the plan, what today's date is, and how the answer
  is drawn and worded.

| Who counts | Where |
|-|-|
| Applicants who can't finish by the start date never change how many workers start. | model.stet, funnel.stet |
| There are never more workers than those who applied in time, were in line, were in a group that could finish or were already hired. | model.stet, funnel.stet |
| In the days to come, a group goes on from its own date and no sooner, and takes none of its stage's places. The pass rate applies only if its result is to come. | course.stet, model.stet, funnel.stet |
| A line or a group is too late just when its people couldn't finish with nobody ahead of them. With an empty log, every such group is marked. | groups.stet, standing.stet |
| People who are too late, today's included, never change the applicants needed or the chance. They may change the fixes, since a later start can save them. | compare.stet |

| The log | Where |
|-|-|
| The people in lines and waits, the failed and the hired add up to everyone typed in or logged up to today. | standing.stet, tally.stet |
| The log has a mistake just when a stage saw more people than it had, today or earlier. The earliest such entry is named, with both numbers, and there's no answer. | standing.stet, outlook.stet |
| Planning starts from where the log leaves people, or from what was typed if no entry counts yet. | outlook.stet, standing.stet |
| While today's row is blank, the same people are rehearsed in the same way whether they're logged or typed by hand. | compare.stet |
| Once recruiting has begun, today's logged applicants come off today's pace, down to none, and off no other day's. | standing.stet, intake.stet, preview.stet |
| A stage is never planned for more people today than its capacity leaves after those logged. That it gets all the places that are left is only tested. | standing.stet, course.stet, preview.stet |
| Only a day before today is ever named as not logged. | logbook.stet |
| While anyone is typed in by hand, no date before the log's first entry is named as not logged. | logbook.stet |
| An entry is refused just when the log would pass 120 dates or 20,000 applicants. Otherwise it replaces its own date's, and no other. | log.stet |
| A stage's share is rounded to the nearest percent, with halves up. | logbook.stet |

| The answer and the calendar | Where |
|-|-|
| Planning begins today or on the first day of recruiting, whichever is later. | outlook.stet |
| Each chance comes from the plan's own order, calendar, pass rates and no-shows, and is rounded down. | outlook.stet, preview.stet, forecast.stet |
| The answer reaches your confidence. No slower pace does, and nor do fewer applicants at the same pace. | outlook.stet, forecast.stet |
| The headline's chance is that answer's, and its date is the day that the last applicant comes. | outlook.stet |
| The suggested pace is never more than the first stage can see in a day. Your own pace can be. | outlook.stet, intake.stet |
| A faster pace or a larger total never lowers the chance, and nothing beats the chance with no end of applicants. | forecast.stet |
| The calendar's numbers all come from one run of the funnel. | preview.stet, schedule.stet |
| On each planned day, in the calendar and in every rehearsal, a stage sees a whole number of people up to its capacity, and nobody if it's closed. | preview.stet, model.stet |
| No applicants are asked for on a day when the first stage is closed, or when they couldn't finish. | preview.stet, schedule.stet |

| The last day to apply | Where |
|-|-|
| Someone who applies on the last day can finish if there's no line, and nobody who applies later can. If there is a line, applying that day may not help. | outlook.stet, course.stet |
| The answer never needs applicants after that day. | outlook.stet |
| If no last day is shown, no applicant would add a worker in any rehearsal. | last_day.stet |
| One is always shown if an applicant can finish, unless someone is in line, a group could finish, or a stage has run out of today's places. | last_day.stet |

| An order that's out of reach | Where |
|-|-|
| An order is called out of reach just when no pace would do, with up to 20,000 applicants. A reason is always given. | outlook.stet |
| The reason is "over 20,000 applicants" just when no end of applicants would reach the confidence. The page then names the stage that passes the fewest, or the first day if no-shows lose more. | holdup.stet |
| That's never the reason if a stage's places, plus the people already past it, are fewer than the order. | holdup.stet, places.stet |
| A stage that's called full has a limit. Beyond those logged, it can't see more people in time than the page says. | holdup.stet, places.stet |
| If no number of applicants is enough, but higher limits would be, a stage is called full. That holds after the last day to apply too. | outlook.stet, holdup.stet |
| If any one stage's limit is enough to keep the order out of reach, the stage that's called full is such a stage. Otherwise, which one is named is only tested. | outlook.stet, holdup.stet |
| When no new applicant can finish, a stage is called full just when lifting every limit would save the order. Otherwise the reason is "too late" if "Recruit from" is before today, and a slow stage if it isn't. Neither is given while an applicant can finish. | outlook.stet, holdup.stet |

| The fixes | Where |
|-|-|
| A fix raises or lifts limits, puts off the start, or cuts the order. It changes nothing else, so it keeps the log. | outlook.stet, remedies.stet |
| A later start is never at a weekend, or on a date that's taken off. | outlook.stet, remedies.stet |
| If lifting every limit would save the order, a capacity fix is offered. | outlook.stet, remedies.stet |
| The capacity fix's biggest raise, as a share of that stage's limit, is as small as it can be. | outlook.stet, remedies.stet, compare.stet |

For someone reading the claims, the proofs stop at these points.

- They reach as far as the functions that the page gets its numbers and marks from: `look_ahead`,
  `Preview.of`, `Tally.of`, `follow_log`, `first_unlogged`, `is_too_late` and `is_untaken`. None
  covers a view or state.stet.
- They don't rule out a panic, or say how long a call takes.
- A stage's luck is a deck of cards, which is proved to hold exactly its pass rate, but not to be
  well shuffled or evenly dealt. Only the calendar's decks, which have no luck in them, are proved
  to pass their rate of the people who draw.
- "No end of applicants" is a crowd of 228,792, which loses nobody until it meets a stage that has a
  limit. That's more than such a stage can see in 120 days, with every line, group and logged
  applicant added.
- The claims and the code share some helpers, so a slip in one could pass the proofs:
  - `Plan.is_open`, which says whether a stage is open on a date
  - `Lane.released_by`, which adds up a stage's groups
  - `Lane.room`, which takes those seen today from a stage's places
  - `had_on`, which adds up the people that a stage had on a logged day
  - the helpers in plan.stet that lift a plan's limits

### Checked on every call

Each fix is rehearsed before it's offered, and is dropped unless it brings the order within reach.
That the check is never skipped is proved.

### Only tested

- **That the rehearsals are close to the true odds.** Tests compare them with the binomial formula,
  up to nearly 20,000 applicants. Of 100 random orders, at least 95 have to be within two points,
  and all within three. Plans with lines are compared with a sum over every case of a small funnel,
  and with a simulation in which each person tosses a coin.
- **Which stage is the fullest or the slowest,** beyond the rules above, and that its places or days
  aren't overstated. So is that a stage with nobody to see isn't called full after the last day to
  apply. Generated plans are compared with a model that follows one person at a time, and 200 plans
  of a real size with a model of average luck.
- **That a later start or a smaller order is found** when there is one, that no fix would work if it
  went one step less far, and that its button says all that it changes.
- **That there's no last day** whenever no applicant would add a worker, on plans with no luck in
  them.
- **Which line or wait the log leaves each person in,** when that wait ends, and how many a stage
  had on each day. Generated logs are compared with a model that moves one person at a time. That
  model also types its people into a plan by hand, which has to get the same answer, fixes and
  calendar while today's row is blank.
- **That today's places are used in full.** Generated logs with an entry for today are compared with
  the same model. And on plans with no luck in them, logging today just as it was planned has to
  leave nothing to do today, and change no later day.
- **The log's rows,** that the first day that isn't logged is named when it should be, how many
  people are typed in, the results that a share is of, the count of those who couldn't finish, and
  that a group loses its mark once the next stage has seen it.
- **That the page acts on what you type.** Tests in Chromium press random keys in each date field,
  compare a click that ends an entry with the same click after Enter, and measure the log's fields
  across each sort of answer, in windows from 320 to 1,920 wide. Others compare a spreadsheet that's
  asked for at once with the one that the page settles on, and try paces in and out of range.
- **Which dates are closed,** and that the calendar's run ends with a turnout that most rehearsals
  come near.
- **All that's drawn or written:** the headline's and the notice's words, the calendar, the ribbons,
  the charts, the table, the log and the spreadsheet. So are a group's fields and mark, saving,
  links, Undo, asking before a plan is replaced, and that today is the recruiter's own date.

## The code

site/src/rules has no vars or views. `plan` and its `log` are what's entered. `standing` follows the
log to an `outset`, which has the people that planning begins with, and how much of today's pace and
places is already used. `tally` counts them, and `logbook` has the log's rows and shares. `course`
lays a plan and its outset on the calendar, `deck` is the luck, and `funnel` moves people through.
`forecast` solves, `last_day` and `holdup` say when and why applicants stop helping, and `outlook`
gathers the answer, which state.stet works out in a worker. site/src/views draws it. `groups` says
who is too late. `model`, `places`, `compare` and proofs/ are only for the proofs, and plain.tests
and plain_log.tests have the slow models that tests compare with. clicks.stet keeps a click from
being lost when it ends an entry, and views/steady.stet holds the log's rows still.

The page uses Stet's look, icons, data_table, sortable, undo, tabs, menus, dialog, toasts, tooltips
and shortcuts. It leaves out these:

- data_table for the calendar, which is a drawing with ribbons between its cells. The Table tab has
  the same numbers.
- data_table's grid for the log, since it only edits a row's own fields, and a day has three numbers
  for each of however many stages. The log is a data_table with a field in each cell.
- zoomable, since a long calendar should scroll with its stages' names still in view.
- panes, since the fields have a natural width, and go below the answer on a phone.
