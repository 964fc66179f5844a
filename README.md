# Applicants Needed by Monday

A recruiting calculator. You've promised some workers by a start date, and it works back through
dropouts, waits and each stage's capacity to the applicants you need each day.

It's a page with no server, written in Stet. Stet's pages are experimental, and this one has only
been tried in Chromium.

    stet run --watch    # serves it at http://127.0.0.1:8080
    stet test           # runs the tests
    stet prove          # proves the claims
    stet release        # writes the site to site/dist

## Using it

Enter the order, and each stage's pass rate, daily capacity, wait and open days. The page gives the
applicants needed at your confidence, draws the funnel across the calendar, and marks the last day to
apply. If the order is out of reach, it names the stage in the way and offers fixes to click.

- Drag the slider to see the chance at a pace of your own.
- Point at a day's applicants to follow them, and click a date to take it off.
- Partway through, enter who's in line and who's already hired. It plans from today.
- The table downloads as a spreadsheet. The plan is saved in the browser, and Copy link shares it.

## How it counts

The brief leaves these open, so they're this page's choices.

- **A chance** is the share of 2,000 rehearsals that fill the order, rounded down. It's an estimate,
  usually within two points. The rehearsals are seeded, so a plan always gets the same answer.
- **The answer** is the slowest steady pace that reaches the confidence, and then the fewest
  applicants at that pace. A faster pace can need a few less in all.
- **Applicants** are counted on days when the first stage is open.
- **A full stage** keeps a line, first come first served. Nobody gives up while waiting, apart from
  what the pass rate allows for.
- **A wait** comes after its stage, in calendar days. It may end on the start date, but no stage is
  held on that day.
- **The last day to apply** is for someone who finds no line. There's none if the people who are
  already in line take every place.
- **The calendar** is a run with average luck, so it usually ends with workers to spare.
- **Limits** are 500 workers, 8 stages, 120 days and 20,000 applicants. The example takes about a
  fifth of a second to work out, and the largest plans take two or three seconds.

## The rules, and how they're checked

These are proved for every plan and every run of luck, of calls that return. The claims are in
site/src/rules.

| Rule | Where |
|-|-|
| Applicants who can't finish by the start date never change how many workers start. There are never more workers than those who applied in time, were in line or were already hired. | model.stet, funnel.stet |
| A stage's deadline is exactly the last day from which someone who finds no line can finish. No applicants are asked for after the first stage's. | course.stet, intake.stet |
| Each day, a stage sees a whole number of people from none up to its capacity, and nobody on a day that it's closed. That holds in each rehearsal, and in the calendar's numbers. | course.stet, model.stet, schedule.stet |
| A faster pace or a larger total never lowers the chance. | forecast.stet |
| The answer fills the order in at least the chosen share of rehearsals. No slower pace does, and nor do fewer applicants at the same pace. | forecast.stet |
| An order is called out of reach just when no pace would do, with up to 20,000 applicants. Something is then always named as the holdup. | forecast.stet, outlook.stet |

These are only tested.

- **That the rehearsals are close to the true odds.** Tests compare them with the binomial formula,
  and with a sum over every case of a small funnel that has a line. They also compare the funnel with
  a plain model that follows one person at a time.
- **That the right stage is named.** It's the one whose limit costs the most workers. If nobody can
  finish in time it's the slowest. If 20,000 applicants are too few it's the strictest, or else the
  first day's no-shows.
- **That the fixes work.** Each is also rehearsed every time, before it's offered.
- **Which dates are closed,** and that the answer's pace is within the first stage's capacity.
- **All that's drawn or written:** the headline and its dates, the calendar, the ribbons, the charts,
  the table and the spreadsheet. So are saving, links and Undo.

## The code

site/src/rules has no vars or views. `plan` is what's entered, `course` lays it on the calendar,
`deck` is the luck, and `funnel` moves people through. `forecast` solves, and `outlook` gathers the
answer, which state.stet works out in a worker. site/src/views draws it.

The page uses Stet's look, icons, data_table, sortable, undo, tabs, menus, dialog, toasts, tooltips
and shortcuts. It leaves out these:

- data_table for the calendar, which is a drawing with ribbons between its cells. The Table tab has
  the same numbers.
- zoomable, since a long calendar should scroll with its stages' names still in view.
- panes, since the fields have a natural width, and go below the answer on a phone.
