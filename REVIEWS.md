# Reviews

## 2027-01-09, at 253702a

Two bugs, both in how entries are typed. I found none in the arithmetic.

The year is 2027 throughout. The warehouse is the example, recruiting from Mon, Mar 1 for 40 workers
on Mar 22. The small plan recruits from Mar 1 for 8 workers on Mar 8, at 90% with no no-shows. Its
stages are open Monday to Friday and pass everyone: Check has no limit and a wait of 3, and
Orientation sees 4 a day and has a wait of 1.

### What I tried

All of it was on the built page in Chromium, with real key presses and clicks.

- 300 random plans, most with a log up to today, against a separate model that tosses a coin for
  each person. Every line and wait matched, and the 299 chances that I compared were within 4.5
  points, which allows for the luck of both. All 293 fixes that were offered worked when clicked.
- Nine one-stage orders against the binomial formula. Each chance was within a point and a half.
- Numbers that are out of range or half typed, dates typed a key at a time, the years 1000 and 9999,
  time zones, a phone's width, and stage names with quotes, emoji and a formula in the spreadsheet.
- Two tabs, a frozen tab, Back, the same link twice, a second link over the first one's question,
  and replacing a logged plan and getting it back. Nothing was lost.
- A largest plan, with 8 stages, 120 days, 119 entries and 80 groups. It took about 5 seconds.

### Bugs

**1. A date is saved while it's half typed, so a slip leaves a date that nobody entered.**

- Input: open the warehouse, click the month of "Start date", type `04312027` (April has no 31st),
  and leave the field.
- Right: the date is turned down with a message and Mar 22 stays, as happens to a number that's out
  of range. README.md says that an entry is saved when you press Enter or leave its field.
- Seen: the start date becomes **Apr 3**, with no message, and is still that after a reload. The
  page says "You need 203 applicants by Monday, Mar 22".
- A group's "Wait ends" does the same, and there it makes late people count. Give the small plan a
  start on Apr 12, and a group of 8 who have passed Check, whose wait ends on Apr 24. They're marked
  as too late, and 8 applicants are needed. Type `04312027` over that date and leave it. It becomes
  Apr 3, the mark goes, and the headline is "The people you already have are enough".
- A real date shows it too. Type `04152027` over the warehouse's start date, leave the field, and
  click Undo. That should bring back Mar 22. It gives Apr 1, then Apr 22, and only then Mar 22.

**2. A click in "The stages" is lost if it's what ends the log's first entry.** This one is small.

- Input: open the warehouse on Mar 1 with an empty log. In the Log tab, type `20` as today's
  applicants. Without pressing Enter, click Phone screen's "Sa".
- Right: 20 is logged and Saturday opens, as it does when the log already has an entry.
- Seen: 20 is logged, but Saturday stays closed. A click on a stage's field is lost in the same way:
  nothing has the focus, and what's typed next goes nowhere.

### For the owner to decide

These keep to README.md, or it leaves them open, but each could hurt a recruiter. I saw them all.

1. **The last order's hires count toward the next.** Log 8 people through to hired in the small
   plan. On Apr 5, set "Recruit from" to Apr 5 and the start to Apr 12. The page says "The people
   you already have are enough", at >99%. Nothing beside the answer says that they're from March.
2. **The last day to apply can be a day when applying doesn't help.** Give the small plan a group of
   4 who have passed Check, whose wait ends on Mar 5. On Mar 1 the last day is Tue, Mar 2. But the
   group takes Friday's places, and on Mar 2 the page says "No day can help". SPEC.md asks for the
   last day on which an application can help, which is Mar 1.
3. **"Clear the log" doesn't ask.** One click erases every entry, and after a reload Undo can't bring
   them back. An example or a link does ask first.
4. **A result that never comes is counted on for good.** Give the small plan a start on Mar 29, and
   log 8 applicants on Mar 1 as "To come" at Check. On Mar 25, three weeks after their wait ended,
   they're still "enough", at >99%, and nothing says that they're overdue.
5. **Changing a wait changes the past.** In the small plan, log 8 through Check on Mar 1, and 4
   through Orientation on each of Mar 3 and 4. On Mar 5 all 8 are hired. Set Orientation's wait to 5,
   and none is hired, 4 "couldn't finish", and no number of applicants is enough.
6. **People with no place left aren't counted as unable to finish.** In the small plan on Fri, Mar 5,
   have 12 in line for Orientation and log 4 as passed. The other 8 can't start on Monday, and the
   only such count, "Couldn't finish, even with no line", is 0.
7. **The answer keeps no margin.** For 60 workers at 90% through one stage that passes 70%, it asks
   for 93 applicants and shows 90%. The true chance is 89.6%.
8. **Yesterday's row can be marked "Today" for up to a minute.** I moved the clock on a day under an
   open page, to stand for a laptop waking, and the new row took 60 seconds to come. A number typed
   in "Today" meanwhile would replace yesterday's.

## 2027-01-09, a second look, at 10e7cf9

One new bug, in the spreadsheet. The code hasn't changed since the review above, so its two bugs
still stand. The warehouse and the small plan are the same as there.

### What I tried

All of it was on the released page in Chromium, where the first review hadn't looked.

- Acting before the answer has caught up: downloading, typing on, and 30 quick changes to a plan
  with 8 stages and 80 groups, whose answer came 6 seconds after the last.
- 717 random plans, about a third with extreme numbers. Nothing panicked, and the headline, the
  calendar and the table agreed. A stage that was called full was in every capacity fix offered.
- 69 runs of 25 random clicks and entries. Each ended with the same fields and answer as a newly
  opened tab, and Undo and Redo went all the way back and forth.
- Storage that's full or blocked, and midnight passing over an unsaved plan or a half-typed entry.
  Nothing was lost while the page stayed open.
- A site in a subfolder, a server that goes away, six browser locales, eight hand-made links, the
  wheel and Ctrl+Z in a field, dragging a stage, and a dark phone.

### Bugs

**1. The spreadsheet is for the plan before the last change, if the click on Download ends that
change.**

- Input: open the warehouse on Mar 1, set "Workers promised" to 30, and open the Table tab. Type
  `40` over the 30. Without pressing Enter, click "Download as a spreadsheet".
- Right: the file is for 40 workers, with 204 applicants at 34 a day. README.md says that an entry
  is saved when you leave its field, and that the table is what downloads.
- Seen: the file has **155 applicants at 26 a day**, and ends "36 of 42 show up". A moment later the
  headline and the table have the 204. There's no warning, and the file doesn't say what order it's
  for, so whoever works from it recruits 49 too few. It happened on every try, at a laptop's width
  and a phone's, and a second click gives the right file.

### For the owner to decide

These keep to README.md, or it leaves them open. I saw them all.

1. **Starting a log partway leads to counting people twice.** Make the small plan 12 workers on
   Mar 15. On Mar 4, type in the 6 who are in line for Orientation, and 6 applicants are needed. Log
   0 applicants for today, and the page says "Mon, Mar 1 isn't logged". Click "Log that day", and
   enter those same 6, who applied and passed Check then. Now 12 are in line, and "The people you
   already have are enough". Only the small print by the fields says what "In line" now means.
2. **A dropout takes one of today's places.** Make the small plan 4 workers, and log 8 through Check
   on Mar 1. On Fri, Mar 5, 4 of them phone to withdraw. The log says that a dropout has failed, so
   enter 4 failed at Orientation. It has seen nobody, and has room for the other 4. But the page
   says that no number of applicants is enough, and offers "Raise Orientation to 8 a day".
3. **The log moves when the answer arrives, so a number can land on the wrong day.** In the
   warehouse, log 34 applicants on each of Mar 1 to 3, with 19 passed and 15 failed at Phone screen,
   and on Mar 3, 12 passed and 7 failed at Interview. On Mar 4, in a window 1,280 by 900, enter 12
   failed at Interview today. About 0.6 seconds later the notice appears, and Mar 1's row is where
   today's was. A click aimed at today's "Passed", and a 7, logged Mar 1's, with no mistake marked.
4. **A pace of your own still drives the charts in the Log tab, where nothing says so.** In the
   warehouse, try 10 a day, and open the Log tab. The slider and Reset are gone. The headline's
   chance is 90%, and the chart below says "0 of 2,000 rehearsals filled the order".
