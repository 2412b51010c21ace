# Credit Log

An accountant's continuing education log. Log a course once, and it counts toward every license that accepts it, under whichever subject needs it most. The page shows what remains for each deadline, and one monthly pace that skips your busy months.

It runs in the browser, with no server. It's written in Stet, whose pages are experimental, and has been tried only in Chromium.

    stet run --watch    # serves it at http://127.0.0.1:8080, and needs Node 22.15 or later
    stet test --scripts # its scripts need Python 3.10 or later, and Chromium
    stet prove
    stet release        # writes the site to site/dist

## Using it

1. **Add a license,** with its cycle, total hours, subject minimums, any caps on self-study, webinars or teaching, and the most hours that its board lets you carry in. Or explore the example, whose requirements are made up.
2. **Log a course,** with every subject that it could count as. Before you save, the form shows what it does for each license, and which other courses' hours it moves to a subject or over a cap. Untick any license whose board won't accept it.
3. **Mark your busy months,** which start out as February to April. The plan says how many hours to take in each of the others, and on what.
4. **Where the hours went** lists each course of a cycle with its sponsor, and draws its hours from courses to subjects. Print it, or download it as a CSV for an audit. While it's open, a printout holds that report and nothing else, however you start the printing.
5. After a deadline, **Start next cycle** keeps the ended one on the license's card, with its own report, and carries its spare hours into the new one.

The log is kept only in this browser, so download a backup now and then.

## The rules, and what's proved

The rules below are proved for any log, and for each cycle of any license, kept or current. The proofs cover the figures that the page works out. How it shows, prints and stores them is only tested, as "Where the proofs stop" explains.

Counting hours ([promises.stet](site/src/rules/promises.stet), in the terms of [rulebook.stet](site/src/rules/rulebook.stet)):

- **No license or course is left out.** Each license appears once. Each of its cycles considers all the courses in its dates, except those that you unticked for that license.
- **An hour may serve several licenses, but only one subject within each,** and only a subject that its course covers.
- **Hours beyond a cap never count** toward that license. Nothing but a full cap keeps an accepted course's hours from counting.
- **Logging a new course never makes a shortfall larger,** in any cycle, even through the hours that carry. That's the cycle's total shortfall: a single minimum can become short again (see "Limits").
- **A preview counts a course just as saving it would.**
- **The hours go where they fill the most need.** No other placement that keeps these rules leaves a smaller shortfall, or fewer hours missing from the minimums.
- **There's no false comfort.** The shortfall is at least what any one minimum lacks: 3 h, if it asks for 4 h and you've logged 1 h in its subject. It's also at least what the total lacks, after any hours carried in.

The order in which a cap is filled ([cap_promises.stet](site/src/rules/cap_promises.stet)), which "How a cap is filled" explains:

- **A cap is filled by date, unless that would leave more hours missing from the minimums.** In that case the page counts differently from an auditor who reads by date, and may say "Complete" where the auditor wouldn't.
- **Even then, it counts the earliest hours that fill as much need.** A later course's hours go ahead of an earlier one's, under the same cap, only if they count toward a minimum.
- **The order of logging doesn't change which hours are over a cap,** if your courses were all finished on different days.
- **A course is said to count ahead by just as much as it has beyond that auditor's count.** If any course's count differs from the auditor's, one under that cap counts ahead.
- **Hours that count ahead are under a minimum,** as their note says.

Between cycles ([history.stet](site/src/rules/history.stet), [carry_promises.stet](site/src/rules/carry_promises.stet)), for a license that passes the checks:

- **Hours carry exactly as "Kept cycles and carry-over" says.** They fill no minimum and use no cap.
- **Only spare hours carry, and only once.** The ended cycle would be complete without them, and they're no more than its own courses counted outside its minimums.
- **No course counts in two cycles of a license.** In your total credit, a carried hour isn't counted a second time.
- **Nothing in a later cycle changes an earlier one's counted hours or shortfall,** whether that's its terms, its courses, or whether it's there at all.

The card and the audit report ([standing.stet](site/src/rules/standing.stet), [report.stet](site/src/rules/report.stet)):

- **The hours left in a card's rows add up to its shortfall,** "Any subject" included. A cap's "used" is the smaller of the cap and the hours taken, and its "not counted" is the rest.
- **The report lists each hour of the license's courses once,** with its course's title, date, sponsor and format. Any hours carried in are one more entry, with their cycle's dates.
- **The report's counted hours add up to the card's:** in all, for each cap and, if the license passes the checks, for each minimum.
- **The report notes each course that counts ahead, with its hours,** and the notes add up to the card's figure for each cap. Their words, and that each is on its course's first row, are only tested.

The plan (`Logbook.plan`, in the terms of [planbook.stet](site/src/rules/planbook.stet)). A month is free for a license if it isn't busy, and its first day (today, for this month) is in the license's current cycle.

- **Each month from this one to the last deadline appears once,** in order. The busy ones are just those that you chose, and they get no hours.
- **If a license has free months, they hold its shortfall,** and the hours that each of its minimums lacks. No hour is set aside for two subjects. This counts all the hours of a deadline's month, even if the deadline is the 1st. It's up to you to take them in time, in courses that the license accepts and that fit under its caps.
- **It asks only for what some license lacks.** A month has hours, or a subject, only if it's free for a license that lacks them. Each license adds only what isn't already planned in its free months, so the total is at most the sum of the shortfalls. It isn't always the smallest plan (see "Limits").

The pace and the free days ([pace.stet](site/src/rules/pace.stet), [free_days.stet](site/src/rules/free_days.stet)), which "How the plan is made" explains:

- **The hours that a license adds go to its least full free months,** to within an hour. Hours that are already logged or planned count toward how full a month is, and the deadline's month is only a part month.
- **A card's pace is its shortfall divided by its free months,** a part month included, and rounded up to a tenth of an hour.
- **A license's first and last free day are right.** It's said to have none only if no day is free.

The logbook ([logbook.stet](site/src/rules/logbook.stet), [checks.stet](site/src/rules/checks.stet)):

- **A license or a course is saved if it passes the checks, and refused if it doesn't.** It's also refused if it would overwrite a version other than the one that you opened. The checks are:
  - A license needs a name of its own.
  - A cycle needs a total above 0, a deadline that isn't before its start, and a start after the deadline of the cycle before.
  - Its minimums each need a different subject and some hours, and have to fit in the total. None may be named "Any subject" or "Over a cap".
  - A course needs hours, and a title that no other has on that day.
- **The one exception lets you correct a backup's faulty cycles one at a time.** A license with kept cycles can be saved while its other cycles still have faults. The form accepts the cycle that you're editing only if it passes the checks and, if it's a kept one, its deadline has passed.
- **Removing a cycle leaves the others as they were,** and is refused if the license has changed since you opened it.
- **No edit, deletion or Undo gives a sound log a fault,** a repeated id, or two spellings of one subject.
- **Undo brings back a course if it passes the checks, and leaves the others as they were.** Whether it returns to its old place in the order of logging is only tested. That place decides which of one day's courses is over a cap.
- **Undo brings back a license if it passes the checks and hasn't been saved again, and leaves the others as they were.**
- **Deleting a license from a sound log, and putting it back at its old position, gives the very same log.** That position decides the order of licenses with one deadline, on the cards and in the plan. That the page finds it, after one deletion or several, is only tested.
- **Once a saved log or a backup is read, only the spelling of its subjects is changed,** so that each has just one. A log with a repeated id isn't opened. You're asked to correct a log exactly when something in it fails the checks.
- **The course form never accepts a day that hasn't come.** Save reads the clock to judge whether a course's day has come, or a kept cycle has ended. That part assumes Stet's model of a page. That Undo reads it as you press, and not earlier, is only tested.
- **Restore, Erase and the example replace your log only after you've said yes,** or after the page has read the stored log and found none of your own work in it. What counts as your own work is only tested. This proof assumes Stet's model of a page.

### Where the proofs stop

The proofs say that any answer the page reaches keeps these rules, but not that it always reaches one. That it doesn't hang or stop with an error is only tested: on generated logs against a brute-force answer, on a log of 600 courses, and on one of 48 cycles.

These are checked at run time: that each move of the search is allowed, that hours, dates and a cycle's position are in range, and that no license caps courses taken in person.

These are only tested:

- A new course leaves no single minimum emptier than it was, unless it moves other hours over a cap.
- Undoing a course's deletion makes no shortfall larger.
- The hours that count get their subjects in the order that they were logged.
- Taking the plan's courses, in person and on each month's first day (or today), completes every license that has a free month.
- Just which month each hour goes to, ties and hours that licenses share included, and how many days are free. Both are compared with slow models.
- "Start next cycle" keeps the ended cycle as it was, a form changes only its own cycle, and Undo puts a cycle back in its place.
- "Settled with the board" changes no figure, and a kept cycle's warning comes and goes as it should.
- Which names are the same, such as "tax  update" and "Tax Update", and which are blank. The proofs take that from [names.stet](site/src/rules/names.stet).
- The page gives the rules the right things to work on: your saved log, the current cycles for the plan, today's local date, what you typed in a form, and the version that you opened. A form previews the same course that it saves.
- All that's drawn or downloaded: the cards, the totals, the warnings, the preview, the list of faults, the diagram, and the report's table, printout and CSV, with the order of their rows.
- A printed report has no other text, hidden or not, and no extra sheet. [printout.py](test/printout.py) reads back Chromium's PDFs.
- A new course's form starts with the clock's date, and the cards and the plan catch up with the clock.
- Your work is stored, and a backup reads back whole. Each control changes just its own part of the log, and none changes a log that can't be read.
- Undo brings back the right thing, two tabs keep each other's changes, and you're asked before unsaved work is lost. A log that changes while you're asked about replacing it is kept.

## How a cap is filled

Three rules always hold:

- If your courses were all finished on different days, the order that you logged them in never changes which hours are over a cap.
- A cycle's report lists each hour once, and adds up to its card.
- Wherever a cap isn't filled by date alone, the report says which course counts ahead, and by how much.

The order:

- Within a cycle, courses use their format's cap in the order that they were finished, and those of one day in the order that they were logged. The course that reaches the cap is split. The rest of it is "Over a cap", as are that format's later courses.
- Each cap of each cycle, kept or current, is filled by itself. A course that the license refused uses none of it.
- **The one exception** is where that would leave more hours missing from the minimums, since hours go where they fill the most need. A later course then keeps just the hours that the minimums can't get from any other, and the latest hours that they can spare go over the cap instead. If either of two courses would do, even under different caps, the earlier counts.
- The hours that count are given their subjects in the order that they were logged, so a cycle with nothing over a cap doesn't depend on its courses' dates.
- A course's preview names each other course whose hours it would move over a cap, in any cycle, with how many.

Hours that count ahead:

- A course's hours count ahead by as much as its counted hours exceed those that date order alone would give it. Say that the cap is 10 h, and you have 10 h of self-study from March and your only 4 h of Ethics, also self-study, from August. August's 4 h count ahead, and 4 h of March are over the cap.
- In any cycle's report, that course's first row has a note, on screen, in print and in the CSV's last column, "Note". If you sort the table another way, the note stays on that row.
- The current cycle's card adds their sum to that cap's line, as "4 h counted out of date order".

## Kept cycles and carry-over

Three rules always hold:

- An hour carries only if its own cycle counted it and didn't need it. It carries once, and never fills a subject minimum.
- Nothing in a later cycle changes an earlier one's counted hours or shortfall.
- Logging another course never makes any cycle's shortfall larger.

Kept cycles:

- Each cycle has its own dates, total, minimums, caps and "Most hours carried in". The name is the license's, and unticking a license covers all its cycles. Only the current cycle is planned.
- A course counts in the cycle that its date falls in, even if it's logged late.
- A license's cycles stay in order and never overlap, though there may be a gap between them. A form that breaks this is refused. A backup that does is opened for correction, with both cycles listed, since either may be the wrong one.
- You can correct a kept cycle, but its deadline has to stay in the past.
- "Remove this cycle", in a cycle's form, removes any but a license's only one. Removing the current one makes the newest kept one current. Undo puts the cycle back by its dates, and is refused if it no longer fits. "Delete license" takes all the cycles.
- A kept cycle that's short has a warning until you mark it "Settled with the board", which changes no figure. The warning returns, and the mark shows as unticked, while the shortfall is larger than the one that you settled. A cycle that becomes current again has its warning, and its mark applies again once it's kept.

Carry-over:

- Hours carry only from a complete cycle, into one that starts the day after its deadline. Its spare hours are those it counted, including any carried in, beyond its total.
- The hours carried are the least of the spare hours, the new cycle's "Most hours carried in", and its total less its minimums. If that field is blank, none are.
- They count as "Any subject", ahead of the new cycle's own courses, and use none of its caps. They aren't saved, so they follow every change to a course or a cycle.
- The report lists them first, as "Carried over", with their cycle's dates under "Finished". The credit at the top of the page counts them only in the cycle that earned them.

## How the plan is made

- A deadline's month gets a part share of that license's hours: the deadline's day, over the days in that month. Its other free months get a whole share. That includes this month, so that your target doesn't shift from day to day.
- Each hour, and any last fraction of one, goes to the month that would then be least full for its share, and a tie to the earlier. Logged hours weigh on their month, and the nearest deadline comes first, or the license that was added first if there's a tie.
- A card's pace gives a part month in days. If the plan has only that part for it, the card gives the shortfall and the deadline instead.
- A free day is a day of the license's cycle, from today on, outside your busy months. The page warns you if a planned license lacks more than 8 h for each.
- Until it starts, a cycle that starts mid-month is planned from the next month, though its earlier days are free days. If it has no others, it's left out of the plan, and its card and its warning give the hours and the first and last day to take them, with the year if it isn't this one.
- If no day is free, the page warns that no month is, and doesn't plan in a busy one.

## Limits

- The plan errs toward enough, and isn't always the smallest, since one license never rearranges another's card. It may ask for 4 h of Ethics and 4 h of Taxes where 4 h of Ethics would do.
- A cycle that starts mid-month is planned from the next month until it starts. So on Jan 8, one from Jan 15 to May 1 has all its hours in May, if February to April are busy.
- Undo keeps the order of licenses and of courses only within one tab. If you delete in two tabs and undo in both, two may change places. That can change the plan, if they're licenses with one deadline, or which is over a cap, if they're courses of one day.
- A refused form covers the repair screen. To keep what you typed, restore the log in another tab, and press Save again.
- A saved course that's dated in the future still counts, under a warning, since it may be the clock that's wrong.
- A saved kept cycle whose deadline hasn't passed is treated as ended, under a warning, for the same reason.
- A version of the page from before cycles were kept drops them if it saves. Reload any tab that was open before the update.
- An earlier course may take a full cap's room from one minimum for another, so that one that was met is short again. The shortfall is no larger.
- A subject's capitals and spaces stay as they were first saved.
- "Erase everything" leaves a readable copy of a damaged log in the browser, if a backup was restored over it.
- Deleting a license that has a fault can't be undone.
- The plan can ask for more than a day holds, with no warning: on a month's last day, before a mid-month start, or for two licenses together.
- After you delete the example by hand, your own license is still called an example.
- The diagram cuts the start off a long title in capitals.
- A diagram that just overruns its sheet can add a blank one.
- A misspelled field in a backup is dropped without a word.

## What the brief left open

- A license's minimums are part of its total. Its shortfall is the larger of the hours missing from the total and those missing from the minimums.
- A course's hours may be split between subjects. If two placements of the hours that count fill the same need, those that were logged earlier stay where they are.
- A cycle includes its first day and its deadline. A course counts on the day that it was finished, which can't be in the future. The same title can't be logged twice on one day.
- The page reads the clock as you open a form or press Save, and otherwise once a minute. A new course starts with that date, and a date in an open form stays as it is.
- A saved log or a backup that fails the checks is still opened, so that nothing is lost. The page lists what to correct in place of the cards and the plan.
- A log that's damaged, or has a repeated id, can't be read. If it's the saved one, the page offers it as a download, and asks before replacing it. Until then Save, Delete, Undo and every other change is withdrawn, or refused with the reason. A refused form keeps what you typed. A log with no licenses or courses is replaced without a question, busy months and all.
- Wherever titles, subjects or license names are compared, capitals and spaces at the ends make no difference, and a run of spaces counts as one. So does a no-break space or a tab.
- A subject keeps the spelling that the log already has for it. In a backup with several, the first wins, and licenses come before courses, and a current cycle before its kept ones.
- Undo puts a license or a course back in its place among the others, in whatever order you undo several deletions. Deleting a license from a log with no faults and undoing it, with nothing else changed, leaves every card, report and month of the plan as it was.
- Undo is refused, with the reason, if what it would bring back fails the checks, as when you've logged that course again.
- An edit is refused if another tab has changed that license or course since you opened it. If that tab deleted it, it's saved anew, though removing or settling one of its cycles is refused.
- Cancel drops a form's changes, while Escape and a reload ask first. A reload also asks if the browser had no room for the last save.
- In a course's subjects, a comma ends each one. Pick a subject that has a comma in it from the list.
- Courses taken in person can't be capped, so there's always a way to earn what's missing.
- Hours have two decimal places, and go up to 1,000. A blank cap means no cap. A cap or a limit on hours carried in that can't be read is refused. Dates run from 1980 to 2099.
- For a yearly minimum within a longer cycle, add the year as a license of its own.

## The code

- site/src/rules has the rules, with no vars or views. Start at tally.stet, whose type keeps the first two rules, and go on to allocate.stet, caps.stet, standing.stet, history.stet, plan.stet and logbook.stet.
- site/src/state.stet has the saved logbook, and what follows from it. It's proved that only `replace_book` and `change_book` write the log. Add any new control that uses `change_book` to `Writer` in state.tests.
- site/src/views has each part of the page, with its styles and its tests.

It uses Stet's look, icons, data_table, dialog, toasts, combobox and uploads. It leaves out tabs, since the licenses, the pace and the log are read together, and menus and tooltips, since its few actions and hints fit on the page. The plan and the diagram are drawn by hand, as there's no part for charts.
