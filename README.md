# Credit Log

Credit Log keeps track of an accountant's continuing education. You enter what each of your licenses requires, and you log each course once. The page counts the course toward every license that accepts it, under whichever subject needs it most. It shows what you still lack for each deadline, and plans those hours over the months when you aren't busy.

It's a web page with no server. Your log is kept only in your browser, so press "Download a backup" now and then.

## Run it

You need Stet, and Node 22.15 or later. Run this in the project's folder, and open http://127.0.0.1:8080.

    stet run --watch

Stet's pages are experimental, and this one has been tried only in Chromium.

## An example

This works on any day. Press **Add a license**, enter these, and save. "Add a minimum" gives you the second subject's row.

| Field | What to enter |
|-|-|
| Name | CPA |
| Cycle starts | January 1 of this year |
| Deadline | December 31 of next year |
| Total hours | 40 |
| Subject minimums | Ethics with 4 hours, and Taxes with 8 |
| Self-study cap | 10 |

Then press **Log a course** for each of these, in this order. Leave "Finished on" as today, and type a comma after each subject. Leave CPA ticked under "Accepted by", and untick a license only if its board won't accept the course. The last column is what the form shows before you save.

| Title | Credit hours | Taken as | Could count as | The form shows |
|-|-|-|-|-|
| Tax Ethics | 6 | In person | Ethics, Taxes | 40 → 34 h to go. 4 h Ethics, 2 h Taxes. |
| Conduct | 4 | Webinar | Ethics | 34 → 30 h to go. 4 h Ethics. Moves 4 h of “Tax Ethics” to Taxes. |
| Leases | 12 | Self-study | Accounting | 30 → 20 h to go. 10 h any subject, 2 h over a cap. |

Conduct can only count as Ethics, so the page moves Tax Ethics to Taxes. Leases is 2 h longer than the cap allows. CPA's card now says:

    20 h to go      20 of 40 h counted
    Ethics          4 of 4       Met
    Taxes           6 of 8       2 h left
    Any subject     10 of 28     18 h left
    Self-study cap: 10 of 10 h used, 2 h not counted

"Monthly pace" spreads those 20 h over the months ahead, and skips February to April until you choose other busy months. **Where the hours went** opens a report for an audit, with a table and a diagram, which you can print or download as a CSV. Once the deadline has passed, **Start next cycle** keeps the ended cycle on the card and begins a new one.

To see a fuller log, with made-up requirements, press "Explore an example" on the first screen.

## What is proved, and what is only tested

The counting is proved: how hours are placed, capped and carried over, that the card and the report add up, and that the plan covers what you lack. So are the checks on what you save. A proof holds for any log, and for each cycle of any license.

The page around that is only tested. This includes its totals and warnings, and all that it draws, prints, downloads and stores. It also includes giving the rules the right things to work on: your saved log, the current cycles, today's local date, what you typed, and the version that you opened.

A proof says that any answer is right, but not that the page always reaches one. That it doesn't hang or stop with an error is tested on generated logs against a brute-force answer, on a log of 600 courses, and on one of 48 cycles. The page also checks, as it runs, that each move of its search is allowed, and that hours, dates and a cycle's position are in range.

You don't need the rest of this file to use the page. It gives each rule with how it's checked, and then the [limits](#limits) and a guide to [the code](#the-code).

## The rules

A *cycle* is the period in which a license's hours have to be earned. It has its own dates, total, subject *minimums* and *caps* on webinars, self-study or teaching. The minimums are part of the total. A cycle's *shortfall* is the larger of the hours missing from its total and those missing from its minimums.

### Counting hours

These are proved, in [promises.stet](site/src/rules/promises.stet):

- Each license appears once. A cycle considers every course that was finished from its first day to its deadline, even if it was logged late, unless you unticked the course for that license.
- An hour may serve several licenses, but only one subject within each, and only a subject that its course covers. A course's hours may be split between subjects.
- Hours beyond a cap never count toward that license. Nothing but a full cap keeps an accepted course's hours from counting.
- The hours go where they fill the most need. No other placement leaves a smaller shortfall, or fewer hours missing from the minimums.
- Logging a new course never makes any cycle's shortfall larger, even through the hours that carry over.
- The shortfall is at least what any one minimum lacks, and at least what the total lacks after any hours carried in.
- A preview counts a course just as saving it would.

These are only tested:

- The hours that count get their subjects in the order that they were logged, and move only if that fills more need. So with nothing over a cap, the dates within a cycle make no difference.
- A new course leaves no single minimum emptier, unless it moves other hours over a cap.
- The form previews the course that it saves. It names each other course whose hours would move to a subject or over a cap, in any cycle, with how many.

### Caps

Each cap of each cycle is filled by itself. Filling it *by date* means that courses use it in the order that they were finished, and those of one day in the order that they were logged. The course that reaches the cap is split, and the later ones are "Over a cap". These are proved, in [cap_promises.stet](site/src/rules/cap_promises.stet):

- A cap is filled by date, unless that would leave more hours missing from the minimums. The page may then say "Complete" where an auditor who reads by date wouldn't.
- Even then, it counts the earliest hours that fill as much need, under any cap. A later course keeps just the hours that the minimums can't get from any other.
- Those hours *count ahead*, by as much as the course's count exceeds that auditor's, and they're always under a minimum. If any count differs from the auditor's, some course under that cap counts ahead.
- If your courses were all finished on different days, the order of logging doesn't change which hours are over a cap.

Say that the cap is 10 h, and you have 10 h of self-study from March and your only 4 h of Ethics, also self-study, from August. August's 4 h count ahead, and 4 h of March are over the cap.

### Kept cycles and carry-over

An ended cycle is *kept* when you start the next. These are proved, in [history.stet](site/src/rules/history.stet) and [carry_promises.stet](site/src/rules/carry_promises.stet), for a license that passes the checks under "Saving":

- Hours carry only from a complete cycle, into one that starts the day after its deadline. Its spare hours are those that it counted, including any carried in, beyond its total.
- The hours carried are the least of the spare hours, the new cycle's "Most hours carried in", and its total less its minimums. If that field is blank, none are.
- They count as "Any subject", ahead of the new cycle's own courses, so they fill no minimum and use no cap.
- An hour carries only once. The ended cycle would be complete without the carried hours, and they're no more than its own courses counted outside its minimums.
- No course counts in two cycles of a license, and your total credit doesn't count a carried hour again.
- Nothing in a later cycle changes an earlier one's counted hours or shortfall.

These are only tested:

- Carried hours aren't saved, so they follow every change to a course or a cycle.
- "Start next cycle" keeps the ended cycle as it was. A form changes only its own cycle, apart from the name, which is the license's.
- A kept cycle that's short has a warning until you mark it "Settled with the board", which changes no figure. The warning returns, and the mark shows as unticked, while the shortfall is larger than the one that you settled. The mark applies only while its cycle is kept.

### The card and the report

These are proved, in [standing.stet](site/src/rules/standing.stet) and [report.stet](site/src/rules/report.stet):

- The hours left in a card's rows add up to its shortfall. A cap's "used" is the smaller of the cap and the hours taken, and its "not counted" is the rest.
- A cycle's report lists each hour of its courses once, with the course's title, date, sponsor and format. Any hours carried in come first, as "Carried over", with their cycle's dates.
- The report's counted hours add up to the card's: in all, for each cap and, if the license passes the checks, for each minimum.
- The report notes each course that counts ahead, with its hours, and the notes add up to the card's figure for each cap.

These are only tested:

- The note is on its course's first row, on screen, in print and in the CSV's last column, "Note". It stays on that row if you sort the table another way. The current cycle's card gives the sum, as in "4 h counted out of date order".
- While a report is open, a printout holds that report and nothing else, not even hidden text, however you start the printing.

### The plan

Only a license's current cycle is planned. A *free day* is a day of that cycle, from today on, outside your busy months. A month is *free* if its first day is, or today for this month. The deadline's month has a *weight* of the deadline's day over the days in that month. Each other free month has a weight of 1, even this one, so that your target doesn't shift from day to day.

These are proved, in [plan.stet](site/src/rules/plan.stet), [pace.stet](site/src/rules/pace.stet) and [free_days.stet](site/src/rules/free_days.stet):

- Each month from this one to the last deadline appears once, in order. The busy ones are just those that you chose, and they get no hours.
- If a license has free months, they hold its shortfall and the hours that each of its minimums lacks. No hour is set aside for two subjects. This counts all the hours of a deadline's month, so it's up to you to take them in time, in courses that the license accepts and that fit under its caps.
- A month has hours, or a subject, only if it's free for a license that lacks them. Each license adds only what isn't already planned in its free months, so the total is at most the sum of the shortfalls.
- A license adds its hours to the free months that are least full for their weight, to within an hour. Hours that are logged or planned both fill a month.
- A card's pace is its shortfall divided by the weight of its free months, rounded up to a tenth of an hour.
- A license's first and last free day are right, and it's said to have none only if no day is free.

These are only tested:

- The nearest deadline is planned first, and of two on one day, the license that was added first. Each hour, and any last fraction of one, goes to the month that would then be least full, or to the earlier if there's a tie.
- Taking the plan's courses, in person and on each month's first day (or today), completes every license that has a free month.
- A card's pace gives a part month in days. If that part is all it has, the card gives the shortfall and the deadline instead.
- The page counts a planned license's free days, and warns you if it lacks more than 8 h for each. If no day is free, it warns that no month is.
- A cycle that starts mid-month is planned from the next month until it starts. So on Jan 8, one from Jan 15 to May 1 has all its hours in May, if February to April are busy. If it has no later free month, it's left out of the plan. Its card and a warning then give the hours and the first and last day to take them, with the year if it isn't this one.

### Saving

A log is *sound* if all of it passes these checks:

- A license needs a name of its own.
- A cycle needs a total above 0, and a deadline that isn't before its start. It has to start after the deadline of the cycle before, though there may be a gap.
- Its minimums each need a different subject and some hours, and have to fit in the total. None may be named "Any subject" or "Over a cap".
- A course needs hours, and a title that no other has on that day.

These are proved, in [logbook.stet](site/src/rules/logbook.stet) and its [edits](site/src/rules/edits), and in the two drafts beside it:

- A license or a course is saved if it passes the checks, and refused if it doesn't. It's also refused if another tab has changed it since you opened it. If that tab deleted it, it's saved anew.
- The one exception lets you correct a backup's faulty cycles one at a time. A license with kept cycles can be saved while its other cycles still have faults, but the form checks the one that you're editing.
- No edit, deletion or Undo gives a sound log a fault, a repeated id, or two spellings of one subject.
- A form refuses a course whose day hasn't come, and a kept cycle whose deadline hasn't passed. Save reads the clock to judge that. This last part assumes Stet's model of a page.

These are only tested:

- Each control changes just its own part of the log, and two tabs keep each other's changes.
- The page reads the clock as you open a form, and otherwise once a minute. A new course starts with that date, and a date in an open form stays as it is.
- Wherever titles, subjects or license names are compared, capitals and spaces at the ends make no difference. A run of spaces counts as one, and so does a no-break space or a tab. The proofs take this, and which names are blank, from [names.stet](site/src/rules/names.stet).
- A subject keeps the spelling that the log already has for it. In a backup with several, the first wins. Licenses come before courses, and a current cycle before its kept ones.
- A blank cap means no cap. A cap or a limit on hours carried in that can't be read is refused.
- Cancel drops a form's changes, while Escape and a reload ask first. A reload also asks if the browser had no room for the last save.

### Deleting and Undo

You can delete a course, or a license with all its cycles. "Remove this cycle", in a cycle's form, removes any but a license's only one. Each of these offers Undo. These are proved:

- Removing a cycle leaves the others as they were, so if the current one goes, the newest kept one takes its place. Removing or settling a cycle is refused if its license has been changed or deleted since you saw it.
- Undo brings back a course if it passes the checks, and a license if it passes them and hasn't been saved again. It leaves the others as they were.
- Deleting a license from a sound log, and putting it back at its old position, gives the very same log. So every card, report and month of the plan is as it was.

These are only tested:

- Undo brings back the right thing, and finds its old position in whatever order you undo several deletions. If it's refused, as when you've logged that course again, it says why.
- Undoing a course's deletion makes no shortfall larger.
- A cycle goes back by its dates, and is refused if it no longer fits, by the clock as you press Undo.
- Replacing the log withdraws every Undo.

That order holds only within one tab. If you delete in two tabs and undo in both, two may change places. That can change the plan, if they're licenses with one deadline, or which is over a cap, if they're courses of one day.

### Backups and damaged logs

These are proved, in [saved_text.stet](site/src/rules/saved_text.stet), [faults.stet](site/src/rules/faults.stet) and [app.stet](site/src/app.stet):

- Once a saved log or a backup is read, only the spelling of its subjects is changed. One with a repeated id can't be read.
- One that fails the checks is still opened, so that nothing is lost. You're asked to correct a log exactly when something in it fails them.
- Restore, Erase and the example replace your log only after you've said yes, or after the page has read the stored log and found none of your own work in it. This assumes Stet's model of a page.

These are only tested:

- A backup reads back whole.
- An untouched example isn't your own work, and nor is a log with no licenses or courses, whatever its busy months. A log that changes while you're asked about replacing it is kept.
- The list of what to correct takes the place of the cards and the plan. Two cycles that overlap are both listed, since either may be the wrong one.
- A saved course that's dated in the future still counts, and a saved kept cycle whose deadline hasn't passed is treated as ended. Each has a warning, since it may be the clock that's wrong.
- If the saved log can't be read, the page offers it as a download, and asks before replacing it. Until then every change is withdrawn, or refused with the reason. A refused form keeps what you typed.

## Limits

- Hours have two decimal places, and go up to 1,000. Dates run from 1980 to 2099.
- Courses taken in person can't be capped, so there's always a way to earn what's missing. That's checked as the page runs.
- A cycle has no yearly minimums. For one, add the year as a license of its own.
- In a course's subjects, a comma ends each one. Pick a subject that has a comma in it from the list.
- A subject's capitals and spaces stay as they were first saved.
- An earlier course may take a full cap's room from one minimum for another, so that one that was met is short again.
- The plan errs toward enough, and isn't always the smallest, since one license never rearranges another's card. It may ask for 4 h of Ethics and 4 h of Taxes where 4 h of Ethics would do.
- A refused form covers the screen for repairing a damaged log. To keep what you typed, restore the log in another tab, and press Save again.
- A version of the page from before cycles were kept drops them if it saves. Reload any tab that was open before the update.

These faults are known, and haven't been fixed:

- "Erase everything" leaves a readable copy of a damaged log in the browser, if a backup was restored over it.
- Deleting a license that has a fault can't be undone.
- The plan can ask for more than a day holds, with no warning: on a month's last day, before a mid-month start, or for two licenses together.
- After you delete the example by hand, your own license is still called an example.
- The report's diagram cuts the start off a long title in capitals.
- A diagram that just overruns its sheet can add a blank one.
- A misspelled field in a backup is dropped without a word.

## The code

    stet test --scripts  # its scripts need Python 3.10 or later, and Chromium
    stet prove
    stet release         # writes the site to site/dist

- site/src/rules has the rules, with no vars or views. Start at license.stet, and go on to tally.stet, allocate.stet, caps.stet and standing.stet, which count one cycle. Then read history.stet, which joins a license's cycles, and plan.stet and logbook.stet. The claims use the plain definitions in rulebook.stet and planbook.stet.
- site/src/state.stet has the saved logbook, today.stet the clock, and undo.stet the deletions. It's proved that only `replace_book` and `change_book` write the log. Add any new control that uses `change_book` to `Writer` in state.tests.
- site/src/views has each part of the page, with its styles and its tests. The page tests share the helpers in site/src/visits.tests.
- test/ has what needs a real Chromium: reading back its PDFs, and making its clock jump.

The page uses Stet's look, icons, data_table, dialog, toasts, combobox and uploads. It leaves out tabs, since the licenses, the pace and the log are read together, and menus and tooltips, since its few actions and hints fit on the page. The plan and the diagram are drawn by hand, as there's no part for charts.
