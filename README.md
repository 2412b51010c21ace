# Credit Log

An accountant's continuing education log. Log a course once, and it counts toward every license that accepts it, under whichever subject needs it most. The page shows what remains for each deadline, and one monthly pace that skips your busy months.

It runs in the browser, with no server. It's written in Stet, whose pages are experimental, and has been tried only in Chromium.

    stet run --watch    # serves it at http://127.0.0.1:8080, and needs Node 22.15 or later
    stet test
    stet prove
    stet release        # writes the site to site/dist

## Using it

1. **Add a license,** with its cycle, total hours, subject minimums, any caps on self-study, webinars or teaching, and the most hours that its board lets you carry in. Or explore the example, whose requirements are made up.
2. **Log a course,** with every subject that it could count as. Before you save, the form shows what it does for each license, and which other courses' hours it moves to a subject or over a cap. Untick any license whose board won't accept it.
3. **Mark your busy months,** which start out as February to April. The plan says how many hours to take in each of the others, and on what.
4. **Where the hours went** lists each course of a cycle with its sponsor, and draws its hours from courses to subjects. Print it, or download it as a CSV for an audit.
5. After a deadline, **Start next cycle** keeps the ended one on the license's card, with its own report, and carries its spare hours into the new one.

The log is kept only in this browser, so download a backup now and then.

## The rules, and what's proved

These are proved for each cycle of any license, kept or current, and for any log. [promises.stet](site/src/rules/promises.stet) has the main ones, in the terms of [rulebook.stet](site/src/rules/rulebook.stet).

- **Each license appears once, and is given the whole log.** Each of its cycles considers all the courses in its dates that the license hasn't refused, and no others.
- **An hour may serve several licenses, but only one subject within each,** and only a subject that its course covers.
- **Hours beyond a cap never count** toward that license. Nothing but a full cap keeps an accepted course's hours from counting.
- **Saving a new course makes none of the logbook's shortfalls larger.** That covers every cycle, with the hours that carry between them. A course's preview is drawn from the standings that saving that course gives.
- **The hours go where they fill the most need.** No other placement that keeps these rules leaves a smaller shortfall, or fewer hours missing from the minimums.
- **There's no false comfort.** The shortfall is never less than what any one minimum asks beyond the courses that are logged for it, or what the total asks beyond the courses and the hours carried in.

The order in which a cap is filled ([cap_promises.stet](site/src/rules/cap_promises.stet)), which "How a cap is filled" explains:

- **The page counts what an auditor would,** who reads by date and stops at each cap, wherever that count can leave as few hours missing from the minimums.
- **Otherwise it counts the earliest hours that will do.** Any other count that fills the caps and as much need can only have less of one course by having more of a later one.
- **An hour only counts ahead of an earlier course's in its format if it's under a minimum.**
- **If your courses were all finished on different days,** each has the same hours counted, and so the same over a cap, in any order of logging.

Between cycles ([history.stet](site/src/rules/history.stet), [carry_promises.stet](site/src/rules/carry_promises.stet)), for a license that passes the checks:

- **The hours carried are just those that "Kept cycles and carry-over" gives.** They fill no minimum and use no cap.
- **Only spare hours carry, and only once.** The ended cycle would be complete without them, and they're no more than its own courses counted outside its minimums.
- **No course counts in two cycles of a license,** and a license's credit is just what its courses count in each, with no carried hour added.
- **Nothing in a later cycle changes an earlier one's counted hours or shortfall,** whether that's its terms, its courses, or whether it's there at all.

The card and the audit report ([standing.stet](site/src/rules/standing.stet), [report.stet](site/src/rules/report.stet)):

- **The hours left in a card's rows add up to its shortfall,** "Any subject" included. A cap's "used" is the smaller of the cap and the hours taken, and its "not counted" is the rest.
- **The report lists each hour of the license's courses once,** with its course's title, date, sponsor and format. Any hours carried in are one more entry, with their cycle's dates. Its counted hours add up to the card's, in all and for each cap, so none is over a cap. They do for each subject too, unless the license fails the form's checks.

The plan (`Logbook.plan`, in the terms of [planbook.stet](site/src/rules/planbook.stet)):

- **Each month from this one to the last deadline appears once,** in order. The busy ones are just those that you chose, and they get no hours.
- **It's enough.** If a license has free months, they hold its shortfall, and the hours that each of its minimums lacks. No hour is set aside for two subjects.
- **It asks only for what some license lacks.** A month has hours, or a subject, only if it's free for a license that lacks them, so nothing is planned once every license is complete. The total is at most the sum of the shortfalls, and each license in its turn adds just enough to cover the rows on its card.

Shares and free days ([pace.stet](site/src/rules/pace.stet), [free_days.stet](site/src/rules/free_days.stet)), which "How the plan is made" explains:

- **Hours are spread by share.** When a license's hours are spread, no month that gets some is left fuller, for its share, than another of its free months would be with one hour more.
- **A card's pace** is its shortfall over the sum of its shares, rounded up to a tenth. Its months and days add up to those shares.
- **A license's first and last free day** are free, and no day of the plan's months before or after them is. It's found to have none only if no day is free.

The logbook ([logbook.stet](site/src/rules/logbook.stet), [checks.stet](site/src/rules/checks.stet)):

- **It saves a license or a course just if it passes the checks, and would overwrite only the version that you opened.** A license needs a name of its own. Each of its cycles needs a start after the deadline of the one before, a deadline that isn't before its start, and a total above 0. Its minimums each need a different subject and some hours, and have to fit in the total. None may be named "Any subject" or "Over a cap". A course needs hours, and a title that no other has on that day.
- **A license with kept cycles is the one exception, while a backup has left a fault in its cycles.** So that you can correct those one at a time, the logbook then checks only its name. The form still accepts only a cycle that passes the checks, and a kept one only if its deadline has passed.
- **Removing a cycle leaves the others as they were,** and is refused if the license has changed since you opened it.
- **No change gives a sound log a fault,** a repeated id, or two spellings of one subject. That includes Undo, which puts a course back where it was and keeps the others.
- **A log that's read has no repeated id, and one spelling of each subject.** Nothing else in the decoded log is changed. Faults are found in it just if something fails the checks.
- **The course form never accepts a day that hasn't come.**
- **No handler calls `replace_book`,** as Restore, Erase and the example do, unless you've said yes in a dialog, or it has read the stored log and found none of your own work. What counts as your own work is only tested, as is keeping a log that changes while you're asked. This proof assumes Stet's model of a page.
- **Only `replace_book` and `change_book` write the log.** It's only tested that `change_book` refuses an unreadable log, and that each control which uses it changes just its own part. So add any new one to `Writer` in state.tests.

### Where the proofs stop

They cover any answer that's returned, and don't rule out a panic. That the search for a placement always ends with an answer is only tested, on generated logs against a brute-force answer, on a log of 600 courses, and on one of 48 cycles.

These are checked at run time: that each move of the search is allowed, that hours, dates and a cycle's position are in range, and that no license caps courses taken in person.

These are only tested:

- A new course leaves no single minimum emptier than it was, unless it moves other hours over a cap. One that Undo puts back makes no shortfall larger.
- That the hours which count get their subjects in the order that they were logged.
- Taking the plan's courses, in person and on each month's first day (or today), completes every license that has a free month.
- Just which month each hour goes to, ties and hours that licenses share included, and how many days are free. Both are compared with slow models.
- "Start next cycle" keeps the ended cycle as it was, a form changes only its own cycle, and Undo puts a cycle back in its place.
- Settling changes no figure, and when a kept cycle has its warning.
- Which names are the same, such as "ethics" and "Ethics", and which are blank. The proofs take that from [names.stet](site/src/rules/names.stet).
- The page gives the rules its saved log, the standings of its current cycles and today's local date. A form gives them what was typed, and the version that it opened.
- All that's drawn or downloaded: the cards, the totals, the warnings, the preview, the list of faults, the diagram, and the report's table, printout and CSV.
- Saving, that a backup reads back whole, what Undo is given to restore and where, two tabs at once, and asking before unsaved work is lost.

## How a cap is filled

**A question for the owner:** should date order win even where it would cost her a minimum? For now it doesn't. Say that she's complete, her only Ethics is 4 h of self-study in August, and the cap is 10 h. Then she logs 10 h of other self-study from March. By date alone she'd be 4 h short, and the spec says that logging a course never makes a shortfall larger. So August's 4 h still count, and 4 h of March are over the cap, which an auditor who reads by date may ask about.

Two rules always hold:

- If your courses were all finished on different days, the order that you logged them in never changes which hours are over a cap.
- A cycle's report lists each hour once, and adds up to its card.

The order:

- Within a cycle, courses use their format's cap in the order that they were finished, and those of one day in the order that they were logged. The course that reaches the cap is split. The rest of it is "Over a cap", as are that format's later courses.
- Each cap of each cycle, kept or current, is filled by itself. A course that the license refused uses none of it.
- **The one exception** is where that would leave more hours missing from the minimums, since hours go where they fill the most need. A later course then keeps just the hours that the minimums can't get from any other, and the latest hours that they can spare go over the cap instead. If either of two courses would do, even under different caps, the earlier counts.
- The hours that count are given their subjects in the order that they were logged, so a cycle with nothing over a cap doesn't depend on its courses' dates.
- A course's preview names each other course whose hours it would move over a cap, in any cycle, with how many.

## Kept cycles and carry-over

Three rules always hold:

- An hour carries only if its own cycle counted it and didn't need it. It carries once, and never fills a subject minimum.
- Nothing in a later cycle changes an earlier one's counted hours or shortfall.
- Logging another course never makes any cycle's shortfall larger.

Kept cycles:

- Each cycle has its own dates, total, minimums, caps and "Most hours carried in". The name is the license's, and unticking a license covers all its cycles. Only the current cycle is planned.
- A course counts in the cycle that its date falls in, even if it's logged late.
- A license's cycles stay in order and never overlap, though there may be a gap between them. A form that breaks this is refused. A backup that does is opened for correction, with both cycles listed, since either may be the wrong one.
- You can correct a kept cycle, but its deadline has to stay in the past.
- "Remove this cycle", in a cycle's form, removes any but a license's only one. Removing the current one makes the newest kept one current. Undo puts the cycle back by its dates, and is refused if it no longer fits. "Delete license" takes all the cycles.
- A kept cycle that's short has a warning until you mark it "Settled with the board", which changes no figure. The warning returns, and the mark shows as unticked, while the shortfall is larger than the one that you settled. A cycle that becomes current again has its warning, and its mark applies again once it's kept.

Carry-over:

- Hours carry only from a complete cycle, into one that starts the day after its deadline. Its spare hours are those it counted, including any carried in, beyond its total.
- The hours carried are the least of the spare hours, the new cycle's "Most hours carried in", and its total less its minimums. If that field is blank, none are.
- They count as "Any subject", ahead of the new cycle's own courses, and use none of its caps. They aren't saved, so they follow every change to a course or a cycle.
- The report lists them first, as "Carried over", with their cycle's dates under "Finished". The credit at the top of the page counts them only in the cycle that earned them.

## How the plan is made

- A deadline's month gets a part share of that license's hours: the deadline's day, over the days in that month. Its other free months get a whole share. That includes this month, so that your target doesn't shift from day to day.
- Each hour, and any last fraction of one, goes to the month that would then be least full for its share, and a tie to the earlier. Logged hours weigh on their month, and the nearest deadline comes first.
- A card's pace gives a part month in days. If the plan has only that part for it, the card gives the shortfall and the deadline instead.
- A free day is a day of the license's cycle, from today on, outside your busy months. The page warns you if a planned license lacks more than 8 h for each.
- Until it starts, a cycle that starts mid-month is planned from the next month, though its earlier days are free days. If it has no others, it's left out of the plan, and its card and its warning give the hours and the first and last day to take them, with the year if it isn't this one.
- If no day is free, the page warns that no month is, and doesn't plan in a busy one.

## Limits

- The plan errs toward enough, and isn't always the smallest, since one license never rearranges another's card. It may ask for 4 h of Ethics and 4 h of Taxes where 4 h of Ethics would do.
- A cycle that starts mid-month is planned from the next month until it starts. So on Jan 8, one from Jan 15 to May 1 has all its hours in May, if February to April are busy.
- A refused form covers the repair screen. To keep what you typed, restore the log in another tab, and press Save again.
- A saved course that's dated in the future still counts, under a warning, since it may be the clock that's wrong.
- A saved kept cycle whose deadline hasn't passed is treated as ended, under a warning, for the same reason.
- A version of the page from before cycles were kept drops them if it saves. Reload any tab that was open before the update.
- The report doesn't point out a course that counts ahead of an earlier one for a minimum's sake.
- An earlier course may take a full cap's room from one minimum for another, so that one that was met is short again. The shortfall is no larger.
- A subject's capitals stay as they were first saved.

## What the brief left open

- A license's minimums are part of its total. Its shortfall is the larger of the hours missing from the total and those missing from the minimums.
- A course's hours may be split between subjects. If two placements of the hours that count fill the same need, those that were logged earlier stay where they are.
- A cycle includes its first day and its deadline. A course counts on the day that it was finished, which can't be in the future. The same title can't be logged twice on one day.
- A saved log or a backup that fails the checks is still opened, so that nothing is lost. The page lists what to correct in place of the cards and the plan.
- A log that's damaged, or has a repeated id, can't be read. If it's the saved one, the page offers it as a download, and asks before replacing it. Until then Save, Delete, Undo and every other change is withdrawn, or refused with the reason. A refused form keeps what you typed. A log with no licenses or courses is replaced without a question, busy months and all.
- A subject keeps the spelling that the log already has for it. In a backup with several, the first wins, and licenses come before courses, and a current cycle before its kept ones.
- Undo is refused, with the reason, if what it would bring back fails the checks, as when you've logged that course again.
- An edit is refused if another tab has changed that license or course since you opened it. If that tab deleted it, it's saved anew, though removing or settling one of its cycles is refused.
- Cancel drops a form's changes, while Escape and a reload ask first. A reload also asks if the browser had no room for the last save.
- In a course's subjects, a comma ends each one. Pick a subject that has a comma in it from the list.
- Courses taken in person can't be capped, so there's always a way to earn what's missing.
- Hours have two decimal places, and go up to 1,000. A blank cap means no cap. A cap or a limit on hours carried in that can't be read is refused. Dates run from 1980 to 2099.
- For a yearly minimum within a longer cycle, add the year as a license of its own.

## The code

- site/src/rules has the rules, with no vars or views. Start at tally.stet, whose type keeps the first two rules, and go on to allocate.stet, caps.stet, standing.stet, history.stet, plan.stet and logbook.stet.
- site/src/state.stet has the saved logbook, and what follows from it.
- site/src/views has each part of the page, with its styles and its tests.

It uses Stet's look, icons, data_table, dialog, toasts, combobox and uploads. It leaves out tabs, since the licenses, the pace and the log are read together, and menus and tooltips, since its few actions and hints fit on the page. The plan and the diagram are drawn by hand, as there's no part for charts.
