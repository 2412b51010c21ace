# Credit Log

An accountant's continuing education log. Log a course once, and it counts toward every license that accepts it, under whichever subject needs it most. The page shows what remains for each deadline, and one monthly pace that skips your busy months.

It runs in the browser, with no server. It's written in Stet, whose pages are experimental, and has been tried only in Chromium.

    stet run --watch    # serves it at http://127.0.0.1:8080, and needs Node 22.15 or later
    stet test
    stet prove
    stet release        # writes the site to site/dist

## Using it

1. **Add a license,** with its cycle, total hours, subject minimums, and any caps on self-study, webinars or teaching. Or explore the example, whose requirements are made up.
2. **Log a course,** with every subject that it could count as. Before you save, the form shows what it does for each license, and which earlier hours it moves. Untick any license whose board won't accept it.
3. **Mark your busy months,** which start out as February to April. The plan says how many hours to take in each of the others, and on what.
4. **Where the hours went** draws a license's hours from courses to subjects. Print it, or download it as a CSV for an audit.
5. After a deadline, **Start next cycle** moves the license's dates on. Your courses stay in the log.

The log is kept only in this browser, so download a backup now and then.

## The rules, and what's proved

These are proved for any license and any log. [promises.stet](site/src/rules/promises.stet) has the main ones, in the terms of [rulebook.stet](site/src/rules/rulebook.stet).

- **An hour may serve several licenses, but only one subject within each,** and only a subject that its course covers. A license considers all the courses in its cycle that it hasn't refused, and no others.
- **Hours beyond a cap never count** toward that license.
- **Logging another course never makes a license's shortfall larger.**
- **The hours go where they fill the most need.** No other placement that keeps these rules leaves a smaller shortfall, or fewer hours missing from the minimums.
- **There's no false comfort.** The shortfall is never less than what the total, or any one minimum, asks beyond the courses that were taken for it.
- **The plan puts no hours in a month that's marked busy,** and gives each license at least its shortfall in its free months, if it has any. Listing the months and marking the busy ones is only tested.

The proofs cover any answer that's returned. That the search for a placement always ends with one is only tested, on generated logs against a brute-force answer, and on a log of 600 courses.

These are only tested too:

- A new course leaves no single minimum emptier than it was.
- The plan's subjects are right, so that following it completes every license that has a free month. It isn't always the smallest possible plan.
- All that's drawn or downloaded, the forms' checks, the matching of "ethics" to "Ethics", saving, Undo, backups, and two tabs at once.

## What the brief left open

- A license's minimums are part of its total. Its shortfall is the larger of the hours missing from the total and those missing from the minimums.
- A course's hours may be split between subjects. If two placements fill the same need, earlier hours stay where they are.
- A cycle includes its first day and its deadline. A course counts on the day that it was finished, which can't be in the future. The same title can't be logged twice on one day.
- Courses taken in person can't be capped, so there's always a way to earn what's missing.
- If every month before a deadline is busy, the page warns you, and doesn't plan in one.
- The plan works in whole months. This month and a deadline's month each get a full share, however few days they have, and a future cycle that starts mid-month is planned from the next.
- Hours have two decimal places, and go up to 1,000. Dates run from 1980 to 2099.
- No hours carry over between cycles. For a yearly minimum within a longer cycle, add the year as a license of its own.

## The code

- site/src/rules has the rules, with no vars or views. Start at tally.stet, whose type keeps the first two rules, and go on to allocate.stet, standing.stet and plan.stet.
- site/src/state.stet has the saved logbook, and what follows from it.
- site/src/views has each part of the page, with its styles and its tests.

It uses Stet's look, icons, data_table, dialog, toasts, combobox and uploads. It leaves out tabs, since the licenses, the pace and the log are read together, and menus and tooltips, since its few actions and hints fit on the page. The plan and the diagram are drawn by hand, as there's no part for charts.
