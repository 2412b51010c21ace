# Reviews

## January 8, 2027, of commit 9af9494

I drove the built page in Chromium, and found three bugs. None changes a shortfall.

What I tried:

- 1,500 random logs with caps, minimums, ties, refusals and a kept cycle, against a brute-force count of my own. Each course's counted hours, the shortfalls, the carry and the plan's total all agreed.
- Reports of 20 to 600 courses as PDFs, which have every row, and CSVs with odd titles and names.
- Odd hours, distant time zones, other languages, a backup that's cut short, and full storage.
- Two tabs: a cycle removed under an open form, deletions and Undo, and a save after the other tab's had failed. A tab from before cycles were kept refused to save, and so dropped none.
- Size. With 600 courses in one cycle and five capped licenses, the course form takes 1 to 2 s to answer a change of hours. With 3,000 courses and ten licenses of twelve minimums, which is no real log, it takes two minutes.

Below, CPA runs from Jan 1, 2026, to Dec 31, 2027, and needs 40 h.

### Bugs

**1. A report that's printed to PDF has the rest of her page hidden in it.**

- Input: CPA, and Agent, which needs 20 h in 2026. Log Leases (8 h, in person, Jun 1, 2026) and Private matter (2 h, in person, Mar 1, 2025). Open CPA's "Where the hours went", and print it to a PDF. Select all in a PDF viewer, or extract the file's text.
- Right: one page, with only CPA's report. It's what she sends to that board's auditor, and it looks as if it has nothing else.
- Seen: under the white is the text of the whole page, with "Agent ended 12 h short on Dec 31, 2026. Log any courses you left out, or ask its board.", Agent's card, her plan, and her list of courses with "Private matter". A second sheet looks blank, and has only hidden text. She can't see what she's disclosing, and the auditor can select it.

**2. Undo in two tabs changes which course is over a cap.**

- Input: CPA has a self-study cap of 10 h. Log Trusts and then Estates, each 7 h of self-study on May 5, 2026. Delete Trusts in one tab, and Estates in another. Press Undo in the first, and then in the second.
- Right: as before, Trusts has 7 h counted, and Estates has 4 h over the cap. Courses of one day go in the order that they were logged, also after Undo (TICKET.md, and "How a cap is filled").
- Seen: Estates has 7 h counted, and Trusts has 4 h over the cap.

**3. Her own license is called a made-up example.**

- Input: explore the example, and delete its courses and licenses one by one, until the first screen returns. Add a license there.
- Right: no notice, since nothing of the example is left.
- Seen: "This is an example, with made-up requirements", with "Start my own log", the button that erases the log.

### For the owner to decide

README.md names each of these, or the gap that it falls in.

1. **The page can say "Complete" where an auditor who reads by date finds a minimum unmet.** CPA needs 4 h of Ethics, and caps self-study at 10 h. She has Payroll (10 h, self-study, Mar 1), Rules (4 h, self-study, Ethics, Aug 1) and 30 h in person. The report counts Rules, and puts 4 h of Payroll over the cap. By the ticket's rule, Rules is all over the cap and she's 4 h short. Nothing on the card, the report or the CSV points this out. Should date order win, or should she at least be warned?
2. **A minimum that was met can be short again.** CPA needs 4 h of Ethics and 10 h of Taxes, with that cap, and Rules meets Ethics. She logs 10 h of self-study in Taxes from March. Ethics goes to 0 of 4. The preview says "36 → 30 h to go" and that Rules moves over a cap, but not that Ethics is no longer met.
3. **The plan can put 40 h on one day, with no warning.** A 40 h cycle from Jan 15 to May 1, 2027, with February to April busy, has 0 h in January and 40 h in May. It stays so until the cycle starts.
4. **Deleting a license that has a fault can't be undone.** Restore a backup whose cycles overlap, press Correct, and then "Delete license". It asks nothing and offers Undo, which is then refused. Only the backup still has the license and its cycles.
5. **Names that differ by a doubled space are different, and look the same.** "Tax Update" can be logged again on the same day with two spaces in it, and both count. A course in "Professional Ethics" with two spaces fills none of that minimum, under the hint that none of her licenses has a minimum in “Professional Ethics”.

## January 8, 2027, a second review, of commit 5c80a67

I drove the built page in Chromium, where the first review hadn't looked, and found four bugs. Only the first can change a shortfall, and it needs unlucky timing. The code is the same as in the first review, whose bugs I didn't try again.

What I tried, and found sound:

- 167 random logs with kept cycles, carry and caps, each with a course that I added or edited in the form. The preview matched the cards and the course's row after Save. In 85 more logs with faults, the forms still opened, and a course could be saved.
- The forms by mouse and keys: subjects with commas and quotes, half-typed subjects and dates, Escape again and again, double clicks, and a phone's width.
- Killing the browser just after a save or an Erase, blocked storage, and a tab that's open over midnight.
- Backups with another encoding, a repeated key or text after the end, which are refused whole.
- Searching, sorting and filtering the courses, the report's order within one day, printing in dark mode, and taking the example's plan for January.

Below, CPA runs from Jan 1, 2026, to Dec 31, 2027, and needs 40 h.

### Bugs

**1. For up to a minute after the clock jumps ahead, a new course gets the old date.**

- Input: Agent needs 20 h in 2026, and has 12 h. The tab is open on Dec 31, 2026, and the clock jumps to Jan 8, 2027, as when a laptop wakes. Five seconds later, press "Log a course", enter Leases and 8 h, and save, leaving the date as it is. I moved the page's clock, and didn't put a real machine to sleep.
- Right: the form starts with today's date, Jan 8. Agent ended 8 h short.
- Seen: the form has Dec 31, 2026, and still has it a minute later. Leases counts in the ended cycle, and the page says "Agent is complete". If she types Jan 8 in that first minute, it's refused with "That day hasn't come."

**2. Deleting a license and pressing Undo changes the plan.**

- Input: add Agent (Jul 1 to Dec 31, 2027, 40 h), and then CPA, with no courses. Delete Agent, and press Undo.
- Right: the page is as it was, with 40 h planned in all and 0 h left this month. Her requirements and courses are the same.
- Seen: 55 h planned in all, and 5 h left this month. The two cards have swapped places, and it stays so after a reload.
- Two cycles that are under way and share a deadline show it too. CPA needs 4 h of Ethics, and Agent, added second with the same dates and total, needs 10 h of Taxes. Deleting CPA and undoing that changes January from 4 h of Ethics and 1 h of Taxes to 5 h of Taxes.

**3. "Erase everything" can leave a copy of her log in the browser.**

- Input: CPA, with a course named Private matter. Damage the saved log, by cutting five characters off `stet-account/:unsent/logbook` in localStorage, and reload. Restore a backup, as the page suggests. Then press "Erase everything", agree, and reload.
- Right: nothing of her log is left. The question says that it's removed "from this browser", which she'd rely on before handing the computer on.
- Seen: the page looks empty, but `stet-account/:unsent/logbook.unread` still has CPA and Private matter, as plain text. The page doesn't mention it, and no longer has an Erase button.

**4. The report's diagram cuts the start off a title in capitals.**

- Input: log "2025 GOVERNMENT AUDIT WORKSHOP" and "2026 GOVERNMENT AUDIT WORKSHOP" for CPA, and open "Where the hours went".
- Right: each title is whole, or is shortened with "…", as other long ones are.
- Seen: both read "GOVERNMENT AUDIT WORKSHOP", with part of the G gone and no sign of the year. The printout cuts them off too. The table above is right.

### For the owner to decide

README.md names each of these, or the gap that it falls in.

1. **The plan can ask for more than a day holds, with no warning,** in two more ways than the first review found. On Jan 31, a license that lacks 80 h by May 31 has 40 h "Left this month". On Jan 8, two licenses that are due on Jan 10 and lack 24 h of Taxes and 24 h of Fraud have 48 h planned in three days. Should the warning look at the plan's months, as well as at each license?
2. **The plan can be much larger than it has to be.** With CPA, and Agent needing 40 h from Jul 1, 2027, to Jun 30, 2028, it asks for 55 h. Taking 40 h from July to December completes both. README.md says that the plan isn't always the smallest, but the page doesn't.
3. **A misspelled field in a backup is dropped without a word.** With `"cap"` for `"caps"`, the page says "Restored", and the license has no caps. This takes editing by hand, which is how the page suggests that a damaged log be repaired.
