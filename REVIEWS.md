# Reviews

## January 8, 2027, of commit 9af9494

I drove the built page in Chromium, and found three bugs. None changes a shortfall.

What I tried:

- 1,500 random logs with caps, minimums, ties, refusals and a kept cycle, against a brute-force count of my own. Each course's counted hours, the shortfalls, the carry and the plan's total all agreed.
- Reports of 20 to 600 courses as PDFs, which have every row, and CSVs with odd titles and names.
- Odd hours, distant time zones, other languages, a backup that's cut short, and full storage.
- Two tabs: a cycle removed under an open form, deletions and Undo, and a save after the other tab's had failed. A tab from before cycles were kept refused to save, and so dropped none.
- Size. With 600 courses in one cycle and five capped licenses, the course form takes 1 to 2 s to answer a change of hours. With 3,000 courses and ten licenses of twelve minimums, which is no real log, it takes two minutes.

Below, CPA runs from Jan 1, 2026, to Dec 31, 2027, and needs 40 h.

### Bugs

**1. A report that's printed to PDF has the rest of her page hidden in it.**

- Input: CPA, and Agent, which needs 20 h in 2026. Log Leases (8 h, in person, Jun 1, 2026) and Private matter (2 h, in person, Mar 1, 2025). Open CPA's "Where the hours went", and print it to a PDF. Select all in a PDF viewer, or extract the file's text.
- Right: one page, with only CPA's report. It's what she sends to that board's auditor, and it looks as if it has nothing else.
- Seen: under the white is the text of the whole page, with "Agent ended 12 h short on Dec 31, 2026. Log any courses you left out, or ask its board.", Agent's card, her plan, and her list of courses with "Private matter". A second sheet looks blank, and has only hidden text. She can't see what she's disclosing, and the auditor can select it.

**2. Undo in two tabs changes which course is over a cap.**

- Input: CPA has a self-study cap of 10 h. Log Trusts and then Estates, each 7 h of self-study on May 5, 2026. Delete Trusts in one tab, and Estates in another. Press Undo in the first, and then in the second.
- Right: as before, Trusts has 7 h counted, and Estates has 4 h over the cap. Courses of one day go in the order that they were logged, also after Undo (TICKET.md, and "How a cap is filled").
- Seen: Estates has 7 h counted, and Trusts has 4 h over the cap.

**3. Her own license is called a made-up example.**

- Input: explore the example, and delete its courses and licenses one by one, until the first screen returns. Add a license there.
- Right: no notice, since nothing of the example is left.
- Seen: "This is an example, with made-up requirements", with "Start my own log", the button that erases the log.

### For the owner to decide

README.md names each of these, or the gap that it falls in.

1. **The page can say "Complete" where an auditor who reads by date finds a minimum unmet.** CPA needs 4 h of Ethics, and caps self-study at 10 h. She has Payroll (10 h, self-study, Mar 1), Rules (4 h, self-study, Ethics, Aug 1) and 30 h in person. The report counts Rules, and puts 4 h of Payroll over the cap. By the ticket's rule, Rules is all over the cap and she's 4 h short. Nothing on the card, the report or the CSV points this out. Should date order win, or should she at least be warned?
2. **A minimum that was met can be short again.** CPA needs 4 h of Ethics and 10 h of Taxes, with that cap, and Rules meets Ethics. She logs 10 h of self-study in Taxes from March. Ethics goes to 0 of 4. The preview says "36 → 30 h to go" and that Rules moves over a cap, but not that Ethics is no longer met.
3. **The plan can put 40 h on one day, with no warning.** A 40 h cycle from Jan 15 to May 1, 2027, with February to April busy, has 0 h in January and 40 h in May. It stays so until the cycle starts.
4. **Deleting a license that has a fault can't be undone.** Restore a backup whose cycles overlap, press Correct, and then "Delete license". It asks nothing and offers Undo, which is then refused. Only the backup still has the license and its cycles.
5. **Names that differ by a doubled space are different, and look the same.** "Tax Update" can be logged again on the same day with two spaces in it, and both count. A course in "Professional Ethics" with two spaces fills none of that minimum, under the hint that none of her licenses has a minimum in “Professional Ethics”.
