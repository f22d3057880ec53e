# Reviews

## 2027-01-08, at 487a439: no bug found
What I tried, on the built command:
- 120,000 random students under 2,000 random handbooks, against a day-by-day model of my own, with
  every kind of entry and clock, and closed days. The status, passes, offers and deadlines all
  agreed. Its clocks were in days, and it didn't compare the notes.
- 8,000 altered copies of the example: dates from 0000 to 9999, the largest numbers, wrong words and
  files cut short. None panicked or hung.
- A byte-order mark, CR and CR LF, tabs, no-break spaces, UTF-16, non-Latin names, a file doubled,
  a link, a pipe, a report as input, a few time zones, and the README's library example.
- 30,000 students with 600 `closed` lines, 5,000 faculty, and 1,000 extensions for one student. Each
  took under a second.

### For the owner to decide
Each of these follows README.md or NOTES.md, so it isn't a bug, but it could hurt a student. Unless
it gives its own, each uses the example handbook and reports on 2027-01-08.

1. **Adding a `closed` line judges past exams again, and can dismiss a student or undo a degree.**
   This student passed the qualifier on 2026-09-10. Add `closed weekends`, and they're dismissed on
   2026-08-25: mechanics was still good on the Monday, so its new pass is ignored, and it goes stale
   on the Tuesday.

       student Retake admitted 2025-01-10
         2025-08-22 exam qualifier mechanics=pass dynamics=fail design=fail
         2026-08-24 exam qualifier mechanics=pass dynamics=pass design=conditional
         2026-09-10 met qualifier design

   Likewise a graduate who passed the qualifier on 2021-08-22 and again on 2026-08-24, and defended
   on 2026-10-01, becomes "candidacy lapsed". Should `closed weekends` be able to start on a date?
2. **A granted leave or a deferral can do the same to a later retake.** With no `closed` line, that
   student is also dismissed by `2026-03-02..2026-03-03 leave medical granted 2026-03-01`, or by
   `2026-08-01 defer partial-pass to 2026-08-24`. They passed mechanics the day before. This comes
   from your rule that nothing is renewed. Is a petition the remedy that you want?
3. **A closure can use up the limit on extensions** (NOTES.md, question 1), even all of it. Add
   `closed weekends` and `closed 2026-12-24..2027-01-01`. A student admitted on 2024-12-24 has a
   24-month dismissal clock that `extends by 10 days`, so it's due on 2027-01-04. Their only
   extension is `2027-01-05..2027-01-08`, granted on 2026-12-15, and they pass on 2027-01-06. The
   extension is refused as over the limit, and they're dismissed on 2027-01-05. In the same place,
   a 365-day extension of the example's time-limit gives 354 days.
4. **A leave on the day that a deadline was moved to earns nothing.** With `closed weekends`, a
   student admitted on 2024-08-22 has `2026-08-24 leave medical`. That Monday nothing is offered,
   and on Tuesday they're dismissed, though the line says "plus 1 day of leave". One admitted on
   2024-08-24 has the same deadline without the leave, and with it gets the Tuesday.
5. **Two kinds of stop do nothing, and get no note.** One is a leave that's granted too late. Give
   the first student in 4 just `2026-03-01..2026-05-31 leave medical granted 2026-08-25`, and their
   dismissal doesn't mention it. The other is an extension that begins on or before a deferral's
   date. With a deferral on 2026-11-02 to 2027-01-05, an extension for `2026-11-02..2026-11-09` adds
   no day to it, while the shorter `2026-11-03..2026-11-09` adds 7. Should the notes name these?
6. **Lines below a commented-out heading still go to the heading above, with no warning.** Indent
   the `#` before Dara Haddad's line, and Bo Chen gets her leave. In the handbook even an unindented
   comment isn't checked: comment out a `clock` line alone, and its `pauses for` line goes to the
   clock above, if that has none. That moved a dismissal deadline by 181 days.
