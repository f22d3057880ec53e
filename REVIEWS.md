# Reviews

## 2027-01-08, at 487a439: no bug found
What I tried, on the built command:
- 120,000 random students under 2,000 random handbooks, against a day-by-day model of my own, with
  every kind of entry and clock, and closed days. The status, passes, offers and deadlines all
  agreed. Its clocks were in days, and it didn't compare the notes.
- 8,000 altered copies of the example: dates from 0000 to 9999, the largest numbers, wrong words and
  files cut short. None panicked or hung.
- A byte-order mark, CR and CR LF, tabs, no-break spaces, UTF-16, non-Latin names, a file doubled,
  a link, a pipe, a report as input, a few time zones, and the README's library example.
- 30,000 students with 600 `closed` lines, 5,000 faculty, and 1,000 extensions for one student. Each
  took under a second.

### For the owner to decide
Each of these follows README.md or NOTES.md, so it isn't a bug, but it could hurt a student. Unless
it gives its own, each uses the example handbook and reports on 2027-01-08.

1. **Adding a `closed` line judges past exams again, and can dismiss a student or undo a degree.**
   This student passed the qualifier on 2026-09-10. Add `closed weekends`, and they're dismissed on
   2026-08-25: mechanics was still good on the Monday, so its new pass is ignored, and it goes stale
   on the Tuesday.

       student Retake admitted 2025-01-10
         2025-08-22 exam qualifier mechanics=pass dynamics=fail design=fail
         2026-08-24 exam qualifier mechanics=pass dynamics=pass design=conditional
         2026-09-10 met qualifier design

   Likewise a graduate who passed the qualifier on 2021-08-22 and again on 2026-08-24, and defended
   on 2026-10-01, becomes "candidacy lapsed". Should `closed weekends` be able to start on a date?
2. **A granted leave or a deferral can do the same to a later retake.** With no `closed` line, that
   student is also dismissed by `2026-03-02..2026-03-03 leave medical granted 2026-03-01`, or by
   `2026-08-01 defer partial-pass to 2026-08-24`. They passed mechanics the day before. This comes
   from your rule that nothing is renewed. Is a petition the remedy that you want?
3. **A closure can use up the limit on extensions** (NOTES.md, question 1), even all of it. Add
   `closed weekends` and `closed 2026-12-24..2027-01-01`. A student admitted on 2024-12-24 has a
   24-month dismissal clock that `extends by 10 days`, so it's due on 2027-01-04. Their only
   extension is `2027-01-05..2027-01-08`, granted on 2026-12-15, and they pass on 2027-01-06. The
   extension is refused as over the limit, and they're dismissed on 2027-01-05. In the same place,
   a 365-day extension of the example's time-limit gives 354 days.
4. **A leave on the day that a deadline was moved to earns nothing.** With `closed weekends`, a
   student admitted on 2024-08-22 has `2026-08-24 leave medical`. That Monday nothing is offered,
   and on Tuesday they're dismissed, though the line says "plus 1 day of leave". One admitted on
   2024-08-24 has the same deadline without the leave, and with it gets the Tuesday.
5. **Two kinds of stop do nothing, and get no note.** One is a leave that's granted too late. Give
   the first student in 4 just `2026-03-01..2026-05-31 leave medical granted 2026-08-25`, and their
   dismissal doesn't mention it. The other is an extension that begins on or before a deferral's
   date. With a deferral on 2026-11-02 to 2027-01-05, an extension for `2026-11-02..2026-11-09` adds
   no day to it, while the shorter `2026-11-03..2026-11-09` adds 7. Should the notes name these?
6. **Lines below a commented-out heading still go to the heading above, with no warning.** Indent
   the `#` before Dara Haddad's line, and Bo Chen gets her leave. In the handbook even an unindented
   comment isn't checked: comment out a `clock` line alone, and its `pauses for` line goes to the
   clock above, if that has none. That moved a dismissal deadline by 181 days.

## 2027-01-08, at f9272e2: one small bug
What I tried, on the built command, where the review above didn't look:
- 100,000 random students under 2,500 random handbooks, with clocks in months and years too, across
  month ends, leap days and the year 2100. I compared all the words of each report with a day-by-day
  model: the notes, the committees' shortfalls, ties and how each deadline was counted. They all
  agreed. I wrote the model after reading the code, and didn't compare the order of one day's notes.
- 208 renamings of things in the example to keywords such as `granted`, near-misses of dates, names
  with invisible or wide characters, and ways to comment out a student.
- The files swapped, a folder or `-` as a file, a full disk, and 1,000 chained one-day grants with
  12 deferrals, which took 2 seconds.

### Bug
**A no-break space after the `#` gives a commented-out student's entries to the student above.**
Use the example handbook and these records, with U+00A0 in place of `~`, and report on 2027-01-08.

    student Kim admitted 2025-08-25
    #~student Lee admitted 2025-08-25
      2026-01-12 exam qualifier design=fail
      2026-05-11 exam qualifier design=fail

- The right answer is a mistake on line 3, as it is with a plain space. README.md promises that for
  an unindented comment that reads as a whole student line. This one is neither indented nor
  reworded, and looks just the same.
- The program exits with 0 and prints "Kim: dismissed on 2026-05-11, out of attempts at qualifier",
  with no note. Kim never sat an exam.

U+202F and U+3000 get past the check too, and so does a no-break space after `student`. It's a rare
input, and close to case 6 above. On a live line, a no-break space next to `student` is refused.

### For the owner to decide
These go on from the six above, on the same terms. "Ana" is the example's, with
`2026-10-01 exam defense pass` added, so that her degree is complete.

7. **A requirement can ask for a quality that nobody has.** Write `needs 4 faculty members`, and
   `faculty` is taken as a quality. Ana's defense is "not counted: committee needs 4 faculty
   members", though she has four. `needs an adviser` also costs her the degree, and so does
   `outside, tenured` on Mehta's line. Should a quality on no `faculty` line be a mistake?
8. **An exam that's held over several days uses an attempt for each.** Enter `mechanics=pass` on
   2026-05-11, `dynamics=pass` on the 12th and `design=pass` on the 13th, for a student admitted on
   2025-08-25. They failed nothing, and are dismissed on the 12th, out of attempts. README.md
   doesn't say to enter such an exam under one date.
9. **A deferral that's granted at the exam is lost.** With `2026-06-01 exam proposal conditional`,
   `2026-06-01 defer revisions to 2026-12-01` is noted as not counted. The condition lapses on
   2026-08-31, so meeting it on 2026-11-02 does nothing. Dated a day later, the deferral works.
10. **Other changes to the handbook reach back too,** as a `closed` line does in case 1. Add a
    fourth part to the qualifier, and Ana was dismissed on 2023-01-09. Add a milestone for the
    deposit, as NOTES.md suggests, and she's a candidate again. Is one handbook per cohort meant?
11. **A void cancels the parts that were passed, years later.** Give Ana
    `2026-12-01 void qualifier 2022-05-16`, as if she'd won an appeal over the part that she failed.
    She's then dismissed on 2023-08-24, since her retake covered only that part. A waiver dated with
    the void doesn't count. One that's backdated to the sitting does.
12. **An exam with a mistyped year vanishes.** A student admitted on 2024-08-26 has their qualifier
    pass entered as 2062-05-11 for 2026-05-11. They're dismissed on 2026-08-27, and nothing mentions
    the pass. Should a report without `--on` name results that are dated in the future?

## What came of these
The bug is fixed, and so are cases 1, 7 and 9, and the late leave in case 5. The owner has decided
that the other cases stay as the program answers them.
