# Notes

## Rules that must always hold
1. A day stops my clock only once, however many leaves and extensions cover it, and I get every day
   that I'm owed. No clock of mine runs out on a day when it's stopped.
2. A stop, which is a leave or an extension, never brings my deadline closer. For one with a date of
   grant, that's judged on that date, and it changes nothing that happened before then. The one
   exception is a stop with no date of grant that undoes a missed deadline. My later exams are then
   judged again, for better or worse, even as far as dismissal.
3. An exam counts only if my committee met the requirements on that date, and every part that I've
   earned comes from such an exam or a waiver.
4. A retake covers just the parts that I owe, whatever leaves and extensions I have. A sitting never
   touches a part that I've earned.
5. A voided sitting uses no attempt, and I never get more attempts than the handbook's limit plus
   those allowed to me.
6. My controlling deadline is the next one to fall due.
7. If I'm told that I may attempt a milestone today, then a sitting today counts.
8. A petition changes no report from before its date, and never changes whether an earlier exam
   counted.
9. A deferral reaches every run of its clock that's going at the end of its date, and never makes
   one due sooner.
10. No deadline of mine falls on a closed day, and a weekend that no line closes moves no deadline.
    Closing a day never makes a run due sooner.
11. No exam is set aside for want of a quality that no appointment in the handbook has.

## Other rules
These are the ones that neither SPEC.md nor README.md gives.

### Counting a deadline
- A clock counts from the day after it starts. Its deadline is the last day that's in time, and the
  consequence comes on the next day.
- Months and years are turned into days from the clock's start, and stopped days are added to that.
  A month after January 31 ends on the last day of February.
- A deadline moves through all the stopped days that follow it without a gap.
- The limit on extensions is for each run, and the earliest days use it first. The days over it
  aren't stopped days. A day that's also in a leave that the clock pauses for counts as leave, and
  uses none of the limit.
- A stop with no end leaves its clock with no date, and so does a deadline that's counted or moved
  past 9999-12-31.
- A grant is in time if it's by the deadline as counted with the stops that were granted earlier or
  have no such date. A later one does nothing to that run, even for probation.
- Stops are counted before a deadline is moved off a closed day. If it then lands on another, it
  moves again, and is said to be moved from the first, also in the note on its running out.
- A stopped day within a move is shown as leave or extension, and only the move's other days count
  as moved. The limit on extensions never shortens a move.
- A clock between two points runs once, from the first time that its start is reached until the
  first time that its end is. A result that later goes stale doesn't start it again.
- Once the degree is complete, no clock runs and nothing goes stale.

### The report
- A report on a date leaves out later conditions, voids and committee changes, as it does exams. A
  stop that's on file and still to come does move its deadlines.
- A missed probation deadline is listed as missed, and the controlling deadline is the next one.
- The report says which deadlines would dismiss the student. They include a condition or a part's
  deadline once that milestone has no attempts left.
- Of deadlines on the same day, one that would dismiss controls, then a stale result, a stale part,
  a condition and probation.
- A late stop gets a note for each deadline that it was too late for, even one for probation. The
  note is under the clock's name, is dated the day when the clock ran out, and is shared by parts
  that ran out together. It says "began" if an extension both began and was granted too late, and
  one that's only over its limit is called refused instead. For these notes, a run's days are those
  of the count that holds, up to its deadline, and an extension covers them only if it applies to
  that count. So a late extension is still named after a deferral, unless it moves that deferral,
  and a leave that had ended by a deferral's date isn't named for that deferral's deadline.

### Exams
- On one day, committee changes and expiries come first, then all extra attempts and deferrals, and
  then any lifting. Then comes each milestone in the handbook's order: its waiver, its sitting and
  its conditions.
- A milestone can be sat only once in a day, even if that sitting is voided.
- Prerequisites carry through: if the defense is after the proposal, and that's after the qualifier,
  a stale qualifier blocks the defense and lapses candidacy. The proposal stays passed.
- A part that's left out of a sitting stays owed. A mark for a part that isn't owed changes nothing,
  and a sitting with no owed part doesn't count. So a pass can't be renewed until it has gone stale.
- A sitting that doesn't count, for any reason, uses no attempt.
- A voided sitting is as if it had never been held, so a voided pass also cancels the exams that
  needed it.
- A milestone that goes stale gets all its attempts back, under the handbook's limit, and its waived
  parts are owed too. A part that goes stale or lapses gets none.
- A conditional pass meets a deadline only once its condition is met. If the qualifier goes stale
  during the revisions to a defense, the defense can still be passed, but the qualifier is sat
  again.
- An exam during a leave counts, pass or fail, and the report names it. Nothing is offered during a
  leave, but a condition can be met in one.
- One person can meet several committee requirements, but counts once toward each, by an appointment
  that's held on the exam's date. A former adviser stays on the committee only if a committee line
  lists them.

### Petitions
- No petition counts before admission, and a leave is no obstacle to one. Each gets one note, and
  one that doesn't count changes nothing else. None uses an attempt or gives one back.
- A waiver passes each part that it names and that's owed or conditional, and leaves the others
  alone. It counts only if there's such a part.
- An extra attempt counts even before its milestone's prerequisites are passed.
- A deferral reaches a run that starts at an exam that dismisses. Its note names the older runs
  first. It ends with each run, and isn't passed on to the next.
- Earlier deferrals go on beside a new one, and on a tie the older count holds. A deferral that
  doesn't hold still counts.

### Dismissal
- A student who owes a part and has no attempts left is dismissed, even if the part became owed by
  going stale or by a lapsed condition.
- Dismissal is reported as soon as the last attempt is failed or a dismissal clock runs out, and no
  exam, condition or waiver counts until it's lifted. An appeal that undoes it is entered as a void,
  or as a stop with no date of grant.
- Nothing expires during a dismissal, and extra attempts and deferrals apply to the results and runs
  as it left them. Once it's lifted, each deadline that has gone by takes effect with its own date.
- If two dismissal clocks run out together, the first in the handbook is the one that dismissed.
  Deferring just that one lifts the dismissal, and the other then dismisses with the same date.

### Mistakes
- The first mistake in either file stops the whole report. A quality that nobody has, and then a
  clock that would never run, are looked for only once the rest of the handbook has been read.
- A clock that ends no later than it starts is a mistake, such as one from the defense to the
  qualifier, or from the last milestone to the degree. To time a deposit, make it a milestone.
- An extra attempt that would raise a limit past the largest 64-bit number is a mistake.
- A line ends with LF, CR LF or CR. Any other line break inside one is a mistake, even in a comment.
- In an unindented comment, a zero-width space counts as a plain one too.
