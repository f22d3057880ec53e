# Notes

## Rules that must always hold
1. A day stops my clock only once, however many leaves and extensions cover it, and I get every day
   that I'm owed. No clock of mine runs out on a day when it's stopped.
2. A stop, which is a leave or an extension, never brings my deadline closer. The one exception is
   a stop with no date of grant that undoes a missed deadline. My later exams are then judged again,
   for better or worse, even as far as dismissal. A stop with a date of grant is judged on that
   date, as rule 8 says.
3. An exam counts only if my committee met the requirements on that date.
4. A retake covers just the parts that I owe, whatever leaves and extensions I have. A sitting never
   touches a part that I've earned.
5. A voided sitting uses no attempt, and I never get more attempts than the handbook's limit plus
   those allowed to me.
6. My controlling deadline is the next one to fall due.
7. If I'm told that I may attempt a milestone today, then a sitting today counts.
8. A stop with a date of grant changes nothing that happened before that date, and on that date
   brings no deadline closer.
9. A petition changes no report from before its date, and never changes whether an earlier exam
   counted.
10. Every part that I've earned comes from a proper exam or a waiver.
11. A deferral reaches every run of its clock that's going at the end of its date, and never makes
    one due sooner.
12. No deadline of mine falls on a closed day, and a weekend that no line closes moves no deadline.
13. Closing a day never makes a run of a clock due sooner.
14. No exam is set aside for want of a quality that no appointment in the handbook has.

## Other rules
- A clock counts from the day after it starts. Its deadline is the last day that's in time, and the
  consequence comes on the next day.
- Months and years are turned into days from the clock's start, and stopped days are added to that.
  A month after January 31 ends on the last day of February.
- A deadline moves through all the stopped days that follow it without a gap. An extension's days
  over the limit aren't stopped days. A stop that begins any later doesn't move it.
- Stops are counted first, and then a deadline on a closed day moves to the next open day. The moved
  deadline also moves through the stopped days that follow it, by rule 1, and off a closed day again
  if it lands on one. It's said to be moved from the first of those closed days.
- A stopped day within a move is shown as leave or extension, but earns no further day. So a leave
  on just the Monday leaves a Saturday's deadline on that Monday. Each other day of a move counts
  toward the limit for any later days of extension, though the limit never shortens a move. Without
  that, an earlier extension could shorten the move and bring the deadline closer, against rule 2.
- The note on a deadline that ran out says where it was moved from, as the list of deadlines did.
- A stop with a date of grant applies, with all its days, to each run of a clock whose deadline is
  on or after that date, as counted with the stops that were granted earlier or have no such date.
  It does nothing to a run that had already run out, even one for probation.
- Once a clock has run out, the notes name each extension of it that began or was granted too late
  for that deadline ("began" if both), unless it covers a day of a run that it applies to. A run's
  days end at its deadline, even for probation. There's a note for each such deadline, dated the day
  when the clock ran out. An extension that was in time but over the limit is called refused
  instead.
- A leave that was granted too late gets a note in the same way, for each deadline that it was too
  late for, even one for probation. The note's subject is the clock, and parts that ran out together
  share one. A leave that began too late gets none.
- A day that's in both a leave and an extension counts as leave, if the clock pauses for that leave,
  so it doesn't use up the limit on extensions.
- The limit on extensions is for each run of a clock, and the earliest days use it first.
- A stop with no end leaves its clock with no date, and so does a deadline that's counted or moved
  past 9999-12-31.
- A report on a date leaves out later exams, conditions, voids, petitions and committee changes, and
  stops that were granted later. Any other stop that's still to come does move its deadlines.
- A missed probation deadline is listed as missed, and the controlling deadline is the next one.
- The report says which deadlines would dismiss the student. They include a condition or a part's
  deadline once that milestone has no attempts left.
- Of deadlines on the same day, one that would dismiss controls, then a stale result, a stale part,
  a condition and probation.
- A clock between two points runs once, from the first time that its start is reached until the
  first time that its end is. A result that later goes stale doesn't start it again.
- Prerequisites carry through: if the defense is after the proposal, and that's after the qualifier,
  a stale qualifier blocks the defense and lapses candidacy. The proposal stays passed.
- A passed milestone or part can't be sat again until it has gone stale.
- Once the degree is complete, no clock runs and nothing goes stale.
- A voided sitting is as if it had never been held, so a voided pass also cancels the exams that
  needed it. But that milestone can't be sat again on the same day.
- A sitting that doesn't count, for any reason, uses no attempt.
- A part that's left out of a sitting stays owed. A mark for a part that isn't owed changes nothing,
  and a sitting with no owed part doesn't count.
- A student who owes a part and has no attempts left is dismissed, even if the part became owed by
  going stale or by a lapsed condition.
- Dismissal is reported as soon as the last attempt is failed or a dismissal clock runs out, and no
  exam, condition or waiver counts until it's lifted. An appeal that undoes it is entered as a void,
  or as a stop with no date of grant.
- A milestone that goes stale gets all its attempts back, under the handbook's limit, and its waived
  parts are owed too. A part that goes stale or lapses gets none.
- A conditional pass meets a deadline only once its condition is met. If the qualifier goes stale
  during the revisions to a defense, the defense can still be passed, but the qualifier is sat
  again.
- An exam during a leave counts, pass or fail, and the report names it. Nothing is offered during a
  leave, but a condition can be met in one.
- On one day, committee changes and expiries come first, then all extra attempts and deferrals, and
  then any lifting. Then comes each milestone in the handbook's order: its waiver, its sitting and
  its conditions. A milestone can be sat only once in a day.
- No petition counts before admission, and a leave is no obstacle to one. Each gets one note, and
  one that doesn't count changes nothing else.
- A waiver passes each part that it names and that's owed or conditional, and leaves the others
  alone. It needs such a part and the prerequisites, but no committee or attempt. No clock for parts
  runs on a waived part.
- An extra attempt counts for any milestone that isn't passed, even before its prerequisites are.
  One that would raise a limit past the largest 64-bit number is a mistake.
- A deferral applies to each run of its clock that's going or overdue on its date, and ends with
  that run. It also applies to one that starts later that day, even at an exam that dismisses,
  unless that run ends the same day. Its one note names each run that it reached, the older first.
- A deferral is counted as a run of its own, from its date, and only extensions that begin after
  that date move it, with a fresh limit. The old count and earlier deferrals go on. The latest
  deadline holds, and on a tie the older count. A deferral that doesn't hold still counts.
- For the notes on late stops, a deferred run's days are those of the count that holds. So an
  extension that was too late for a missed deadline is still named, unless it moves the deferral,
  and a leave that had ended by a deferral's date isn't named for that deferral's deadline.
- Nothing expires during a dismissal, and extra attempts and deferrals apply to the results and runs
  as it left them. It's lifted once no part is owed without an attempt, and the clock that
  dismissed, if any, isn't overdue. Each deadline that has gone by then takes effect with its own
  date, even as another dismissal. The days of dismissal stop no clock.
- If two dismissal clocks run out together, the first in the handbook is the one that dismissed.
  Deferring just that one lifts the dismissal, and the other then dismisses with the same date.
- One person can meet several committee requirements. A former adviser stays on the committee only
  if a committee line lists them.
- A clock that ends no later than it starts is a mistake, such as one from the defense to the
  qualifier, or from the last milestone to the degree. To time a deposit, make it a milestone.
- A line ends with LF, CR LF or CR. Any other line break inside one is a mistake, even in a comment.
- In an unindented comment, a zero-width space counts as a plain one too.
- The first mistake in either file stops the whole report. A quality that nobody has, or a clock
  that would never run, is looked for only once the rest of the handbook has been read.
