# Notes

## Open questions
SPEC.md doesn't settle these. Each says what the program does today.

1. **What should a leave or an extension do to exams that were sat after the deadline that it
   moves?** This is where rule 2 can still fail. If a deadline had already been missed, a stop
   that reaches back undoes that, and the later exams are judged again. A sitting that earned it all
   again still counts, as a renewal (see Other rules). Rules 2 and 4 can't both hold there, and the
   program takes the student's side (see question 2). But:
   - A retake that took several sittings, or earned less than the old mark, is set aside. The old
     deadline then stands, and it may be the closer one.
   - A condition or an exam that now counts, where it didn't, can start a clock sooner or use up an
     attempt. **If that was the last attempt, a student who had gone on to pass, or even to finish
     the degree, is now shown as dismissed.** Voiding that exam undoes it.
   - A deadline that had been missed can come back, and be the next to fall due.

   The report names each exam that's set aside. Compare it before and after backdating a stop.
2. **May a sitting renew a part that's still good?** SPEC.md says that a retake covers just the
   failed parts (rule 4). But where only a leave or an extension has kept a part good, sitting it
   again counts and uses an attempt, though the report offered only the other parts. The alternative
   is to ignore that mark, and then a backdated stop would cancel more retakes.
3. **Should an extension that begins the day after a deadline move it?** It doesn't, and the report
   doesn't mention it. So if the deadline is August 25 and the coordinator enters an extension from
   August 26 to February 25, the student is dismissed on August 26. The same goes for a leave. The
   alternatives are to count such a stop, or to name it in the report.
4. **Does an exam that was sat during a leave count?** Yes, pass or fail, since otherwise a leave
   that's granted afterward would cancel a pass and break rule 2. Nothing is offered during a leave,
   and the report names each exam that was sat in one, so that it can be voided.
5. **Does a conditional pass meet a deadline?** No. A milestone is passed on the day when its last
   condition is met, so that day has to come by the deadline too. If the qualifier goes stale during
   the revisions to a defense, the defense is still passed, but the qualifier has to be sat again.
6. **Does a stale result give its attempts back?** A whole milestone that goes stale starts again
   with all its attempts. A single part that goes stale or lapses gives none back.
7. **Is dismissal automatic?** The program reports it as soon as the last attempt is failed or a
   dismissal clock runs out, and counts no exam after that. An appeal is recorded as a void, or as
   an extension that starts by the deadline, and the replay then counts the later exams.

## Rules that must always hold
1. A day stops my clock only once, however many leaves and extensions cover it, and I get every day
   that I'm owed.
2. A leave or an extension never brings my deadline closer.
3. An exam counts only if my committee met the requirements on that date.
4. A retake covers just the parts that I still owe. It never takes away a part that I've passed.
5. A voided sitting uses no attempt, and I never get more attempts than the limit.
6. My controlling deadline is the next one to fall due.
7. If I'm told that I may attempt a milestone today, then a sitting today counts.

## Other rules
- A clock counts from the day after it starts. Its deadline is the last day that's in time, and the
  consequence comes on the next day.
- Months and years are turned into days from the clock's start, and stopped days are added to that.
  A month after January 31 ends on the last day of February.
- A leave or an extension that begins after a deadline doesn't move it.
- A day that's in both a leave and an extension counts as leave, if the clock pauses for that leave,
  so it doesn't use up the limit on extensions.
- The limit on extensions is for each run of a clock, and the earliest days use it first.
- A stop with no end leaves its clock with no date, and so does a deadline after 9999-12-31.
- A report on a date leaves out later exams, conditions, voids and committee changes. Leaves and
  extensions that are still to come do move its deadlines.
- A missed probation deadline is listed as missed, and the controlling deadline is the next one.
- The report says which deadlines would dismiss the student. They include a condition or a part's
  deadline once that milestone has no attempts left.
- Of deadlines on the same day, one that would dismiss controls, then a stale result, a stale part,
  a condition and probation.
- A clock between two points runs once, from the first time that its start is reached until the
  first time that its end is. A result that later goes stale doesn't start it again.
- Prerequisites carry through: if the defense is after the proposal, and that's after the qualifier,
  a stale qualifier blocks the defense and lapses candidacy. The proposal stays passed.
- A passed milestone or part can't be sat again until it has gone stale, or would have but for a
  leave or an extension. In that second case it isn't offered, but a sitting that does at least as
  well renews it, and uses an attempt as if it had gone stale. A passed milestone takes a pass in
  all its parts. There's no renewal that would go over the limit on attempts, or end the studies.
- Once the degree is complete, no clock runs and nothing goes stale.
- A voided sitting is as if it had never been held, so a voided pass also cancels the exams that
  needed it. But that milestone can't be sat again on the same day.
- A sitting that doesn't count, for any reason, uses no attempt.
- A part that's left out of a sitting stays owed. A mark for a part that isn't owed is ignored,
  unless it renews that part.
- A student who owes a part and has no attempts left is dismissed, even if the part became owed by
  going stale or by a lapsed condition.
- A condition can be met during a leave.
- On one day, committee changes come first, and then each milestone in the handbook's order, with
  its sitting before its conditions. A milestone can be sat only once in a day.
- One person can meet several committee requirements. A former adviser stays on the committee only
  if a committee line lists them.
- A clock that ends no later than it starts is a mistake, such as one from the defense to the
  qualifier, or from the last milestone to the degree. To time a deposit, make it a milestone.
- A line ends with LF, CR LF or CR. Any other line break inside one is a mistake, even in a comment.
- The first mistake in either file stops the whole report.
