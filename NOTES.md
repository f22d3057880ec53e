# Notes

## Open questions
SPEC.md is silent on these. Each says what the program does today.

1. **Does an exam that was sat during a leave count?** No, pass or fail, and it uses no attempt. So
   a leave that's granted afterward cancels the exams inside it. The report names each one.
2. **Does a conditional pass meet a deadline?** No. A milestone is passed on the day when its last
   condition is met, so that day has to come by the deadline too.
3. **Does a stale result give its attempts back?** A whole milestone that goes stale starts again
   with all its attempts. A single part that goes stale or lapses gives none back.
4. **Is dismissal automatic?** The program reports it as soon as the last attempt is failed or a
   dismissal clock runs out, and counts no exam after that. An appeal is recorded as a void, or as
   an extension that starts by the deadline, and the replay then counts the later exams.

## Rules that must always hold
1. A day stops my clock only once, however many leaves and extensions cover it, and I get every day
   that I'm owed.
2. A leave or an extension never brings my deadline closer.
3. An exam counts only if my committee met the requirements on that date.
4. A retake covers just the parts that I still owe. It never takes away a part that I've passed.
5. A voided sitting uses no attempt, and I never get more attempts than the limit.
6. My controlling deadline is the next one to fall due.
7. If I'm told that I may attempt a milestone today, then a sitting today counts.
