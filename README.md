# Doctoral Milestone Clocks

Replays each doctoral student's exams, leaves, petitions and committee changes, and prints their
standing, their controlling deadline and the milestones that they may attempt now. The library is in
milestones/, and src/main.stet is a small command that drives it.

    stet build
    tmp/main example/handbook.txt example/students.txt --on 2027-01-07

That prints example/standing.txt, which begins:

    Standing on 2027-01-07

    Ana Alvarez: candidate
      Controlling deadline: 2028-01-09, in 367 days (shelf-life: qualifier goes stale)
      May attempt now: defense (attempt 1 of 2)

The rest shows how each deadline was counted, why any exam didn't count and what came of each
petition. Without `--on`, it reports on today. It exits with 1 for a mistake in a file, naming the
line, and with 2 for a bad option or a file that can't be read.

## The two files
Both are plain text. `#` starts a comment, and an indented line belongs to the line above it. DATES
is `2026-02-10..2026-05-31` (both days included), `2026-02-10..` (no end yet) or a single date.

**The handbook** has the department's rules. Declare a name above the lines that use it.

| Line | Meaning |
|-|-|
| `leaves KIND...` | The kinds of leave. |
| `faculty NAME DATES [QUALITY...]` | An appointment, with qualities of your choosing, such as `tenured`, but not dates, numbers or words with a comma. A person can have several of these lines. |
| `milestone NAME` | A milestone. The degree takes all of them. These lines can be indented below it: |
| · `parts NAME...` | Parts that are passed separately. |
| · `after MILESTONE...` | Its prerequisites. |
| · `attempts N` | The limit on sittings. Without this line there's none. |
| · `needs [QUALITY] adviser`, `needs N [QUALITY] members` | A committee requirement. End it with `during DATES` if it's only in force then. Its QUALITY has to be on some `faculty` line, above or below, whatever that line's dates. |
| `candidacy MILESTONE...` | The milestones that make a student a candidate. |
| `clock NAME LENGTH PURPOSE` | A deadline. LENGTH is like `90 days`, `18 months` or `7 years`. These lines can be indented below it: |
| · `pauses for KIND...` | The leaves that stop it. Without this line none does. |
| · `extends by N days`, `extends freely` | How far extensions can move it. Without this line they can't. |
| `closed weekends`, `closed DATES` | Days when the graduate school is closed. These lines can repeat and overlap, and a span needs an end. |
| `closed weekends during DATES` | Closes just the Saturdays and Sundays within DATES, which needs no end. These can repeat too, and a day is closed if any line closes it. |

| A clock's PURPOSE | It runs | When it runs out |
|-|-|-|
| `from POINT to POINT else probation` | between two points: `admission`, `candidacy`, `degree` or a milestone | The student is on probation until they get there, and may still sit exams. |
| `from POINT to POINT else dismissal` | the same | The student is dismissed. |
| `for conditions of MILESTONE` | from a part's conditional pass until the condition is met or the part is waived | The part is owed again. |
| `for parts of MILESTONE` | from a part's pass, or conditional pass, until the milestone is passed or the part is waived | The part is owed again. |
| `for result of MILESTONE [until POINT]` | from the milestone's pass until that point, or the degree | The whole milestone is owed again. |

**A deadline that would fall on a closed day moves to the next open day,** for every clock and every
deferral, and its line ends with `moved from DATE (closed)`. The moved date is the deadline for
every purpose, so a stop that covers the day after it moves it further. The days of the move count
toward the limit for such an extension. Closed days earlier in a run count like any others. Entries
count on a closed day, and milestones are offered on one.

**The records** have a line `student NAME admitted DATE` for each student, with these indented below
it, in any order.

| Line | Meaning |
|-|-|
| `DATE adviser NAME` | The adviser from that day on, or `none`. The adviser counts as a member. |
| `DATE committee NAME...` | All the other members from that day on, or `none`. |
| `DATE exam MILESTONE PART=MARK...` | A sitting. A MARK is `pass`, `conditional` or `fail`. If there are no parts, write just the mark. |
| `DATE met MILESTONE [PART]` | The condition on a conditional pass was met. |
| `DATE void MILESTONE SITTING-DATE` | That sitting was voided. |
| `DATES leave KIND [granted DATE]` | A leave. |
| `DATES extension CLOCK... [granted DATE]` | Stops those clocks for those days, as for a wait for the testing lab. |
| `DATE waive MILESTONE [PART...]` | Credit for those parts, or for all of them, with no sitting, committee or attempt. It needs the prerequisites. |
| `DATE allow MILESTONE` | One more attempt, at a milestone that has a limit and isn't passed. It lasts until the result goes stale. |
| `DATE defer CLOCK to DUE` | A new date, after DATE, for each run of that clock that's going or overdue, whatever its terms for extensions. |

A *stop* is a leave or an extension. To move a deadline, it has to begin by the day after it.
- **Write `granted DATE` for ordinary paperwork,** whether it comes before, during or after the
  stop. Reports before that date leave the stop out. All its days count for each deadline that
  hadn't gone by on that date, but it undoes none that had, so no old exam is reopened.
- **Leave it off for an appeal.** The stop is then treated as always on file. If it undoes a missed
  deadline, the later exams are judged again, for better or worse: a retake may be set aside, or a
  failed exam may now count and dismiss the student. Compare the report before and after.

Once a clock has run out, the notes name each extension that began or was granted too late for it,
unless that extension covers a day of another run of the clock. They also name each leave that the
clock pauses for, that was granted after that deadline, and that covers a day of that run or the day
after it, even if the leave moved other deadlines.

A *petition* is a waiver, an extra attempt or a deferral, and is dated the day when it was granted.
Earlier reports leave it out, and it reopens no earlier exam. A day can have only one of each kind
for a milestone or a clock.
- **A deferral can be granted at the exam.** It also applies to each run of its clock that starts
  later on its own date, unless that run ends that same day. Its note names each run it reached.
- **A deferral is counted from its own date.** Leaves move it by their days after that, and so do
  extensions that begin after it, with a fresh limit. The old count goes on, and the latest deadline
  holds. It brings back nothing that went stale or lapsed.
- **Each count takes only the stops that were granted by its own deadline,** even while a deferral
  holds. So a leave that's granted after the old deadline can move the deferral, but not the old
  count.
- **Extra attempts and deferrals can lift a dismissal,** once every owed part has an attempt and the
  clock that dismissed isn't overdue. The days of dismissal stop no clock, so each deadline that has
  gone by then takes effect, and may dismiss again. To prevent that, defer it by the same day.

To leave a student out, comment out their entries too. If an unindented comment reads as a whole
`student NAME admitted DATE` line, an entry between it and the next student is a mistake. Any kind
of space counts as a plain one there. **No other comment is checked:** if that one is indented or
reworded, its entries go to the student above.

**Some things are easy to get wrong:**
- Enter an exam that's held over several days under one date. Each date uses an attempt.
- Every change to the handbook applies to the past, so keep one handbook for each set of rules.
- A void cancels the sitting's passes too. A waiver dated at the sitting keeps them.
- If a new pass was ignored and the old one then went stale, an extra attempt and a waiver put it
  right.
- To comment out a milestone or a clock, comment out its indented lines too.
- An exam that's dated after the report is left out with no note, so check its year.

NOTES.md has the finer rules.

## The library
It only computes on the text and the date that it's given. milestones/standing.stet describes what
it returns. Each petition is in a standing's notes, as `:petition(request, outcome)`, and a leave
that was granted too late is there as `:late_leave(kind, first, missed)`. A deadline that was moved
off a closed day has that day in `countdown.moved_from`.

```stet
import milestones { Department }
import time

fn print_probations(handbook: Str, records: Str, today: time.Date) {
  for standing in Department.read(handbook, records).standings(today) {
    if standing.is_on_probation() { Console.print(standing.student) }
  }
}
```

## What's proved
The proofs start from a handbook and a record that have been read, and end at the `Standing` that
the library returns. They're about the calls that return, and don't show that every call does.

One rule is checked each time that a handbook is read, and is proved of any that's accepted: each
quality that a requirement asks for is on some appointment.

**Of a student's whole record:**
- If nothing has gone stale or lapsed, and no dismissal clock has run out, then adding leaves or
  extensions changes no status, result or count of attempts, and brings no deadline closer. Nor does
  the controlling deadline come closer, unless the student was on probation. **A stop with no date
  of grant that undoes a missed deadline can bring another closer, or even dismiss the student.**
- A stop with a date of grant changes no report from before that date. In a report on that date, it
  changes no status, result, count of attempts or probation, and brings no deadline closer, not even
  the controlling one. That holds whatever has already run out, but not for later reports.
- Striking out the voided sittings changes nothing in the standing but its notes, except that a
  milestone that was sat today isn't offered again today.
- Each part that's shown as passed or conditional got one of those marks at a sitting that isn't
  voided, and whose committee met the requirements on its date. That committee is the one from the
  last changes up to the date, and each person on it counts once, by an appointment held that day.
- Each part that's shown as waived has a waiver of that date which covers it.
- The attempts used are within the handbook's limit plus the `allow` entries so far, and no attempt
  over that is offered.
- A petition changes no report from before its date.
- Once a deferral has been granted to an admitted student, no listed deadline of that clock is
  before the date that it gives, unless that run started after the day of the grant.
- No deadline that's listed has gone by, except one for probation, and none is on a closed day.
  Any that's marked as moved was moved from a closed day.

**Of the deadlines,** given the passes, the points reached and their dates. A clock has a *run* for
each time that it starts. A run has a *count* of days of its own, and one for each deferral.
- Until the studies end, every clock that the table of purposes says is running is listed, from the
  right day, and no other is.
- Of the stops on file, a run's own count is stopped by just the leaves that its clock pauses for
  and that clock's extensions, if they have no date of grant or were granted by that count's
  deadline. No grant revives a count that had run out.
- That count ends on the day that you'd reach by counting the clock's length one day at a time, and
  going on through the stopped days that follow. A day stops it once however many stops cover it,
  and an extension's days over the limit don't stop it.
- If that day is open, the count isn't moved. If it's closed, the count is marked as moved from it,
  and goes on to the first open day that isn't followed by a stopped one. **The days of the move use
  up the limit on later extensions, and a stopped day within it earns no further day.**
- The day after that count's deadline is never a stopped day, though the deadline itself can be.
- A run's deadline is the latest of its counts, and on a tie the oldest. A deferral never makes its
  run due sooner, and the run isn't due before the date that it gives.
- Closing more days never makes a run due sooner, given the same start, stops and deferrals.
- No running clock falls due between today and the controlling deadline. A deadline is marked as
  one that dismisses just when missing it would, and on a tie such a deadline comes first.

**A later deadline isn't always better for the student.** If a stop, a deferral or a closed day
keeps a pass good on the day of its retake, the new mark is ignored, and the old pass can then go
stale. That can dismiss a student or undo a degree. A new `closed` line applies to past deadlines
too, so give a new rule on weekends its dates, and compare the report before and after.

**Of each step of the replay,** which never sees a voided sitting:
- A sitting uses one attempt if the student is admitted and not dismissed, has passed the
  prerequisites, has a proper committee and sat a part that's owed. Any other changes nothing but
  the notes. The count starts again only when a passed milestone goes stale.
- A committee is only ever found short of its milestone's own requirements.
- A sitting never touches a part that's passed, conditional or waived.
- A milestone is passed just when all its parts are passed or waived, with no condition left open.
- Each petition gets one note, and one that doesn't count changes nothing else. None uses an attempt
  or gives one back.
- A waiver counts just when the student is admitted and not dismissed, has passed the prerequisites,
  and it covers a part that's owed or conditional. It waives those parts and no others.
- An extra attempt counts just when the student is admitted and the milestone isn't passed, and it
  raises that limit by one.
- A student who owes a part with no attempt for it is dismissed, so no lifting leaves one.
- A milestone is offered just when a sitting at the end of that day would count as an attempt at
  what's owed, unless the student is on leave or has already sat it that day.

## What's only tested
These are compared with a day-by-day model on thousands of random histories: when each point is
reached, what else happens when a clock runs out, the status, which stops are named as late,
that the replay takes every event in its turn and every stop that's on file, and that an offered
sitting counts among that day's other events. So is the rest of what a sitting does in a whole
record: that it needs its prerequisites, that a pass earns its part, and that a conditional pass
stays conditional until its condition is met. Random histories also test that a report after a grant
has the same expiries and uncounted exams up to that grant. Reading the files, the other ties
between deadlines, the other notes and the report's wording are tested by examples.

The model also checks that each waiver and extra attempt takes effect in a whole record, which runs
a deferral's note names, how far stops and closed days move it, that it ends with its run, that a
stale result loses its extra attempts, when a dismissal is lifted and what expires then. That a
petition never changes whether an earlier exam counted is tested on random histories.

The model has closed days too, and checks what a moved deadline means for exams, petitions and late
extensions. The days of extension that are shown or refused after a move are checked against a count
of one day at a time.

That a record's milestones, parts and clocks are in the handbook is checked as it's read, and again
at run time in the replay.
