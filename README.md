# Doctoral Milestone Clocks

This program keeps track of doctoral deadlines for a department's coordinator. You write the
department's rules in one text file, the *handbook*, and what has happened to each student in
another, the *records*. It prints each student's standing, their next deadline and the milestones
that they may attempt now, allowing for leaves, extensions, retakes and changes of committee.

## Printing a report
Save these rules as handbook.txt.

```text
leaves medical
milestone qualifier
  parts mechanics design
  attempts 2
milestone defense
  after qualifier
candidacy qualifier
clock qualifying 24 months from admission to qualifier else dismissal
  pauses for medical
```

Save this record as students.txt.

```text
student Bo Chen admitted 2025-08-25
  2026-05-18 exam qualifier mechanics=pass design=fail
  2026-10-01..2026-10-31 leave medical
```

Then build the command, and ask for the report on a date.

```sh
stet build
tmp/main handbook.txt students.txt --on 2027-01-07
```

It shows that Bo has one part left to pass, and that the leave has added 31 days to do it in.

```text
Standing on 2027-01-07

Bo Chen: precandidate
  Controlling deadline: 2027-09-25, in 261 days (qualifying: qualifier due, or dismissal)
  May attempt now: qualifier (attempt 2 of 2, only design)
  Milestones
    qualifier  mechanics passed, design owed; 1 attempt used; open
    defense    needs qualifier first
  Deadlines
    2027-09-25  qualifying  qualifier due, or dismissal; from 2025-08-25, plus 31 days of leave
```

A report can also end with notes, which say why an exam didn't count or what came of a petition. The
folder example/ has a fuller handbook, three students and their report on the same date.

Without `--on`, the command reports on today. It exits with 1 for a mistake in a file, naming the
line, and with 2 for a bad option or a file that can't be read.

## Writing the two files
This page uses a few words in a special way.
- A *clock* is a time limit, such as 24 months to pass the qualifier.
- A clock has a *run* for each time that it starts, and each run has its own deadline. A clock for
  parts or conditions has a run for each part.
- The *controlling deadline* is the next one to fall due.
- A *stop* is a leave or an extension. It stops a clock for the days that it covers, and so moves
  the deadline.
- A *petition* is a waiver, an extra attempt or a deferral, which gives a run a new date.

In both files, `#` starts a comment, and an indented line belongs to the line above it. DATES is
`2026-02-10..2026-05-31` (both days included), `2026-02-10..` (no end yet) or a single date.

### The handbook
Declare a name above the lines that use it.

| Line | Meaning |
|-|-|
| `leaves KIND...` | The kinds of leave. |
| `faculty NAME DATES [QUALITY...]` | An appointment, with qualities of your choosing, such as `tenured`, but not dates, numbers or words with a comma. A person can have several of these lines. |
| `milestone NAME` | A milestone. The degree takes all of them. These lines can be indented below it: |
| · `parts NAME...` | Parts that are passed separately. |
| · `after MILESTONE...` | Its prerequisites. |
| · `attempts N` | The limit on sittings. Without this line there's none. |
| · `needs [QUALITY] adviser`, `needs N [QUALITY] members` | A committee requirement. End it with `during DATES` if it's only in force then. Its QUALITY has to be on some `faculty` line, above or below, whatever that line's dates. |
| `candidacy MILESTONE...` | The milestones that make a student a candidate. |
| `clock NAME LENGTH PURPOSE` | A deadline. LENGTH is like `90 days`, `18 months` or `7 years`. These lines can be indented below it: |
| · `pauses for KIND...` | The leaves that stop it. Without this line none does. |
| · `extends by N days`, `extends freely` | How far extensions can move it. Without this line they can't. |
| `closed weekends`, `closed DATES` | Days when the graduate school is closed. These lines can repeat and overlap, and a span needs an end. |
| `closed weekends during DATES` | Closes just the Saturdays and Sundays within DATES, which needs no end. These can repeat too, and a day is closed if any line closes it. |

| A clock's PURPOSE | It runs | When it runs out |
|-|-|-|
| `from POINT to POINT else probation` | between two points: `admission`, `candidacy`, `degree` or a milestone | The student is on probation until they get there, and may still sit exams. |
| `from POINT to POINT else dismissal` | the same | The student is dismissed. |
| `for conditions of MILESTONE` | from a part's conditional pass until the condition is met or the part is waived | The part is owed again. |
| `for parts of MILESTONE` | from a part's pass, or conditional pass, until the milestone is passed or the part is waived | The part is owed again. |
| `for result of MILESTONE [until POINT]` | from the milestone's pass until that point, or the degree | The whole milestone is owed again. |

### The records
Each student has a line `student NAME admitted DATE`, with these entries indented below it, in any
order.

| Line | Meaning |
|-|-|
| `DATE adviser NAME` | The adviser from that day on, or `none`. The adviser counts as a member. |
| `DATE committee NAME...` | All the other members from that day on, or `none`. |
| `DATE exam MILESTONE PART=MARK...` | A sitting. A MARK is `pass`, `conditional` or `fail`. If there are no parts, write just the mark. |
| `DATE met MILESTONE [PART]` | The condition on a conditional pass was met. |
| `DATE void MILESTONE SITTING-DATE` | That sitting was voided. |
| `DATES leave KIND [granted DATE]` | A leave. |
| `DATES extension CLOCK... [granted DATE]` | Stops those clocks for those days, as for a wait for the testing lab. |
| `DATE waive MILESTONE [PART...]` | Credit for those parts, or for all of them, with no sitting, committee or attempt. It needs the prerequisites. |
| `DATE allow MILESTONE` | One more attempt, at a milestone that has a limit and isn't passed. It lasts until the result goes stale. |
| `DATE defer CLOCK to DUE` | A new date, after DATE, for each run of that clock that's going or overdue, whatever its terms for extensions. |

### What's easy to get wrong
- Enter an exam that's held over several days under one date. Each date uses an attempt.
- An exam that's dated after the report is left out with no note, so check its year.
- Every change to the handbook applies to the past, so keep one handbook for each set of rules.
- A void cancels the sitting's passes too. A waiver dated at the sitting keeps them.
- **A later deadline isn't always better for the student.** If a stop, a deferral or a closed day
  keeps a pass good on the day of its retake, the new mark is ignored, and the old pass can then go
  stale. That can dismiss a student or undo a degree. An extra attempt and a waiver put it right.
- To comment out a milestone or a clock, comment out its indented lines too.
- To leave a student out, comment out their entries too. If an unindented comment reads as a whole
  `student NAME admitted DATE` line, with any kind of spaces, an entry between it and the next
  student is a mistake. **No other comment is checked.** If that one is indented or reworded, its
  entries go to the student above.

## The finer points
NOTES.md has the rules that are finer still.

### Leaves and extensions
To move a deadline, a stop has to begin by the day after it.
- **Write `granted DATE` for ordinary paperwork,** whether it comes before, during or after the
  stop. Reports before that date leave the stop out. All its days count for each deadline that
  hadn't gone by on that date, but it undoes none that had, so no old exam is reopened.
- **Leave it off for an appeal.** The stop is then treated as always on file. If it undoes a missed
  deadline, the later exams are judged again, for better or worse. A retake may be set aside,
  another deadline may come closer, or a failed exam may now count and dismiss the student. Compare
  the report before and after.

Once a clock has run out, the notes name each extension that began or was granted too late for it,
unless that extension covers a day of another run of the clock. They also name each leave that the
clock pauses for, that was granted after that deadline, and that covers a day of that run or the day
after it, even if the leave moved other deadlines.

### Petitions
Date a petition with the day when it was granted. Earlier reports leave it out, and it reopens no
earlier exam. A day can have only one of each kind for a milestone or a clock.
- **A deferral can be granted at the exam.** It also applies to each run of its clock that starts
  later on its own date, unless that run ends that same day. Its note names each run it reached.
- **A deferral starts a new count of days, from its own date.** Leaves move it by their days after
  that, and so do extensions that begin after it, with a fresh limit. The run's old count goes on,
  and the latest deadline holds. A deferral brings back nothing that went stale or lapsed.
- **Each count takes only the stops that were granted by its own deadline,** even while a deferral
  holds. So a leave that's granted after the old deadline can move the deferral, but not the old
  count.
- **Extra attempts and deferrals can lift a dismissal,** once every owed part has an attempt and the
  clock that dismissed isn't overdue. The days of dismissal stop no clock, so each deadline that has
  gone by then takes effect, and may dismiss again. To prevent that, defer it by the same day.

### Closed days
A deadline that would fall on a closed day moves to the next open day, for every clock and every
deferral, and its line ends with `moved from DATE (closed)`. The moved date is the deadline for
every purpose, so a stop that covers the day after it moves it further. Closed days earlier in a run
count like any others. Entries count on a closed day, and milestones are offered on one.
- **The days of a move use up the limit on later extensions,** and a stopped day within the move
  earns no further day.
- **A new `closed` line applies to past deadlines too.** So give a new rule on weekends its dates,
  and compare the report before and after.

## The library
The library is in milestones/, and src/main.stet is the small command that drives it. It only
computes on the text and the date that it's given, and milestones/standing.stet describes what it
returns. Each petition is in a standing's notes, as `:petition(request, outcome)`, and a leave that
was granted too late is there as `:late_leave(kind, first, missed)`. A deadline that was moved off a
closed day has that day in `countdown.moved_from`.

```stet
import milestones { Department }
import time

fn print_probations(handbook: Str, records: Str, today: time.Date) {
  for standing in Department.read(handbook, records).standings(today) {
    if standing.is_on_probation() { Console.print(standing.student) }
  }
}
```

## What's proved
You can rely on these for any handbook and any record. The proofs start once the files have been
read, and end at the standing that the report is written from. They cover the calls that return, and
don't show that every call does.

**Every pass is on record, and the limit on attempts holds.**
- Each passed or conditional part got one of those marks at a sitting that isn't voided, before a
  committee that met the requirements on that date. Each waived part has a waiver that covers it.
- Nobody has used or is offered more attempts than the limit plus those allowed so far.
- A voided sitting changes only the notes, except that its milestone isn't offered again that day.
- A sitting never touches a part that's already passed, conditional or waived.

**No clock is forgotten, and no day is counted twice,** given the student's passes, the points that
they've reached and the dates of both.
- Until the studies end, every clock that's running is listed, from the right day, and no other is.
- Before any deferral or move, a run ends where counting one day at a time would. A day stops it
  once, however many stops cover it, and just if the clock's terms allow one that was on file in
  time.
- No deadline is on a closed day, and a count is moved only if it would have ended on one.
- No running clock falls due between today and the controlling deadline, and no listed deadline has
  gone by, except one for probation. A deadline is marked as dismissing just when missing it would.

**Giving more time doesn't backfire, within these bounds.**
- If nothing has gone stale or lapsed, and no dismissal clock has run out, adding stops changes no
  status, result or count of attempts, and makes no run due sooner. Otherwise an appeal can do harm.
- Whatever has run out, a stop with a date of grant is just as harmless in the report on that date,
  but not always in later ones.
- Neither a petition nor a stop with a date of grant changes a report from before its date.
- One more deferral or closed day never makes a run due sooner, if all else about it is the same.
- Once an admitted student has a deferral, no listed deadline of that clock is before the date that
  it gives, unless that run started after the day of the grant.

One more rule is checked each time that a handbook is read: each quality that a requirement asks for
is on some appointment. `stet prove --list-claims` lists all the claims. The others are mostly about
single steps, such as when one sitting, waiver or extra attempt counts, and what it changes.

## What's only tested
How those steps add up over a whole record is compared with a day-by-day model, on thousands of
random histories. That covers:
- the student's status, and when each point is reached
- that every entry takes effect in its turn, so that a pass earns its part once the prerequisites
  are passed, and a conditional pass stays so until its condition is met
- what happens when a clock runs out, when a dismissal is lifted and what expires then
- which runs a deferral's note names, how far stops and closed days move it, and that it ends with
  its run
- what a moved deadline means for exams and petitions, and which stops are named as late

Random histories also test that a sitting counts if its milestone was offered, and that neither a
petition nor a grant changes whether an earlier exam counted. The days of extension that are shown
or refused after a move are checked against a count of one day at a time.

Reading the files, the order of deadlines on the same day, the other notes and the report's
wording are tested by examples. That a record names only what's in the handbook is checked as it's
read, and again in the replay.

`stet test --scripts` runs the tests. milestones/tests has files of examples for stops, petitions,
closed days and mistakes, and its folder random has the model.
