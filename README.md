# Doctoral Milestone Clocks

Replays each doctoral student's exams, leaves and committee changes, and prints their standing,
their controlling deadline and the milestones that they may attempt now. The library is in
milestones/, and src/main.stet is a small command that drives it.

    stet build
    tmp/main example/handbook.txt example/students.txt --on 2027-01-07

That prints example/standing.txt, which begins:

    Standing on 2027-01-07

    Ana Alvarez: candidate
      Controlling deadline: 2028-01-09, in 367 days (shelf-life: qualifier goes stale)
      May attempt now: defense (attempt 1 of 2)

The rest shows how each deadline was counted, and why any exam didn't count. Without `--on`, it
reports on today. It exits with 1 for a mistake in a file, naming the line, and with 2 for a bad
option or a file that can't be read.

## The two files
Both are plain text. `#` starts a comment, and an indented line belongs to the line above it. DATES
is `2026-02-10..2026-05-31` (both days included), `2026-02-10..` (no end yet) or a single date.

**The handbook** has the department's rules. Declare a name above the lines that use it.

| Line | Meaning |
|-|-|
| `leaves KIND...` | The kinds of leave. |
| `faculty NAME DATES [QUALITY...]` | An appointment, with qualities of your choosing, such as `tenured`, but not dates or numbers. A person can have several of these lines. |
| `milestone NAME` | A milestone. The degree takes all of them. These lines can be indented below it: |
| · `parts NAME...` | Parts that are passed separately. |
| · `after MILESTONE...` | Its prerequisites. |
| · `attempts N` | The limit on sittings. Without this line there's none. |
| · `needs [QUALITY] adviser`, `needs N [QUALITY] members` | A committee requirement. End it with `during DATES` if it's only in force then. |
| `candidacy MILESTONE...` | The milestones that make a student a candidate. |
| `clock NAME LENGTH PURPOSE` | A deadline. LENGTH is like `90 days`, `18 months` or `7 years`. These lines can be indented below it: |
| · `pauses for KIND...` | The leaves that stop it. Without this line none does. |
| · `extends by N days`, `extends freely` | How far extensions can move it. Without this line they can't. |

| A clock's PURPOSE | It runs | When it runs out |
|-|-|-|
| `from POINT to POINT else probation` | between two points: `admission`, `candidacy`, `degree` or a milestone | The student is on probation until they get there, and may still sit exams. |
| `from POINT to POINT else dismissal` | the same | The student is dismissed. |
| `for conditions of MILESTONE` | from a part's conditional pass until the condition is met | The part is owed again. |
| `for parts of MILESTONE` | from a part's pass, or conditional pass, until the milestone is passed | The part is owed again. |
| `for result of MILESTONE [until POINT]` | from the milestone's pass until that point, or the degree | The whole milestone is owed again. |

**The records** have a line `student NAME admitted DATE` for each student, with these indented below
it, in any order.

| Line | Meaning |
|-|-|
| `DATE adviser NAME` | The adviser from that day on, or `none`. The adviser counts as a member. |
| `DATE committee NAME...` | All the other members from that day on, or `none`. |
| `DATE exam MILESTONE PART=MARK...` | A sitting. A MARK is `pass`, `conditional` or `fail`. If there are no parts, write just the mark. |
| `DATE met MILESTONE [PART]` | The condition on a conditional pass was met. |
| `DATE void MILESTONE SITTING-DATE` | That sitting was voided. |
| `DATES leave KIND [granted DATE]` | A leave. |
| `DATES extension CLOCK... [granted DATE]` | Stops those clocks for those days, as for a wait for the testing lab. |

A *stop* is a leave or an extension. To move a deadline, it has to begin by the day after it.
- **Write `granted DATE` for ordinary paperwork,** whether it comes before, during or after the
  stop. Reports before that date leave the stop out. All its days count for each deadline that
  hadn't gone by on that date, but it undoes none that had, so no old exam is reopened.
- **Leave it off for an appeal.** The stop is then treated as always on file. If it undoes a missed
  deadline, the later exams are judged again, for better or worse: a retake may be set aside, or a
  failed exam may now count and dismiss the student. Compare the report before and after.

Once a clock has run out, the notes name each extension that began or was granted too late for it,
unless that extension covers a day of another run of the clock.

To leave a student out, comment out their entries too. If an unindented comment reads as a whole
`student NAME admitted DATE` line, an entry between it and the next student is a mistake. **No other
comment is checked:** if that one is indented or reworded, its entries go to the student above.

NOTES.md has the finer rules.

## The library
It only computes on the text and the date that it's given. milestones/standing.stet describes what
it returns.

```stet
import milestones { Department }
import time

fn print_probations(handbook: Str, records: Str, today: time.Date) {
  for standing in Department.read(handbook, records).standings(today) {
    if standing.is_on_probation() { Console.print(standing.student) }
  }
}
```

## What's proved
The proofs start from a handbook and a record that have been read, and end at the `Standing` that
the library returns. They're about the calls that return, and don't show that every call does.

**Of a student's whole record:**
- If nothing has gone stale or lapsed, and no dismissal clock has run out, then adding leaves or
  extensions changes no status, result or count of attempts, and brings no deadline closer. Nor does
  the controlling deadline come closer, unless the student was on probation. **A stop with no date
  of grant that undoes a missed deadline can bring another closer, or even dismiss the student.**
- A stop with a date of grant changes no report from before that date. In a report on that date, it
  changes no status, result, count of attempts or probation, and brings no deadline closer, not even
  the controlling one. That holds whatever has already run out.
- Striking out the voided sittings changes nothing in the standing but its notes, except that a
  milestone that was sat today isn't offered again today.
- Each part that's shown as passed or conditional got one of those marks at a sitting that isn't
  voided, and whose committee met the requirements on its date. That committee is the one from the
  last changes up to the date, and each person on it counts once, by an appointment held that day.
- The attempts used are within the handbook's limit, and no attempt over it is offered.
- No deadline that's listed has gone by, except one for probation.

**Of the deadlines,** given what's passed and when each point was reached:
- Until the studies end, every clock that the table of purposes says is running is listed, from the
  right day, and no other is.
- Of the stops on file, a clock is stopped by just the leaves that it pauses for and its own
  extensions, if they have no date of grant or were granted by its deadline. No grant revives a run
  that had run out.
- A deadline is the day that you'd reach by counting the clock's length one day at a time, and going
  on through the stopped days that follow. So no clock runs out on a day when it's stopped. A day
  stops it once however many stops cover it, and extensions add no more than their limit.
- No running clock falls due between today and the controlling deadline. A deadline is marked as
  one that dismisses just when missing it would, and on a tie such a deadline comes first.

**Of each step of the replay,** which never sees a voided sitting:
- A sitting uses one attempt if the student is admitted and not dismissed, has passed the
  prerequisites, has a proper committee and sat a part that's owed. Any other changes nothing but
  the notes. The count starts again only when a passed milestone goes stale.
- A sitting never touches a part that's passed or conditional.
- A milestone is passed just when all its parts are, with no condition left open.
- A milestone is offered just when a sitting at the end of that day would count as an attempt at
  what's owed, unless the student is on leave or has already sat it that day.

## What's only tested
These are compared with a day-by-day model on thousands of random histories: when each point is
reached, what else happens when a clock runs out, the status, which extensions are named as late,
that the replay takes every event in its turn and every stop that's on file, and that an offered
sitting counts among that day's other events. So is the rest of what a sitting does in a whole
record: that it needs its prerequisites, that a pass earns its part, and that a conditional pass
stays conditional until its condition is met. Random histories also test that a report after a grant
has the same expiries and uncounted exams up to that grant. Reading the files, the other ties
between deadlines, the other notes and the report's wording are tested by examples.

That a record's milestones, parts and clocks are in the handbook is checked as it's read, and again
at run time in the replay.
