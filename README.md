# Doctoral Milestone Clocks

Replays each doctoral student's exams, leaves and committee changes, and prints their standing,
their controlling deadline and the milestones that they may attempt now. The library is in
milestones/, and src/main.stet is a small command that drives it.

    stet build
    tmp/main example/handbook.txt example/students.txt --on 2027-01-07

That prints example/standing.txt, which begins:

    Standing on 2027-01-07

    Ana Alvarez: candidate
      Controlling deadline: 2028-01-09, in 367 days (shelf-life: qualifier goes stale)
      May attempt now: defense (attempt 1 of 2)

The rest shows how each deadline was counted, and why any exam didn't count. Without `--on`, it
reports on today. It exits with 1 for a mistake in a file, naming the line, and with 2 for a bad
option or a file that can't be read.

## The two files
Both are plain text. `#` starts a comment, and an indented line belongs to the line above it. DATES
is `2026-02-10..2026-05-31` (both days included), `2026-02-10..` (no end yet) or a single date.

**The handbook** has the department's rules. Declare a name above the lines that use it.

| Line | Meaning |
|-|-|
| `leaves KIND...` | The kinds of leave. |
| `faculty NAME DATES [QUALITY...]` | An appointment, with qualities of your choosing, such as `tenured`. A person can have several. |
| `milestone NAME` | A milestone. The degree takes all of them. These lines can be indented below it: |
| · `parts NAME...` | Parts that are passed separately. |
| · `after MILESTONE...` | Its prerequisites. |
| · `attempts N` | The limit on sittings. Without this line there's none. |
| · `needs [QUALITY] adviser`, `needs N [QUALITY] members` | A committee requirement. End it with `during DATES` if it's only in force then. |
| `candidacy MILESTONE...` | The milestones that make a student a candidate. |
| `clock NAME LENGTH PURPOSE` | A deadline. LENGTH is like `90 days`, `18 months` or `7 years`. These lines can be indented below it: |
| · `pauses for KIND...` | The leaves that stop it. Without this line none does. |
| · `extends by N days`, `extends freely` | How far extensions can move it. Without this line they can't. |

| A clock's PURPOSE | It runs | When it runs out |
|-|-|-|
| `from POINT to POINT else probation` | between two points: `admission`, `candidacy`, `degree` or a milestone | The student is on probation until they get there, and may still sit exams. |
| `from POINT to POINT else dismissal` | the same | The student is dismissed. |
| `for conditions of MILESTONE` | from a part's conditional pass until the condition is met | The part is owed again. |
| `for parts of MILESTONE` | from a part's pass, or conditional pass, until the milestone is passed | The part is owed again. |
| `for result of MILESTONE [until POINT]` | from the milestone's pass until that point, or the degree | The whole milestone is owed again. |

**The records** have a line `student NAME admitted DATE` for each student, with these indented below
it, in any order.

| Line | Meaning |
|-|-|
| `DATE adviser NAME` | The adviser from that day on, or `none`. The adviser counts as a member. |
| `DATE committee NAME...` | All the other members from that day on, or `none`. |
| `DATE exam MILESTONE PART=MARK...` | A sitting. A MARK is `pass`, `conditional` or `fail`. If there are no parts, write just the mark. |
| `DATE met MILESTONE [PART]` | The condition on a conditional pass was met. |
| `DATE void MILESTONE SITTING-DATE` | That sitting was voided. |
| `DATES leave KIND` | A leave. |
| `DATES extension CLOCK...` | Stops those clocks for those days, as for a wait for the testing lab. |

NOTES.md has the finer rules.

## The library
It only computes on the text and the date that it's given. milestones/standing.stet describes what
it returns.

```stet
import milestones { Department }
import time

fn print_probations(handbook: Str, records: Str, today: time.Date) {
  for standing in Department.read(handbook, records).standings(today) {
    if standing.is_on_probation() { Console.print(standing.student) }
  }
}
```

## What's proved
- Given the leaves and extensions that apply to a clock, its deadline is the day that you'd reach by
  counting one day at a time. A day stops the clock once however many of them cover it, and
  extensions add no more than their limit. More leave or extensions never bring that deadline closer.
- A sitting that's voided, or whose committee didn't meet the requirements on its date, changes
  nothing but the notes, so it uses no attempt. That committee is the one from the last changes up
  to the date, and each person on it counts once, by an appointment that they held that day.
- Any other sitting uses one attempt just if the student is admitted and not dismissed, has
  passed the prerequisites, and sat a part that's owed.
- A retake never changes a part that was already earned, and an owed part is earned only by its own
  mark. A milestone is passed just when all its parts are, with no condition left open.
- Of the deadlines that are running, the controlling one is the next to fall due, and on a tie a
  dismissal comes first.

That nobody gets more attempts than the limit is checked at run time, on each sitting that counts.

The rest is only tested: which clocks run and which leaves apply to them, what happens when one runs
out, candidacy and dismissal, the order of the replay, and that a milestone listed as open can be
sat. Those are compared with a day-by-day model on thousands of random histories. Reading the files,
lengths in months and years, and the report's wording are tested by examples.
