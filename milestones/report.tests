import ./helpers { Student, timed_handbook }

test "the report shows what's open, how each deadline was counted and what didn't count" {
  ana = Student { admitted: "2020-09-01", handbook: timed_handbook }
  events = [
    "2021-01-01..2021-01-10 leave medical",
    "2021-01-01..2021-02-14 extension qualifying",
    "2021-04-01 exam qualifier statics=fail",
    "2021-04-09 void qualifier 2021-04-01",
    "2021-10-01 exam qualifier statics=conditional dynamics=fail",
  ]

  expect ana.report("2021-10-30", events) == """
    Ana: precandidate, on probation
      Controlling deadline: 2021-10-31, in 1 day (fixes: condition on qualifier statics due)
      May attempt now: qualifier (attempt 2 of 2, only dynamics)
      Milestones
        qualifier  statics conditional, dynamics owed; 1 attempt used; open
        proposal   needs qualifier first
        defense    needs qualifier first
      Deadlines
        2021-10-11  qualifying  MISSED: qualifier due, or probation; from 2020-09-01, plus 10 days of leave, plus 30 days of extension (the rest refused, over the limit)
        2021-10-31  fixes       condition on qualifier statics due; from 2021-10-01
        2025-09-01  limit       degree due, or dismissal; from 2020-09-01
      Notes
        2021-04-01  qualifier  voided on 2021-04-09, so no attempt was used

    """
}

test "an extension that runs on past the deadline isn't said to be just a few days over its limit" {
  ana = Student { admitted: "2020-09-01", handbook: timed_handbook }

  // Of these 365 days, 30 are granted and 335 aren't.
  expect ana.report("2021-09-01", ["2021-08-27..2022-08-26 extension qualifying"])
    .contains("plus 30 days of extension (the rest refused, over the limit)")
}

type DayOfYear = Int where 1 <= it <= 365

test "the report accounts for the whole of an extension, wherever it falls" (
  begins: DayOfYear,
  length: DayOfYear,
) {
  ana = Student { admitted: "2020-09-01", handbook: timed_handbook }
  first = helpers.day("2020-09-01") + begins
  dates = "{calendar.date(first)}..{calendar.date(first + length - 1)}"
  granted = min(length, 30).with_noun("day", "days")
  rest = if length > 30 { " (the rest refused, over the limit)" } else { "" }
  expect ana.report("2020-09-01", ["{dates} extension qualifying"])
    .contains("from 2020-09-01, plus {granted} of extension{rest}\n")
}

test "the report says why studies ended" {
  ana = Student { admitted: "2020-09-01", handbook: timed_handbook }
  expect ana.report("2025-09-02").starts_with("""
    Ana: dismissed on 2025-09-02, out of time on limit
      Controlling deadline: none
      May attempt now: nothing
    """)
}

test "the report words a deadline that's today, or that has no date" {
  ana = Student { admitted: "2020-09-01", handbook: timed_handbook }
  expect ana.report("2021-09-01").contains("Controlling deadline: 2021-09-01, today (qualifying")
  stopped = ana.report("2021-09-01", ["2021-01-01.. leave medical", "2021-01-01.. extension limit"])
  expect stopped.starts_with("Ana: precandidate, on medical leave\n")
  expect stopped.contains("Controlling deadline: no date yet (limit)")
}

const qualified = "2021-05-01 exam qualifier statics=pass dynamics=pass"
const proposed = "2022-05-01 exam proposal pass"

test "the report's first line gives each status, and no leave once the studies have ended" {
  ana = Student { admitted: "2020-09-01", handbook: timed_handbook }
  events = [
    qualified,
    proposed,
    "2022-06-01 adviser ito",
    "2022-06-01 committee kim",
    "2023-05-01 exam defense pass",
    "2023-06-01.. leave medical",
  ]

  expect ana.headline("2020-08-31", events) == "Ana: not yet admitted"
  expect ana.headline("2023-04-30", events) == "Ana: candidate"
  expect ana.headline("2023-06-01", events) == "Ana: completed on 2023-05-01"
  expect ana.headline("2024-05-02", events[..2]) == "Ana: candidacy lapsed"

  failed = ["2021-05-01 exam qualifier statics=fail", "2021-06-01 exam qualifier statics=fail"]
  expect ana.headline("2021-06-01", failed)
    == "Ana: dismissed on 2021-06-01, out of attempts at qualifier"
}

test "the report says what's in a milestone's way, and gives no limit where there's none" {
  ana = Student { admitted: "2020-09-01", handbook: timed_handbook }
  events = [qualified, proposed, "2022-06-01 adviser ito", "2022-06-01 committee kim"]
  expect ana.report("2022-05-31", events)
    .contains("defense    committee needs 1 tenured adviser and 2 members\n")
  expect ana.report("2022-06-01", events).contains("May attempt now: defense (attempt 1)\n")
  expect ana.report("2022-06-01", events + ["2022-06-01 exam defense fail"])
    .contains("defense    owed; 1 attempt used; already sat today\n")
}

test "a condition on the last attempt warns of dismissal, and a stale result doesn't hide it" {
  events = [qualified, "2022-05-01 exam proposal fail", "2024-04-01 exam proposal conditional"]

  clock = "clock revisions 30 days for conditions of proposal"
  ana = Student { admitted: "2020-09-01", handbook: "{timed_handbook}\n{clock}" }
  expect ana.report("2024-05-02", events).starts_with("Ana: dismissed on 2024-05-02")
  expect ana.report("2024-05-01", events).lines()[1]
    == "  Controlling deadline: 2024-05-01, today "
      + "(revisions: condition on proposal due, or dismissal)"
}

test "a part that would go stale with no attempts left warns of dismissal" {
  events = [
    "2021-05-01 exam qualifier statics=pass",
    "2021-06-01 exam qualifier dynamics=conditional",
  ]
  clock = "clock fresh 45 days for parts of qualifier"
  ana = Student { admitted: "2020-09-01", handbook: "{timed_handbook}\n{clock}" }
  expect ana.report("2021-05-31", events).contains("(fresh: qualifier statics goes stale)")
  expect ana.report("2021-06-01", events)
    .contains("(fresh: qualifier statics goes stale, and dismissal follows)")
}

test "a deadline isn't called missed on its last day" {
  ana = Student { admitted: "2020-09-01", handbook: timed_handbook }
  expect not ana.report("2021-09-01").contains("MISSED")
  expect ana.report("2021-09-02").contains("MISSED")
}

test "the report words each kind of note" {
  handbook = """
    leaves medical
    milestone q
      parts a b
    milestone thesis
    candidacy q
    clock fixes 10 days for conditions of q
    clock shelf 1 month for result of q
      pauses for medical
    clock limit 1 year from admission to degree else dismissal
    """

  events = [
    "2021-01-10 exam q a=pass b=conditional",
    "2021-01-25 met q b",
    "2021-01-26 exam q a=pass",
    "2021-02-01 exam q a=fail b=pass",
    "2021-02-02 exam q b=pass",
    "2021-02-20..2021-03-10 leave medical",
    "2021-03-05 exam q a=pass b=pass",
  ]

  ana = Student { admitted: "2021-01-01", handbook }
  expect ana.report("2022-02-01", events).ends_with("""
      Notes
        2021-01-21  q b     condition not met in time (fixes, from 2021-01-10)
        2021-01-25  q b     not counted: no condition was open
        2021-01-26  q       not counted: none of its parts was owed
        2021-02-01  q a     mark ignored: this part wasn't owed
        2021-02-02  q       not counted: already passed
        2021-03-05  q       not counted: already passed
        2021-03-05  q       sat during a leave, which doesn't cancel it
        2021-03-21  q       went stale (shelf, from 2021-02-01, plus 19 days of leave)
        2022-01-02  degree  not reached in time (limit, from 2021-01-01)

    """)
}
