// How a deadline moves off a day when the graduate school is closed.
import ../helpers { Student, example_handbook, qualified }

// The 24 months of a student who was admitted on 2024-08-22 end on Saturday 2026-08-22.
const weekends_closed: Text = "{example_handbook}closed weekends\n"

const qualifying = "qualifying  qualifier due, or dismissal"

test "a student whose time ends on a Saturday has until Monday" {
  ana = Student { admitted: "2024-08-22", handbook: weekends_closed }
  expect ana.report("2026-08-24").starts_with("""
    Ana: precandidate
      Controlling deadline: 2026-08-24, today (qualifying: qualifier due, or dismissal)
      May attempt now: qualifier (attempt 1 of 2)
    """)
  expect ana.report("2026-08-23").contains("May attempt now: qualifier")
  expect Student { ..ana, handbook: example_handbook }.report("2026-08-25")
    .starts_with("Ana: dismissed on 2026-08-23")

  dismissed = ana.report("2026-08-25")
  expect dismissed.starts_with("Ana: dismissed on 2026-08-25")
  expect dismissed.ends_with("(qualifying, from 2024-08-22, moved from 2026-08-22 (closed))\n")
}

test "a pass is in time on the moved deadline, or on a closed day before it" {
  ana = Student { admitted: "2024-08-22", handbook: weekends_closed }
  day = each("2026-08-24", "2026-08-23")
  report =
    ana.report("2026-08-25", ["{day} exam qualifier mechanics=pass dynamics=pass design=pass"])
  expect report.starts_with("Ana: precandidate\n")
  expect report.contains("qualifier  passed on {day}")
  expect report.contains("2031-08-25  shelf-life")
}

test "a deadline moves past a holiday, and past a weekend that follows it" {
  holiday = "closed 2026-12-24..2027-01-01"
  ana = Student { admitted: "2024-12-24", handbook: "{weekends_closed}{holiday}" }
  moved = "{qualifying}; from 2024-12-24, moved from 2026-12-24 (closed)\n"
  expect ana.report("2026-12-01").contains("2027-01-04  {moved}")
  expect Student { ..ana, handbook: "{example_handbook}{holiday}" }.report("2026-12-01")
    .contains("2027-01-02  {moved}")
  expect Student { ..ana, admitted: "2024-12-23" }.report("2026-12-01")
    .contains("2026-12-23  {qualifying}; from 2024-12-23\n")
}

test "a leave is added before a deadline is moved" {
  ana = Student { admitted: "2024-08-22", handbook: weekends_closed }
  expect ana.report("2026-08-01", ["2025-03-03..2025-03-05 leave medical"])
    .contains("2026-08-25  {qualifying}; from 2024-08-22, plus 3 days of leave\n")
  expect ana.report("2026-08-01", ["2025-03-03..2025-03-10 leave medical"]).contains(
    "2026-08-31  {qualifying}; from 2024-08-22, plus 8 days of leave, "
      + "moved from 2026-08-30 (closed)\n"
  )
}

test "of two deadlines that move to the same day, the one that dismisses controls" {
  ana = Student { admitted: "2024-08-23", handbook: weekends_closed }
  exam = "2025-08-22 exam qualifier mechanics=pass dynamics=fail design=fail"
  report = ana.report("2026-08-01", [exam])
  expect report.contains("Controlling deadline: 2026-08-24, in 23 days (qualifying")
  expect report.contains("2026-08-24  partial-pass")
  expect Student { ..ana, handbook: example_handbook }.report("2026-08-01", [exam])
    .contains("Controlling deadline: 2026-08-22, in 21 days (partial-pass")
}

test "a deferral moves too, and the older count wins if they move to the same day" {
  ana = Student { admitted: "2024-08-22", handbook: weekends_closed }
  expect ana.report("2026-08-24", ["2026-08-03 defer qualifying to 2027-01-31"]).contains(
    "2027-02-01  {qualifying}; deferred on 2026-08-03 to 2027-01-31, "
      + "moved from 2027-01-31 (closed)\n"
  )
  expect ana.report("2026-08-24", ["2026-08-03 defer qualifying to 2026-08-23"])
    .contains("2026-08-24  {qualifying}; from 2024-08-22, moved from 2026-08-22 (closed)\n")
}

test "a grant or a deferral is in time until the moved deadline" {
  ana = Student { admitted: "2024-08-22", handbook: weekends_closed }
  leave = "2025-03-03..2025-03-07 leave medical granted"
  expect ana.report("2026-08-25", ["{leave} 2026-08-24"]).contains("2026-08-27  qualifying")
  expect ana.report("2026-08-25", ["{leave} 2026-08-25"])
    .starts_with("Ana: dismissed on 2026-08-25")

  exam = "2025-08-22 exam qualifier mechanics=pass"
  deferral = "defer partial-pass to 2026-10-01"
  later = Student { ..ana, admitted: "2025-01-06" }
  expect later.report("2026-09-01", [exam, "2026-08-24 {deferral}"])
    .contains("2026-10-01  partial-pass")
  expect later.report("2026-09-01", [exam, "2026-08-25 {deferral}"])
    .contains("2026-08-25  qualifier mechanics  went stale")
}

test "a student isn't dismissed during a leave that begins by the day after a moved deadline" {
  ana = Student { admitted: "2024-08-22", handbook: weekends_closed }
  first = each("2026-08-24", "2026-08-25")
  report = ana.report("2026-08-25", ["{first}..2026-09-30 leave medical"])
  expect report.starts_with("Ana: precandidate, on medical leave\n")
  expect report.contains("2026-09-30  qualifying")
  expect ana.report("2026-08-25", ["{first}.. leave medical"])
    .contains("from 2024-08-22, with no end in sight, moved from 2026-08-22 (closed)\n")
  expect ana.report("2026-08-25", ["2026-08-26.. leave medical"]).starts_with("Ana: dismissed")
}

test "an extension is late only if it's too late for the moved deadline" {
  ana = Student { admitted: "2019-08-22", handbook: weekends_closed }
  in_time = [qualified, "2026-08-25..2026-09-03 extension time-limit granted 2026-08-24"]
  expect ana.report("2026-08-25", in_time)
    .contains("from 2019-08-22, plus 10 days of extension, moved from 2026-08-22 (closed)\n")

  late = [qualified, "2026-08-26..2026-09-03 extension time-limit"]
  expect ana.report("2026-08-25", late)
    .contains("began too late for time-limit's deadline of 2026-08-24")
}

test "the days of a move use up the limit on an extension that follows it" {
  ana = Student { admitted: "2019-08-22", handbook: weekends_closed }
  expect ana.report("2027-01-08", [qualified, "2026-08-25.. extension time-limit"]).contains(
    "2027-08-23  time-limit  degree due, or dismissal; from 2019-08-22, "
      + "plus 363 days of extension (the rest refused, over the limit), "
      + "moved from 2026-08-22 (closed)\n"
  )
}

// Mechanics is good through Saturday 2026-08-22, and is passed again on the Monday.
const retaken_on_monday = [
  "2025-08-22 exam qualifier mechanics=pass dynamics=fail design=fail",
  "2026-08-24 exam qualifier mechanics=pass dynamics=pass design=conditional",
  "2026-09-10 met qualifier design",
]

test "weekends that are closed from a date on leave earlier deadlines and exams alone" {
  since = "closed weekends during 2026-09-01.."
  ana = Student { admitted: "2025-01-10", handbook: "{example_handbook}{since}" }
  report = ana.report("2027-01-08", retaken_on_monday)
  expect report.starts_with("Ana: precandidate\n")
  expect report.contains("qualifier  passed on 2026-09-10")
  expect report.contains(
    "2032-01-12  time-limit  degree due, or dismissal; "
      + "from 2025-01-10, moved from 2032-01-10 (closed)\n"
  )

  always_closed = Student { ..ana, handbook: "{weekends_closed}{each("", since)}" }
  expect always_closed.report("2027-01-08", retaken_on_monday)
    .starts_with("Ana: dismissed on 2026-08-25")
}

test "a span of closed weekends can begin or end in the middle of one" {
  (dates, due, moved) = each(
    ("2026-08-22..", "2026-08-24", ", moved from 2026-08-22 (closed)"),
    ("2026-08-23..", "2026-08-22", ""),
    ("2026-01-01..2026-08-22", "2026-08-23", ", moved from 2026-08-22 (closed)"),
  )

  handbook = "{example_handbook}closed weekends during {dates}"
  ana = Student { admitted: "2024-08-22", handbook }
  expect ana.report("2026-08-01").contains("{due}  {qualifying}; from 2024-08-22{moved}\n")
}

// This tries README.md's advice.
test "an extra attempt and a waiver make up for a new pass that was ignored" {
  ana = Student { admitted: "2025-01-10", handbook: weekends_closed }
  remedy = ["2026-09-01 allow qualifier", "2026-09-01 waive qualifier mechanics"]
  report = ana.report("2027-01-08", retaken_on_monday[..] + remedy)
  expect report.starts_with("Ana: precandidate\n")
  expect report.contains("qualifier  passed on 2026-09-10")
}
