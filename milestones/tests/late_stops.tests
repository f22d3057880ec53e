// Which leaves and extensions the notes name as too late for a deadline.
import ../helpers { Student, qualified, timed_handbook }

test "late extensions are named first, and then the clock's late leaves in date order" {
  ana = Student { admitted: "2019-08-25" }
  entries = [
    qualified,
    "2025-03-01..2025-03-31 leave medical granted 2026-09-01",
    "2024-03-01..2024-03-31 leave parental granted 2026-09-01",
    "2023-03-01..2023-03-31 leave personal granted 2026-09-01",
    "2026-01-01..2026-01-31 extension time-limit granted 2026-09-01",
  ]

  report = ana.report("2027-01-08", entries)
  expect report.starts_with("Ana: dismissed on 2026-08-26") and not report.contains("personal")

  too_late = "was granted too late for time-limit's deadline of 2026-08-25"
  expect ana.notes("2027-01-08", entries).last_items(3) == [
    "2026-08-26 time-limit extension from 2026-01-01 {too_late}",
    "2026-08-26 time-limit parental leave from 2024-03-01 {too_late}",
    "2026-08-26 time-limit medical leave from 2025-03-01 {too_late}",
  ]
}

test "a late leave from before a deferral isn't named, though as an appeal it would move the run" {
  ana = Student { admitted: "2024-08-26" }
  deferral = "2026-06-01 defer qualifying to 2026-12-01"
  leave = "2026-01-01..2026-05-31 leave medical"
  late = ana.report("2027-01-08", [deferral, "{leave} granted 2026-12-02"])
  expect late.starts_with("Ana: dismissed on 2026-12-02") and not late.contains("leave")

  appealed = ana.report("2027-01-08", [deferral, leave])
  expect appealed.starts_with("Ana: precandidate\n")
  expect appealed.contains(
    "2027-01-24  qualifying  qualifier due, or dismissal; from 2024-08-26, plus 151 days of leave\n"
  )
}

test "an extension that began too late is named, whenever it was granted" {
  ana = Student { admitted: "2019-08-25" }
  grant = each("", "granted 2026-08-01", "granted 2026-09-01")
  report =
    ana.report("2026-10-01", [qualified, "2026-08-27..2027-02-25 extension time-limit {grant}"])
  expect report.starts_with("Ana: dismissed on 2026-08-26")
  expect report.ends_with(
    "2026-08-26  time-limit  extension from 2026-08-27 began too late "
      + "for time-limit's deadline of 2026-08-25\n"
  )
}

test "an extension that's only over its limit is said to be refused, and not late" {
  ana = Student { admitted: "2019-08-25" }
  entries = [
    qualified,
    "2023-01-01..2023-12-31 extension time-limit",
    "2027-08-26..2027-12-31 extension time-limit",
  ]

  report = ana.report("2027-10-01", entries)
  expect report.starts_with("Ana: dismissed on 2027-08-26")
  expect report.contains("(the rest refused, over the limit)") and not report.contains("too late")
}

test "an extension of two clocks is named for just the one that has run out, even for probation" {
  ana = Student { admitted: "2019-08-25" }
  entries = [qualified, "2022-09-01..2022-09-30 extension advancing time-limit"]
  expect not ana.report("2022-08-25", entries).contains("too late")

  report = ana.report("2022-08-26", entries)
  expect report.count("too late") == 1 and report.contains("advancing's deadline of 2022-08-25")
  expect report.contains("2026-09-24  time-limit")
}

test "a leave that was granted too late is named, from the day of its grant" {
  ana = Student { admitted: "2024-08-22" }
  spring = "2026-03-01..2026-05-31"
  report =
    ana.report(each("2026-08-25", "2027-01-08"), ["{spring} leave medical granted 2026-08-25"])
  expect report.starts_with("Ana: dismissed on 2026-08-23")
  expect report.ends_with(
    "2026-08-23  qualifying  medical leave from 2026-03-01 was granted too late "
      + "for qualifying's deadline of 2026-08-22\n"
  )
  expect not ana.report("2026-08-24", ["{spring} leave medical granted 2026-08-25"])
    .contains("leave")

  in_time = ana.report("2026-08-25", ["{spring} leave medical granted 2026-08-22"])
  expect in_time.contains("2026-11-22  qualifying") and not in_time.contains("Notes")
}

test "a late leave is named only if it covers a day of the run, or the day after it" {
  ana = Student { admitted: "2024-08-22" }
  (first, last, is_named) = each(
    ("2026-08-23", "2026-09-30", true),
    ("2026-08-24", "2026-09-30", false),
    ("2024-08-01", "2024-08-23", true),
    ("2024-08-01", "2024-08-22", false),
  )

  report = ana.report("2027-01-08", ["{first}..{last} leave medical granted 2026-08-25"])
  expect report.starts_with("Ana: dismissed on 2026-08-23")
  expect report.contains("medical leave from {first} was granted too late") == is_named
}

test "a late leave is named for probation too, but only for a clock that pauses for it" {
  events = [
    "2021-01-01..2021-01-31 leave medical granted 2021-09-02",
    "2021-02-01..2021-02-28 leave personal granted 2021-09-02",
  ]

  clock = "clock slow 2 years from admission to degree else dismissal\n  pauses for medical"
  ana = Student { admitted: "2020-09-01", handbook: "{timed_handbook}\n{clock}" }
  expect ana.report("2021-09-02", events).contains("plus 31 days of leave")
  expect ana.notes("2021-09-02", events) == [
    "2021-09-02 qualifying medical leave from 2021-01-01 was granted too late "
      + "for qualifying's deadline of 2021-09-01",
  ]
}

test "parts that ran out together share a note, even if the leave was in just one of their runs" {
  rules = """
    milestone lab
      parts steel soil wood
    closed 2021-05-31..2021-06-14
    clock fresh 30 days for parts of lab
      pauses for medical
    """

  (first, second) = each(("steel", "soil"), ("soil", "steel"))
  leave = each("2021-05-02", "2021-05-20")
  events = [
    "2021-05-01 exam lab {first}=pass",
    "2021-05-10 exam lab {second}=pass",
    "{leave} leave medical granted 2021-07-01",
  ]

  ana = Student { admitted: "2020-09-01", handbook: "{timed_handbook}\n{rules}" }
  expect ana.notes("2021-07-01", events).filter(note => note.contains("too late")) == [
    "2021-06-16 fresh medical leave from {leave} was granted too late "
      + "for fresh's deadline of 2021-06-15",
  ]
}

test "a leave is late for a deferred deadline only if it covers a day of the deferral's count" {
  ana = Student { admitted: "2020-09-01", handbook: timed_handbook }
  (last, is_named) = each(("2021-06-01", false), ("2021-06-02", true))
  events = [
    "2021-06-01 defer qualifying to 2021-12-01",
    "2021-05-01..{last} leave medical granted 2021-12-02",
  ]

  expect ana.report("2021-12-02", events).contains("too late") == is_named
}
