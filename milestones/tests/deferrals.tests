// Which runs a deferral reaches, how it's counted and what its note says.
import ../helpers { Student }

test "a deferral's note keeps its place in the day, and names the runs that start after it" {
  ana = Student { admitted: "2025-08-25" }
  entries = [
    "2026-01-12 exam qualifier mechanics=fail",
    "2026-05-11 exam qualifier mechanics=fail",
    "2026-06-01 allow qualifier",
    "2026-06-01 defer partial-pass to 2027-12-01",
    "2026-06-01 defer revisions to 2027-12-01",
    "2026-06-01 waive qualifier design",
    "2026-06-01 exam qualifier mechanics=pass dynamics=conditional design=pass",
  ]

  report = ana.report("2027-01-08", entries)
  expect report.starts_with("Ana: precandidate\n")
  expect report.contains("2027-12-01  partial-pass  qualifier mechanics goes stale")
  expect report.contains("2027-12-01  partial-pass  qualifier dynamics goes stale")
  expect ana.notes("2027-01-08", entries) == [
    "2026-06-01 qualifier extra attempt raised the limit to 3",
    "2026-06-01 partial-pass deferral to 2027-12-01 gave at least that long "
      + "for qualifier mechanics and qualifier dynamics",
    "2026-06-01 revisions deferral to 2027-12-01 not counted: the clock wasn't running",
    "2026-06-01 qualifier the dismissal of 2026-05-11 was lifted",
    "2026-06-01 qualifier waiver of design gave credit for design",
    "2026-06-01 qualifier design mark ignored: this part wasn't owed",
  ]
}

test "a deferral that was granted at an exam stops counting once that exam is voided" {
  ana = Student { admitted: "2025-08-25" }
  entries = [
    "2026-05-11 exam qualifier mechanics=pass dynamics=fail design=fail",
    "2026-05-11 defer partial-pass to 2027-12-01",
    "2026-06-02 void qualifier 2026-05-11",
  ]

  before = ana.report("2026-06-01", entries)
  expect before.contains("2027-12-01  partial-pass  qualifier mechanics goes stale")
  expect before.ends_with("gave at least that long for qualifier mechanics\n")

  expect not ana.report("2027-01-08", entries).cut_text("  Notes\n").0.contains("partial-pass")
  expect ana.notes("2027-01-08", entries) == [
    "2026-05-11 partial-pass deferral to 2027-12-01 not counted: the clock wasn't running",
    "2026-05-11 qualifier voided on 2026-06-02, so no attempt was used",
  ]
}
