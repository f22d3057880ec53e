// Which leaves and extensions the notes name as too late for a deadline.
import ../helpers { Student, qualified }

test "late extensions are named first, and then the clock's late leaves in date order" {
  ana = Student { admitted: "2019-08-25" }
  entries = [
    qualified,
    "2025-03-01..2025-03-31 leave medical granted 2026-09-01",
    "2024-03-01..2024-03-31 leave parental granted 2026-09-01",
    "2023-03-01..2023-03-31 leave personal granted 2026-09-01",
    "2026-01-01..2026-01-31 extension time-limit granted 2026-09-01",
  ]

  report = ana.report("2027-01-08", entries)
  expect report.starts_with("Ana: dismissed on 2026-08-26") and not report.contains("personal")

  too_late = "was granted too late for time-limit's deadline of 2026-08-25"
  expect ana.notes("2027-01-08", entries).last_items(3) == [
    "2026-08-26 time-limit extension from 2026-01-01 {too_late}",
    "2026-08-26 time-limit parental leave from 2024-03-01 {too_late}",
    "2026-08-26 time-limit medical leave from 2025-03-01 {too_late}",
  ]
}

test "a late leave from before a deferral isn't named, though as an appeal it would move the run" {
  ana = Student { admitted: "2024-08-26" }
  deferral = "2026-06-01 defer qualifying to 2026-12-01"
  leave = "2026-01-01..2026-05-31 leave medical"
  late = ana.report("2027-01-08", [deferral, "{leave} granted 2026-12-02"])
  expect late.starts_with("Ana: dismissed on 2026-12-02") and not late.contains("leave")

  appealed = ana.report("2027-01-08", [deferral, leave])
  expect appealed.starts_with("Ana: precandidate\n")
  expect appealed.contains(
    "2027-01-24  qualifying  qualifier due, or dismissal; from 2024-08-26, plus 151 days of leave\n"
  )
}
