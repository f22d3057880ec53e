// Which runs a deferral reaches, how it's counted and what its note says.
import ../helpers { Student, reached_candidacy, timed_handbook }

test "a deferral's note keeps its place in the day, and names the runs that start after it" {
  ana = Student { admitted: "2025-08-25" }
  entries = [
    "2026-01-12 exam qualifier mechanics=fail",
    "2026-05-11 exam qualifier mechanics=fail",
    "2026-06-01 allow qualifier",
    "2026-06-01 defer partial-pass to 2027-12-01",
    "2026-06-01 defer revisions to 2027-12-01",
    "2026-06-01 waive qualifier design",
    "2026-06-01 exam qualifier mechanics=pass dynamics=conditional design=pass",
  ]

  report = ana.report("2027-01-08", entries)
  expect report.starts_with("Ana: precandidate\n")
  expect report.contains("2027-12-01  partial-pass  qualifier mechanics goes stale")
  expect report.contains("2027-12-01  partial-pass  qualifier dynamics goes stale")
  expect ana.notes("2027-01-08", entries) == [
    "2026-06-01 qualifier extra attempt raised the limit to 3",
    "2026-06-01 partial-pass deferral to 2027-12-01 gave at least that long "
      + "for qualifier mechanics and qualifier dynamics",
    "2026-06-01 revisions deferral to 2027-12-01 not counted: the clock wasn't running",
    "2026-06-01 qualifier the dismissal of 2026-05-11 was lifted",
    "2026-06-01 qualifier waiver of design gave credit for design",
    "2026-06-01 qualifier design mark ignored: this part wasn't owed",
  ]
}

test "a deferral that was granted at an exam stops counting once that exam is voided" {
  ana = Student { admitted: "2025-08-25" }
  entries = [
    "2026-05-11 exam qualifier mechanics=pass dynamics=fail design=fail",
    "2026-05-11 defer partial-pass to 2027-12-01",
    "2026-06-02 void qualifier 2026-05-11",
  ]

  before = ana.report("2026-06-01", entries)
  expect before.contains("2027-12-01  partial-pass  qualifier mechanics goes stale")
  expect before.ends_with("gave at least that long for qualifier mechanics\n")

  expect not ana.report("2027-01-08", entries).cut_text("  Notes\n").0.contains("partial-pass")
  expect ana.notes("2027-01-08", entries) == [
    "2026-05-11 partial-pass deferral to 2027-12-01 not counted: the clock wasn't running",
    "2026-05-11 qualifier voided on 2026-06-02, so no attempt was used",
  ]
}

test "a deferral to an earlier date leaves the deadline as it was" {
  ana = Student { admitted: "2024-08-26" }
  expect ana.report("2026-06-01", ["2026-05-01 defer qualifying to 2026-06-30"])
    .contains("2026-08-26  qualifying  qualifier due, or dismissal; from 2024-08-26\n")
}

test "a deferral keeps a result good, but doesn't bring back one that went stale" {
  ana = Student { admitted: "2020-08-24" }
  expect ana.report(
    "2027-01-07",
    reached_candidacy[..]
      + ["2026-12-10 exam defense pass", "2026-04-01 defer shelf-life to 2027-05-31"],
  ).starts_with("Ana: completed on 2026-12-10\n")

  late = ana.report(
    "2027-01-07",
    reached_candidacy[..]
      + ["2026-12-10 exam defense pass", "2026-05-11 defer shelf-life to 2027-05-31"],
  )
  expect late.starts_with("Ana: candidacy lapsed\n")
  expect late.contains("2026-05-11  shelf-life  deferral to 2027-05-31 not counted")
}

test "only an extension that begins after a deferral moves it, with a fresh limit" {
  ana = Student { admitted: "2020-08-24" }
  entries = [
    "2027-08-25..2028-08-23 extension time-limit",
    "2028-06-01 defer time-limit to 2028-12-15",
  ]

  deferred = "time-limit  degree due, or dismissal; deferred on 2028-06-01 to 2028-12-15"
  expect ana.report("2028-07-01", reached_candidacy[..] + entries)
    .contains("2028-12-15  {deferred}\n")
  expect ana.report(
    "2028-07-01",
    reached_candidacy[..] + entries + ["2028-10-01..2028-10-20 extension time-limit"],
  ).contains("2029-01-04  {deferred}, plus 20 days of extension\n")
}

test "a deferral that's granted at the exam counts, but not one from the day before" {
  ana = Student { admitted: "2024-08-26" }
  entries = [
    "2024-09-01 adviser okafor",
    "2024-09-01 committee tanaka brandt",
    "2025-05-12 exam qualifier mechanics=pass dynamics=pass design=pass",
    "2026-06-01 exam proposal conditional",
    "2026-11-02 met proposal",
  ]

  at_the_exam = entries[..] + ["2026-06-01 defer revisions to 2026-12-01"]
  report = ana.report("2027-01-08", at_the_exam)
  expect report.starts_with("Ana: candidate\n")
  expect report.contains("proposal   passed on 2026-11-02")
  expect report.ends_with("""
      Notes
        2026-06-01  revisions  deferral to 2026-12-01 gave at least that long for proposal

    """)
  expect ana.report("2026-06-01", at_the_exam).contains("2026-12-01  revisions")

  early = ana.report("2027-01-08", entries + ["2026-05-31 defer revisions to 2026-12-01"])
  expect early.contains("deferral to 2026-12-01 not counted: the clock wasn't running")
  expect early.contains("2026-08-31  proposal   condition not met in time")
}

test "a deferral has one note for an older run and one that starts on its day" {
  ana = Student { admitted: "2025-08-25" }
  report = ana.report("2027-01-08", [
    "2026-05-11 exam qualifier mechanics=pass dynamics=fail design=fail",
    "2026-08-17 allow qualifier",
    "2026-08-17 exam qualifier dynamics=pass design=fail",
    "2026-08-17 defer partial-pass to 2027-12-01",
  ])

  expect report.contains("Controlling deadline: 2027-08-25, in 229 days (qualifying")
  expect report.contains("2027-12-01  partial-pass  qualifier mechanics goes stale")
  expect report.contains("2027-12-01  partial-pass  qualifier dynamics goes stale")
  expect report.count("deferral to") == 1
  expect report.contains("gave at least that long for qualifier mechanics and qualifier dynamics\n")
}

test "the notes say what each deferral did, or why it didn't count" {
  ana = Student { admitted: "2020-09-01", handbook: timed_handbook }
  events = [
    "2020-08-31 defer limit to 2030-01-01",
    "2020-09-01 defer limit to 2021-01-01",
    "2021-05-01 exam qualifier statics=conditional dynamics=conditional",
    "2021-04-30 defer fixes to 2021-08-01",
    "2021-05-01 defer fixes to 2021-06-15",
    "2021-05-31 defer fixes to 2021-06-30",
    "2021-07-01 defer fixes to 2021-08-01",
  ]

  lapsed = "condition not met in time (fixes, deferred on 2021-05-31 to 2021-06-30)"
  expect ana.notes("2021-07-01", events) == [
    "2020-08-31 limit deferral to 2030-01-01 not counted: not yet admitted",
    "2020-09-01 limit deferral to 2021-01-01 gave at least that long for degree",
    "2021-04-30 fixes deferral to 2021-08-01 not counted: the clock wasn't running",
    "2021-05-01 fixes deferral to 2021-06-15 gave at least that long "
      + "for qualifier statics and qualifier dynamics",
    "2021-05-31 fixes deferral to 2021-06-30 gave at least that long "
      + "for qualifier statics and qualifier dynamics",
    "2021-07-01 qualifier statics {lapsed}",
    "2021-07-01 qualifier dynamics {lapsed}",
    "2021-07-01 fixes deferral to 2021-08-01 not counted: the clock wasn't running",
  ]
}

test "the latest count holds, and on a tie the older one" {
  ana = Student { admitted: "2020-09-01", handbook: timed_handbook }
  tie = "2021-03-01 defer qualifying to 2021-09-01"
  expect ana.report("2021-06-01", [tie]).contains("or probation; from 2020-09-01\n")

  events = [
    "2021-04-01 defer qualifying to 2021-12-01",
    "2021-05-01 defer qualifying to {each("2021-11-01", "2021-12-01")}",
  ]

  expect ana.report("2021-06-01", events).contains("; deferred on 2021-04-01 to 2021-12-01\n")

  // The old count goes on, and this extension is all its own.
  overtaken = ["2021-04-01 defer qualifying to 2021-09-10", "2021-04-01.. extension qualifying"]
  expect ana.report("2021-06-01", overtaken)
    .contains("; from 2020-09-01, plus 30 days of extension")
}

test "a deferral ends probation until its own date, and a late extension is still named" {
  ana = Student { admitted: "2020-09-01", handbook: timed_handbook }
  events = [
    "2021-09-10..2021-12-31 extension qualifying",
    "2021-10-01 defer qualifying to 2021-11-01",
  ]

  expect ana.headline("2021-09-30", events) == "Ana: precandidate, on probation"
  expect ana.headline("2021-10-01", events) == "Ana: precandidate"
  expect ana.headline("2021-11-02", events) == "Ana: precandidate, on probation"
  expect ana.report("2021-10-01", events).contains("began too late for qualifying's deadline")
}

test "each count takes just the stops that were granted by its own deadline" {
  ana = Student { admitted: "2020-09-01", handbook: timed_handbook }
  deferral = "2021-08-01 defer qualifying to 2021-09-30"
  spring = "2021-01-01..2021-03-31 leave medical granted"
  expect ana.report("2021-10-01", [deferral, "{spring} 2021-09-01"])
    .contains("2021-11-30  qualifying")
  expect ana.report("2021-10-01", [deferral, "{spring} 2021-09-02"])
    .contains("2021-09-30  qualifying")

  autumn = "2021-09-21..2021-09-30 leave medical granted"
  expect ana.report("2021-10-01", [deferral, "{autumn} 2021-09-30"])
    .contains("2021-10-10  qualifying")
  expect ana.report("2021-10-01", [deferral, "{autumn} 2021-10-01"])
    .contains("2021-09-30  qualifying")
}
