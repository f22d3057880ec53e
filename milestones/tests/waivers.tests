// What a waiver gives credit for, and what it needs.
import ../helpers { Student, reached_candidacy, timed_handbook }

test "a waived part isn't offered and doesn't age, but its milestone's result does" {
  ana = Student { admitted: "2024-08-26" }
  waiver = "2024-08-26 waive qualifier mechanics"
  waived = ana.report("2026-01-07", [waiver])
  expect waived.contains("qualifier  mechanics waived, dynamics owed, design owed; open\n")
  expect waived.contains("May attempt now: qualifier (attempt 1 of 2, only dynamics and design)")
  expect waived.contains("Controlling deadline: 2026-08-26, in 231 days (qualifying")
  expect not waived.contains("partial-pass")

  passed = ana.report("2026-06-01", [waiver, "2026-05-11 exam qualifier dynamics=pass design=pass"])
  expect passed.contains("qualifier  passed on 2026-05-11")
  expect passed.contains("2031-05-11  shelf-life")
}

test "a waiver needs the prerequisites, but no committee" {
  ana = Student { admitted: "2024-08-26" }
  proposal = "2024-08-26 waive proposal"
  expect ana.report("2024-09-01", [proposal])
    .ends_with("2024-08-26  proposal  waiver not counted: needs qualifier first\n")

  both = ana.report("2024-09-01", [proposal, "2024-08-26 waive qualifier"])
  expect both.starts_with("Ana: candidate\n")
  expect both.contains("Controlling deadline: 2029-08-26, in 1,820 days (shelf-life")
}

test "waiving a stale result doesn't make an earlier exam count" {
  ana = Student { admitted: "2020-08-24" }
  report = ana.report(
    "2027-01-07",
    reached_candidacy[..] + ["2026-12-10 exam defense pass", "2026-12-15 waive qualifier"],
  )
  expect report.starts_with("Ana: candidate\n")
  expect report.contains("2031-12-15  shelf-life")
  expect report.contains("2026-12-10  defense    not counted: needs qualifier first")
  expect report.contains("May attempt now: defense (attempt 1 of 2)")
}

// This tries README.md's advice.
test "a waiver that's dated at a voided sitting keeps its passes" {
  ana = Student { admitted: "2024-08-26" }
  entries = [
    "2025-05-12 exam qualifier mechanics=pass dynamics=fail design=pass",
    "2026-01-12 exam qualifier dynamics=pass",
    "2026-12-01 void qualifier 2025-05-12",
  ]

  expect ana.report("2027-01-08", entries).starts_with("Ana: dismissed on 2026-08-27")
  expect ana.report("2027-01-08", entries + ["2025-05-12 waive qualifier mechanics design"])
    .contains("qualifier  passed on 2026-01-12")
}

test "the notes say what each waiver did, or why it didn't count" {
  ana = Student { admitted: "2020-09-01", handbook: timed_handbook }
  events = [
    "2020-08-31 waive qualifier",
    "2020-09-01 waive defense",
    "2021-01-01..2021-01-31 leave medical",
    "2021-01-02 waive qualifier statics",
    "2021-01-03 waive qualifier statics",
    "2021-01-04 waive qualifier statics dynamics",
    "2021-01-05 waive qualifier",
    "2021-05-01 exam proposal fail",
    "2021-06-01 exam proposal fail",
    "2021-06-02 waive proposal",
  ]

  expect ana.notes("2021-07-01", events) == [
    "2020-08-31 qualifier waiver not counted: not yet admitted",
    "2020-09-01 defense waiver not counted: needs qualifier first",
    "2021-01-02 qualifier waiver of statics gave credit for statics",
    "2021-01-03 qualifier waiver of statics not counted: no such part was owed or conditional",
    "2021-01-04 qualifier waiver of statics and dynamics gave credit for dynamics",
    "2021-01-05 qualifier waiver not counted: already passed",
    "2021-06-02 proposal waiver not counted: studies ended",
  ]
}
