// How a leave or an extension moves a deadline, and what its date of grant changes.
import ../helpers { Student, example_handbook, qualified }

const three_attempts = example_handbook.replace("design\n  attempts 2", "design\n  attempts 3")

// Two parts are passed, and then sat again a year and nine days later.
const sat_twice = [
  "2020-05-11 exam qualifier mechanics=pass dynamics=pass design=fail",
  "2021-05-20 exam qualifier mechanics=pass dynamics=pass",
]

test "an extension that begins the day after a deadline moves it, as far as its limit" {
  ana = Student { admitted: "2019-08-25" }
  entries = [qualified, "2026-08-26..2027-02-25 extension time-limit"]
  once = ana.report("2026-10-01", entries)
  expect once.starts_with("Ana: precandidate")
  expect once.contains("Controlling deadline: 2027-02-25, in 147 days (time-limit")
  expect once.contains("plus 184 days of extension\n")

  twice = ana.report("2026-10-01", entries + ["2027-02-26..2027-12-31 extension time-limit"])
  expect twice.contains("Controlling deadline: 2027-08-25")
  expect twice.contains("plus 365 days of extension (the rest refused, over the limit)")
}

test "a leave that begins the day after a deadline moves it to the leave's last day" {
  ana = Student { admitted: "2019-08-25" }
  leave = "2021-08-26..2021-12-15 leave medical"
  during = ana.report("2021-09-01", [leave])
  expect during.starts_with("Ana: precandidate, on medical leave\n")
  expect during.contains(
    "2021-12-15  qualifying  qualifier due, or dismissal; from 2019-08-25, plus 112 days of leave"
  )
  expect ana.report("2021-12-16", [leave]).starts_with("Ana: dismissed on 2021-12-16")
}

test "sitting the parts that a leave has kept good uses no attempt" {
  ana = Student { admitted: "2019-08-25", handbook: three_attempts }
  grant = each("", "granted 2021-01-01", "granted 2021-05-11")
  leave = "2021-01-01..2021-01-30 leave medical {grant}"
  report = ana.report("2021-06-01", sat_twice[..] + [leave])
  expect report.contains("May attempt now: qualifier (attempt 2 of 3, only design)")
  expect report.contains("2021-05-20  qualifier  not counted: none of its parts was owed")
  expect report.contains("2021-06-10  partial-pass  qualifier mechanics goes stale")
  expect report.contains("2021-06-10  partial-pass  qualifier dynamics goes stale")
}

test "a stop that's granted by the deadline counts from that day, and makes time for another" {
  ana = Student { admitted: "2019-08-25" }
  entries = [qualified, "2026-08-26..2027-02-25 extension time-limit granted 2026-08-25"]
  expect ana.report("2026-08-24", entries).contains("2026-08-25  time-limit")
  expect ana.report(each("2026-08-25", "2026-10-01"), entries).contains("2027-02-25  time-limit")

  leave = "2026-03-01..2026-03-10 leave medical granted 2026-09-15"
  expect ana.report("2026-10-01", entries + [leave]).contains("2027-03-07  time-limit")
}

test "stops that are granted the day after the deadline are too late, and can't help each other" {
  ana = Student { admitted: "2019-08-25" }
  late = "2026-08-26..2027-02-25 extension time-limit granted 2026-08-26"
  other = each("", "2026-03-01..2026-03-10 leave medical granted 2026-08-26")
  report = ana.report("2026-10-01", [qualified, late, other])
  expect report.starts_with("Ana: dismissed on 2026-08-26")
  expect report.contains(
    "extension from 2026-08-26 was granted too late for time-limit's deadline of 2026-08-25"
  )
}

test "a leave that's granted after parts went stale moves just the clocks that were still running" {
  ana = Student { admitted: "2019-08-25", handbook: three_attempts }
  leave = "2021-01-01..2021-01-30 leave medical granted 2021-05-25"
  report = ana.report("2021-06-01", sat_twice[..] + [leave])
  expect report.contains("2021-05-12  qualifier mechanics  went stale")
  expect report.contains("2021-05-12  qualifier dynamics   went stale")
  expect report.contains("May attempt now: qualifier (attempt 3 of 3, only design)")
  expect report.contains("2022-05-20  partial-pass  qualifier mechanics goes stale")
  expect report.contains("2022-05-20  partial-pass  qualifier dynamics goes stale")
  expect report.contains("Controlling deadline: 2021-09-24, in 115 days (qualifying")
  expect report.contains("qualifier due, or dismissal; from 2019-08-25, plus 30 days of leave")
}

test "a leave isn't shown until it's granted, and a late grant doesn't end probation" {
  ana = Student { admitted: "2019-08-25" }
  leave = "2022-08-01..2022-12-31 leave medical"
  late = [qualified, "{leave} granted 2022-09-01"]
  expect ana.report("2022-08-31", late).starts_with("Ana: precandidate, on probation\n")
  expect ana.report("2022-09-01", late)
    .starts_with("Ana: precandidate, on probation, on medical leave")
  expect ana.report("2022-09-01", [qualified, leave])
    .starts_with("Ana: precandidate, on medical leave")
}
