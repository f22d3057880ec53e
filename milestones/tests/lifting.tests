// When an extra attempt or a deferral lifts a dismissal, and what has run out by then.
import ../helpers { Student }

const out_of_attempts = [
  "2025-05-12 exam qualifier mechanics=pass dynamics=pass design=fail",
  "2026-01-12 exam qualifier design=fail",
  "2026-01-26 exam qualifier design=pass",
]

test "an extra attempt lifts a dismissal, and an exam that was sat in it stays uncounted" {
  ana = Student { admitted: "2024-08-26" }
  entries = out_of_attempts[..] + ["2026-02-02 allow qualifier"]
  expect ana.report("2026-02-01", entries).starts_with("Ana: dismissed on 2026-01-12")

  report = ana.report("2026-02-02", entries)
  expect report.starts_with("""
    Ana: precandidate
      Controlling deadline: 2026-05-12, in 99 days (partial-pass: qualifier mechanics goes stale)
      May attempt now: qualifier (attempt 3 of 3, only design)
    """)
  expect report.ends_with("""
      Notes
        2026-01-26  qualifier  not counted: studies ended
        2026-02-02  qualifier  extra attempt raised the limit to 3
        2026-02-02  qualifier  the dismissal of 2026-01-12 was lifted

    """)
}

test "parts whose deadline went by during a dismissal go stale, unless they're deferred" {
  ana = Student { admitted: "2024-08-26" }
  entries = out_of_attempts[..] + ["2026-06-01 allow qualifier"]
  stale = ana.report("2026-06-01", entries)
  expect stale.contains("2026-05-13  qualifier mechanics  went stale")
  expect stale.contains("2026-05-13  qualifier dynamics   went stale")
  expect stale.contains("May attempt now: qualifier (attempt 3 of 3)\n")

  kept = ana.report("2026-06-01", entries + ["2026-06-01 defer partial-pass to 2026-08-20"])
  expect kept.contains("May attempt now: qualifier (attempt 3 of 3, only design)")
  expect kept.contains("2026-08-20  partial-pass  qualifier mechanics goes stale")
  expect kept.contains("2026-08-20  partial-pass  qualifier dynamics goes stale")
}

test "a dismissal clock that went by during a dismissal dismisses again, unless it's deferred" {
  ana = Student { admitted: "2024-08-26" }
  entries = out_of_attempts[..] + ["2026-09-15 allow qualifier"]
  expect ana.report("2026-09-15", entries)
    .starts_with("Ana: dismissed on 2026-08-27, out of time on qualifying\n")
  expect ana.report("2026-09-15", entries + ["2026-09-15 defer qualifying to 2027-01-31"])
    .starts_with("""
      Ana: precandidate
        Controlling deadline: 2027-01-31, in 138 days (qualifying: qualifier due, or dismissal)
        May attempt now: qualifier (attempt 3 of 3)

      """)
}

test "a deferral lifts a dismissal for time, and a leave moves it by just its later days" {
  ana = Student { admitted: "2024-08-26" }
  deferral = "2026-09-15 defer qualifying to 2027-01-31"
  expect ana.report("2026-09-14", [deferral]).starts_with("Ana: dismissed on 2026-08-27")
  expect ana.report("2026-10-01", [deferral]).starts_with("Ana: precandidate\n")

  report = ana.report("2026-10-01", [deferral, "2026-09-06..2026-09-25 leave medical"])
  expect report.contains(
    "2027-02-10  qualifying  qualifier due, or dismissal; "
      + "deferred on 2026-09-15 to 2027-01-31, plus 10 days of leave\n"
  )
  expect report.contains("2027-09-15  advancing")
}
