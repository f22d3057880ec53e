// When an extra attempt counts, and how far it raises the limit.
import ../helpers { Student, mistake_in, timed_handbook }

test "the notes say what each extra attempt did, or why it didn't count" {
  ana = Student { admitted: "2020-09-01", handbook: timed_handbook }
  events = [
    "2020-08-31 allow qualifier",
    "2020-09-01 allow proposal",
    "2021-05-01 allow qualifier",
    "2021-05-01 exam qualifier statics=pass dynamics=pass",
    "2021-05-02 allow qualifier",
    "2021-05-02 allow proposal",
  ]

  expect ana.report("2021-07-01", events).contains("May attempt now: proposal (attempt 1 of 4)")
  expect ana.notes("2021-07-01", events) == [
    "2020-08-31 qualifier extra attempt not counted: not yet admitted",
    "2020-09-01 proposal extra attempt raised the limit to 3",
    "2021-05-01 qualifier extra attempt raised the limit to 3",
    "2021-05-02 qualifier extra attempt not counted: already passed",
    "2021-05-02 proposal extra attempt raised the limit to 4",
  ]

  // The qualifier has gone stale.
  expect ana.report("2024-05-02", events).contains("May attempt now: qualifier (attempt 1 of 2)")
}

test "an extra attempt takes away the warning of dismissal, and the dismissal" {
  ana = Student { admitted: "2020-09-01", handbook: timed_handbook }
  events = [
    "2021-04-01 exam qualifier statics=fail dynamics=pass",
    "2021-05-01 exam qualifier statics=conditional",
    "2021-05-10 allow qualifier",
  ]

  expect ana.report("2021-05-09", events)
    .contains("condition on qualifier statics due, or dismissal)")
  expect ana.report("2021-05-10", events).contains("condition on qualifier statics due)")
  expect ana.report("2021-06-01", events).contains("qualifier (attempt 3 of 3, only statics)")
}

test "a limit can be raised as far as the largest number, and is refused after that" {
  handbook = "milestone q\n  attempts {Int.max_value() - 1}\ncandidacy q"
  ana = Student { admitted: "2020-09-01", handbook }
  twice = ["2021-01-01 allow q", "2021-01-02 allow q"]
  expect ana.report("2021-01-01", twice[..1]).contains("attempt 1 of {Int.max_value()}")
  expect mistake_in(handbook, ana.records(twice)).starts_with("3: ")
}
