// Which mistake is reported, and on which line, when the example's files are changed.
import ../helpers { Student, example_handbook, mistake_in }
import ../milestones { Department, InputError }

test "an unknown quality comes before a clock that would never run, but after any other mistake" {
  senior = example_handbook.replace("needs 2 tenured members", "needs 2 senior members")
  unknown = "27: no appointment has the quality \"senior\""
  deposit = "clock deposit 6 months from defense to degree else dismissal"
  expect mistake_in(senior) == unknown
  expect mistake_in("{senior}{deposit}") == unknown
  expect mistake_in("{senior}closed fridays").starts_with("51: expected closed weekends")
}

test "a stray entry names the nearest commented-out student, after any mistake above it" {
  kim = "student Kim admitted 2025-08-25"
  below = """
    # student Lee admitted 2025-08-25
    # student Max admitted 2025-08-25
      2026-01-12 exam qualifier design=fail
    """

  expect mistake_in(example_handbook, "{kim}\n{below}")
    == "4: this entry's student is commented out, on line 3"
  expect mistake_in(example_handbook, "{kim}\n  2026-01-12 adviser okafur\n{below}")
    == "2: okafur isn't listed as faculty"
}

test "a no-break space doesn't give a commented-out student's exams to the one above" {
  space = each("\u{a0}", "\u{202f}", "\u{3000}")
  records = """
    student Kim admitted 2025-08-25
    #{space}student Lee admitted 2025-08-25
      2026-01-12 exam qualifier design=fail
      2026-05-11 exam qualifier design=fail
    """

  expect Department.read(example_handbook, records) fails InputError {
    source: :records,
    line: 3,
    ..,
  }
}

test "a petition that makes no sense is a mistake on its line" {
  ana = Student { admitted: "2024-08-26" }
  petition = each(
    "2026-02-02 waive qualifier statics",
    "2026-02-02 defer thesis to 2026-06-01",
    "2026-02-02 defer qualifying to 2026-02-02",
  )

  expect mistake_in(example_handbook, ana.records([petition])).starts_with("2: ")

  allow = "2026-02-02 allow qualifier"
  no_limit = example_handbook.replace("design\n  attempts 2", "design")
  expect ana.report("2027-01-08", [allow]) succeeds
  expect mistake_in(example_handbook, ana.records([allow, allow])).starts_with("3: ")
  expect mistake_in(no_limit, ana.records([allow])).starts_with("2: ")
}

test "a requirement for a quality that nobody has is a mistake on its line" {
  expect mistake_in(example_handbook.replace("needs 4 members", "needs 4 faculty members"))
    == "26: no appointment has the quality \"faculty\""
  expect mistake_in(example_handbook.replace("adviser\n  needs 3", "an adviser\n  needs 3"))
    == "19: no appointment has the quality \"an\""
}

test "a quality can be on an appointment that has ended" {
  expect mistake_in(example_handbook.replace("2015-01-05..", "2015-01-05..2020-01-01"))
    == "accepted"
}

test "a comma in a quality is a mistake on its faculty line" {
  qualities = each("tenured, outside", "outside, tenured", "tenured,outside", "tenured , outside")
  expect mistake_in(example_handbook.replace("tenured outside", qualities))
    .starts_with("10: expected a quality with no comma in it")
}
