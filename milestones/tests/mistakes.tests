// Which mistake is reported, and on which line, when the example's files are changed.
import ../helpers { example_handbook, mistake_in }

test "an unknown quality comes before a clock that would never run, but after any other mistake" {
  senior = example_handbook.replace("needs 2 tenured members", "needs 2 senior members")
  unknown = "27: no appointment has the quality \"senior\""
  deposit = "clock deposit 6 months from defense to degree else dismissal"
  expect mistake_in(senior) == unknown
  expect mistake_in("{senior}{deposit}") == unknown
  expect mistake_in("{senior}closed fridays").starts_with("51: expected closed weekends")
}

test "a stray entry names the nearest commented-out student, after any mistake above it" {
  kim = "student Kim admitted 2025-08-25"
  below = """
    # student Lee admitted 2025-08-25
    # student Max admitted 2025-08-25
      2026-01-12 exam qualifier design=fail
    """

  expect mistake_in(example_handbook, "{kim}\n{below}")
    == "4: this entry's student is commented out, on line 3"
  expect mistake_in(example_handbook, "{kim}\n  2026-01-12 adviser okafur\n{below}")
    == "2: okafur isn't listed as faculty"
}
