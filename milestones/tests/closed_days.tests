// How a deadline moves off a day when the graduate school is closed.
import ../helpers { Student, example_handbook, qualified }

const weekends_closed: Text = "{example_handbook}closed weekends\n"

test "the days of a move use up the limit on an extension that follows it" {
  ana = Student { admitted: "2019-08-22", handbook: weekends_closed }
  expect ana.report("2027-01-08", [qualified, "2026-08-25.. extension time-limit"]).contains(
    "2027-08-23  time-limit  degree due, or dismissal; from 2019-08-22, "
      + "plus 363 days of extension (the rest refused, over the limit), "
      + "moved from 2026-08-22 (closed)\n"
  )
}
