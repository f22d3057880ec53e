import ./helpers { plain_handbook }

const clocks = """
  clock qualifying 12 months from admission to qualifier else probation
    pauses for medical
    extends by 30 days
  clock limit 5 years from admission to degree else dismissal
    extends freely
  clock fixes 30 days for conditions of qualifier
  clock shelf 3 years for result of qualifier
  """

fn report_on(on: Str, events: [Str]) -> Text {
  records_text = "student Ana admitted 2020-09-01\n  {events.join("\n  ")}"
  department = Department.read("{plain_handbook}\n{clocks}", records_text)
  text(department.standings(time.Date.parse(on) else panic("a test's date is valid"))[0])
}

test "the report shows what's open, how each deadline was counted and what didn't count" {
  events = [
    "2021-01-01..2021-01-10 leave medical",
    "2021-01-01..2021-02-14 extension qualifying",
    "2021-04-01 exam qualifier statics=fail",
    "2021-04-09 void qualifier 2021-04-01",
    "2021-10-01 exam qualifier statics=conditional dynamics=fail",
  ]

  expect report_on("2021-10-30", events) == """
    Ana: precandidate, on probation
      Controlling deadline: 2021-10-31, in 1 day (fixes: condition on qualifier statics due)
      May attempt now: qualifier (attempt 2 of 2, only dynamics)
      Milestones
        qualifier  statics conditional, dynamics owed; 1 attempt used; open
        proposal   needs qualifier first
        defense    needs qualifier first
      Deadlines
        2021-10-11  qualifying  MISSED: qualifier due, or probation; from 2020-09-01, plus 10 days of leave, plus 30 days of extension (5 more refused, over the limit)
        2021-10-31  fixes       condition on qualifier statics due; from 2021-10-01
        2025-09-01  limit       degree due, or dismissal; from 2020-09-01
      Notes
        2021-04-01  qualifier  voided on 2021-04-09, so no attempt was used

    """
}

test "the report says why studies ended" {
  expect report_on("2025-09-02", []).starts_with("""
    Ana: dismissed on 2025-09-02, out of time on limit
      Controlling deadline: none
      May attempt now: nothing
    """)
}

test "the report words a deadline that's today, or that has no date" {
  expect report_on("2021-09-01", []).contains("Controlling deadline: 2021-09-01, today (qualifying")
  stopped = report_on("2021-09-01", ["2021-01-01.. leave medical", "2021-01-01.. extension limit"])
  expect stopped.starts_with("Ana: precandidate, on medical leave\n")
  expect stopped.contains("Controlling deadline: no date yet (limit)")
}

test "a mistake says which text it's in" {
  expect Department.read("\nnonsense", "") fails InputError { source: :handbook, line: 2, .. }
  expect Department.read(plain_handbook, "nonsense") fails InputError {
    source: :records,
    line: 1,
    ..,
  }
}
