import ./helpers { plain_handbook }

const clocks = """
  clock qualifying 12 months from admission to qualifier else probation
    pauses for medical
    extends by 30 days
  clock limit 5 years from admission to degree else dismissal
    extends freely
  clock fixes 30 days for conditions of qualifier
  clock shelf 3 years for result of qualifier
  """

fn report_on(on: Str, events: [Str], more_clocks: Str = "") -> Text {
  records_text = "student Ana admitted 2020-09-01\n  {events.join("\n  ")}"
  department = Department.read("{plain_handbook}\n{clocks}\n{more_clocks}", records_text)
  text(department.standings(time.Date.parse(on) else panic("a test's date is valid"))[0])
}

test "the report shows what's open, how each deadline was counted and what didn't count" {
  events = [
    "2021-01-01..2021-01-10 leave medical",
    "2021-01-01..2021-02-14 extension qualifying",
    "2021-04-01 exam qualifier statics=fail",
    "2021-04-09 void qualifier 2021-04-01",
    "2021-10-01 exam qualifier statics=conditional dynamics=fail",
  ]

  expect report_on("2021-10-30", events) == """
    Ana: precandidate, on probation
      Controlling deadline: 2021-10-31, in 1 day (fixes: condition on qualifier statics due)
      May attempt now: qualifier (attempt 2 of 2, only dynamics)
      Milestones
        qualifier  statics conditional, dynamics owed; 1 attempt used; open
        proposal   needs qualifier first
        defense    needs qualifier first
      Deadlines
        2021-10-11  qualifying  MISSED: qualifier due, or probation; from 2020-09-01, plus 10 days of leave, plus 30 days of extension (the rest refused, over the limit)
        2021-10-31  fixes       condition on qualifier statics due; from 2021-10-01
        2025-09-01  limit       degree due, or dismissal; from 2020-09-01
      Notes
        2021-04-01  qualifier  voided on 2021-04-09, so no attempt was used

    """
}

test "an extension that runs on past the deadline isn't said to be just a few days over its limit" {
  // Of these 365 days, 30 are granted and 335 aren't.
  expect report_on("2021-09-01", ["2021-08-27..2022-08-26 extension qualifying"])
    .contains("plus 30 days of extension (the rest refused, over the limit)")
}

type DayOfYear = Int where 1 <= it <= 365

test "the report accounts for the whole of an extension, wherever it falls" (
  begins: DayOfYear,
  length: DayOfYear,
) {
  first = helpers.day("2020-09-01") + begins
  dates = "{calendar.date(first)}..{calendar.date(first + length - 1)}"
  granted = min(length, 30).with_noun("day", "days")
  rest = if length > 30 { " (the rest refused, over the limit)" } else { "" }
  expect report_on("2020-09-01", ["{dates} extension qualifying"])
    .contains("from 2020-09-01, plus {granted} of extension{rest}\n")
}

test "the report says why studies ended" {
  expect report_on("2025-09-02", []).starts_with("""
    Ana: dismissed on 2025-09-02, out of time on limit
      Controlling deadline: none
      May attempt now: nothing
    """)
}

test "the report words a deadline that's today, or that has no date" {
  expect report_on("2021-09-01", []).contains("Controlling deadline: 2021-09-01, today (qualifying")
  stopped = report_on("2021-09-01", ["2021-01-01.. leave medical", "2021-01-01.. extension limit"])
  expect stopped.starts_with("Ana: precandidate, on medical leave\n")
  expect stopped.contains("Controlling deadline: no date yet (limit)")
}

const qualified = "2021-05-01 exam qualifier statics=pass dynamics=pass"
const proposed = "2022-05-01 exam proposal pass"

fn headline_on(on: Str, events: [Str]) -> Text { report_on(on, events).lines()[0] }

test "the report's first line gives each status, and no leave once the studies have ended" {
  events = [
    qualified,
    proposed,
    "2022-06-01 adviser ito",
    "2022-06-01 committee kim",
    "2023-05-01 exam defense pass",
    "2023-06-01.. leave medical",
  ]

  expect headline_on("2020-08-31", events) == "Ana: not yet admitted"
  expect headline_on("2023-04-30", events) == "Ana: candidate"
  expect headline_on("2023-06-01", events) == "Ana: completed on 2023-05-01"
  expect headline_on("2024-05-02", events[..2]) == "Ana: candidacy lapsed"

  failed = ["2021-05-01 exam qualifier statics=fail", "2021-06-01 exam qualifier statics=fail"]
  expect headline_on("2021-06-01", failed)
    == "Ana: dismissed on 2021-06-01, out of attempts at qualifier"
}

test "the report says what's in a milestone's way, and gives no limit where there's none" {
  events = [qualified, proposed, "2022-06-01 adviser ito", "2022-06-01 committee kim"]
  expect report_on("2022-05-31", events)
    .contains("defense    committee needs 1 tenured adviser and 2 members\n")
  expect report_on("2022-06-01", events).contains("May attempt now: defense (attempt 1)\n")
  expect report_on("2022-06-01", events + ["2022-06-01 exam defense fail"])
    .contains("defense    owed; 1 attempt used; already sat today\n")
}

test "a condition on the last attempt warns of dismissal, and a stale result doesn't hide it" {
  events = [qualified, "2022-05-01 exam proposal fail", "2024-04-01 exam proposal conditional"]

  clock = "clock revisions 30 days for conditions of proposal"
  expect report_on("2024-05-02", events, clock).starts_with("Ana: dismissed on 2024-05-02")
  expect report_on("2024-05-01", events, clock).lines()[1]
    == "  Controlling deadline: 2024-05-01, today "
      + "(revisions: condition on proposal due, or dismissal)"
}

test "a part that would go stale with no attempts left warns of dismissal" {
  events = [
    "2021-05-01 exam qualifier statics=pass",
    "2021-06-01 exam qualifier dynamics=conditional",
  ]
  clock = "clock fresh 45 days for parts of qualifier"
  expect report_on("2021-05-31", events, clock).contains("(fresh: qualifier statics goes stale)")
  expect report_on("2021-06-01", events, clock)
    .contains("(fresh: qualifier statics goes stale, and dismissal follows)")
}

test "a deadline isn't called missed on its last day" {
  expect not report_on("2021-09-01", []).contains("MISSED")
  expect report_on("2021-09-02", []).contains("MISSED")
}

test "the report words each kind of note" {
  handbook = """
    leaves medical
    milestone q
      parts a b
    milestone thesis
    candidacy q
    clock fixes 10 days for conditions of q
    clock shelf 1 month for result of q
      pauses for medical
    clock limit 1 year from admission to degree else dismissal
    """

  events = """
    student Ana admitted 2021-01-01
      2021-01-10 exam q a=pass b=conditional
      2021-01-25 met q b
      2021-01-26 exam q a=pass
      2021-02-01 exam q a=fail b=pass
      2021-02-02 exam q b=pass
      2021-02-20..2021-03-10 leave medical
      2021-03-05 exam q a=pass b=pass
    """

  on = time.Date.parse("2022-02-01") else panic("that's a date")
  expect text(Department.read(handbook, events).standings(on)[0]).ends_with("""
      Notes
        2021-01-21  q b     condition not met in time (fixes, from 2021-01-10)
        2021-01-25  q b     not counted: no condition was open
        2021-01-26  q       not counted: none of its parts was owed
        2021-02-01  q a     mark ignored: this part wasn't owed
        2021-02-02  q       not counted: already passed
        2021-03-05  q       not counted: already passed
        2021-03-05  q       sat during a leave, which doesn't cancel it
        2021-03-21  q       went stale (shelf, from 2021-02-01, plus 19 days of leave)
        2022-01-02  degree  not reached in time (limit, from 2021-01-01)

    """)
}

test "a mistake says which text it's in" {
  expect Department.read("\nnonsense", "") fails InputError { source: :handbook, line: 2, .. }
  expect Department.read(plain_handbook, "nonsense") fails InputError {
    source: :records,
    line: 1,
    ..,
  }
}

// One of each kind of line that has dates, with a word for each list that may end it.
const dated_handbook = """
  leaves medical
  faculty ito 2000-01-01..2023-06-30 tenured
  faculty kim 2000-01-01..
  milestone q
    needs 1 tenured member during 2000-01-01..2023-06-30
  candidacy q
  closed 2020-12-24..2021-01-01
  closed weekends during 2021-02-01..2021-06-30
  clock limit 5 years from admission to degree else dismissal
    extends freely
  """

const dated_records = """
  student Ana de la Peña admitted 2020-09-01
    2020-09-01 adviser ito
    2020-09-01 committee kim
    2021-01-01..2021-01-31 leave medical
    2021-02-01.. extension limit
    2021-03-01..2021-03-31 leave medical granted 2021-04-01
    2021-04-02.. extension limit granted 2021-04-03
    2021-05-01 exam q conditional
    2021-06-01 met q
    2021-07-01 void q 2021-05-01
    2021-08-01 waive q
    2021-09-01 defer limit to 2026-01-01
  """

// Returns each way to mistype a line's dates: with a space inside them, with more dates after them
// or at the end, or with the line run into another like it.
fn slips_in_dates(line: Str) -> List<Text> {
  var slips = List<Text>()
  for dates in line.words().filter(word => calendar.read_span(word) is not none) {
    for at in 1..dates.size {
      slips.push(line.replace(dates, "{dates[..at]} {dates[at..]}"))
    }

    for more in ["2024-01-01", "2024-01-01..", "to 2024-01-01", "- 2024", "6/30/2024"] {
      slips.extend([line.replace(dates, "{dates} {more}"), "{line} {more}"])
    }

    slips.extend(["{line}{line}", "{line} {line}"])
  }

  slips
}

test "a slip in a line's dates is refused on that line, and never read as a name" {
  _ = Department.read(dated_handbook, dated_records)
  in_handbook = each(true, false)
  good = if in_handbook { dated_handbook } else { dated_records }
  for at, line in good.lines() {
    for slip in slips_in_dates(line) {
      bad = good.replace(line, slip)
      _ = Department.read(
        if in_handbook { bad } else { dated_handbook },
        if in_handbook { dated_records } else { bad },
      ) catch e {
        expect e.line == at + 1
        continue
      }

      panic("accepted: {slip}")
    }
  }
}

// Returns true if a student who passes some of milestones a, b and c is past one point and short of
// the other. A clock from admission shows whether a point has been reached, since it then stops.
fn can_be_between(rules: Str, from: Str, to: Str) -> Bool {
  if to == "admission" { return false }
  var probed = "{rules}\nclock to 1 day from admission to {to} else probation"
  if from != "admission" {
    probed.add("\nclock from 1 day from admission to {from} else probation")
  }

  on = time.Date.parse("2021-01-01") else panic("that's a date")
  ["", "a", "b", "c", "a b", "a c", "b c", "a b c"].any(passed => {
    exams = passed.words().map(name => "\n  {on} exam {name} pass").join("")
    standing = Department.read(probed, "student Ana admitted {on}{exams}").standings(on)[0]
    standing.deadlines.map(deadline => deadline.clock) == ["to"]
  })
}

fn accepts(rules: Str, purpose: Str) -> Bool {
  _ = Department.read("{rules}\nclock x 1 day {purpose}", "") catch _ { return false }
  true
}

test "a clock is accepted just when a student can be past its start and short of its end" {
  rules = """
    milestone a
    milestone b
      {each("", "after a")}
    milestone c
      {each("", "after a", "after b", "after a b")}
    candidacy {each("a", "c", "a b c")}
    """

  points = ["admission", "a", "b", "c", "candidacy", "degree"]
  for from in points {
    for to in points {
      can_run = can_be_between(rules, from, to)
      expect accepts(rules, "from {from} to {to} else dismissal") == can_run
      if from is not "a" | "b" | "c" { continue }
      expect accepts(rules, "for result of {from} until {to}") == can_run
      if to == "degree" { expect accepts(rules, "for result of {from}") == can_run }
    }
  }
}

fn notes_on(on: Str, events: [Str], more_clocks: Str = "") -> List<Text> {
  notes = report_on(on, events, more_clocks).cut_text("  Notes\n").1 else return []
  notes.lines().map(line => line.words().list().join(" "))
}

test "the notes say what each waiver did, or why it didn't count" {
  events = [
    "2020-08-31 waive qualifier",
    "2020-09-01 waive defense",
    "2021-01-01..2021-01-31 leave medical",
    "2021-01-02 waive qualifier statics",
    "2021-01-03 waive qualifier statics",
    "2021-01-04 waive qualifier statics dynamics",
    "2021-01-05 waive qualifier",
    "2021-05-01 exam proposal fail",
    "2021-06-01 exam proposal fail",
    "2021-06-02 waive proposal",
  ]

  expect notes_on("2021-07-01", events) == [
    "2020-08-31 qualifier waiver not counted: not yet admitted",
    "2020-09-01 defense waiver not counted: needs qualifier first",
    "2021-01-02 qualifier waiver of statics gave credit for statics",
    "2021-01-03 qualifier waiver of statics not counted: no such part was owed or conditional",
    "2021-01-04 qualifier waiver of statics and dynamics gave credit for dynamics",
    "2021-01-05 qualifier waiver not counted: already passed",
    "2021-06-02 proposal waiver not counted: studies ended",
  ]
}

test "the notes say what each extra attempt did, or why it didn't count" {
  events = [
    "2020-08-31 allow qualifier",
    "2020-09-01 allow proposal",
    "2021-05-01 allow qualifier",
    qualified,
    "2021-05-02 allow qualifier",
    "2021-05-02 allow proposal",
  ]

  expect report_on("2021-07-01", events).contains("May attempt now: proposal (attempt 1 of 4)")
  expect notes_on("2021-07-01", events) == [
    "2020-08-31 qualifier extra attempt not counted: not yet admitted",
    "2020-09-01 proposal extra attempt raised the limit to 3",
    "2021-05-01 qualifier extra attempt raised the limit to 3",
    "2021-05-02 qualifier extra attempt not counted: already passed",
    "2021-05-02 proposal extra attempt raised the limit to 4",
  ]

  // The qualifier has gone stale.
  expect report_on("2024-05-02", events).contains("May attempt now: qualifier (attempt 1 of 2)")
}

test "an extra attempt takes away the warning of dismissal, and the dismissal" {
  events = [
    "2021-04-01 exam qualifier statics=fail dynamics=pass",
    "2021-05-01 exam qualifier statics=conditional",
    "2021-05-10 allow qualifier",
  ]

  expect report_on("2021-05-09", events)
    .contains("condition on qualifier statics due, or dismissal)")
  expect report_on("2021-05-10", events).contains("condition on qualifier statics due)")
  expect report_on("2021-06-01", events).contains("qualifier (attempt 3 of 3, only statics)")
}

test "a limit can be raised as far as the largest number, and is refused after that" {
  handbook = "milestone q\n  attempts {Int.max_value() - 1}\ncandidacy q"
  once = "student A admitted 2020-09-01\n  2021-01-01 allow q"
  standing = Department.read(handbook, once).standings(calendar.date(helpers.day("2021-01-01")))[0]
  expect text(standing).contains("attempt 1 of {Int.max_value()}")
  expect Department.read(handbook, "{once}\n  2021-01-02 allow q") fails InputError { line: 3, .. }
}

test "the notes say what each deferral did, or why it didn't count" {
  events = [
    "2020-08-31 defer limit to 2030-01-01",
    "2020-09-01 defer limit to 2021-01-01",
    "2021-05-01 exam qualifier statics=conditional dynamics=conditional",
    "2021-04-30 defer fixes to 2021-08-01",
    "2021-05-01 defer fixes to 2021-06-15",
    "2021-05-31 defer fixes to 2021-06-30",
    "2021-07-01 defer fixes to 2021-08-01",
  ]

  lapsed = "condition not met in time (fixes, deferred on 2021-05-31 to 2021-06-30)"
  expect notes_on("2021-07-01", events) == [
    "2020-08-31 limit deferral to 2030-01-01 not counted: not yet admitted",
    "2020-09-01 limit deferral to 2021-01-01 gave at least that long for degree",
    "2021-04-30 fixes deferral to 2021-08-01 not counted: the clock wasn't running",
    "2021-05-01 fixes deferral to 2021-06-15 gave at least that long "
      + "for qualifier statics and qualifier dynamics",
    "2021-05-31 fixes deferral to 2021-06-30 gave at least that long "
      + "for qualifier statics and qualifier dynamics",
    "2021-07-01 qualifier statics {lapsed}",
    "2021-07-01 qualifier dynamics {lapsed}",
    "2021-07-01 fixes deferral to 2021-08-01 not counted: the clock wasn't running",
  ]
}

test "the latest count holds, and on a tie the older one" {
  tie = "2021-03-01 defer qualifying to 2021-09-01"
  expect report_on("2021-06-01", [tie]).contains("or probation; from 2020-09-01\n")

  events = [
    "2021-04-01 defer qualifying to 2021-12-01",
    "2021-05-01 defer qualifying to {each("2021-11-01", "2021-12-01")}",
  ]

  expect report_on("2021-06-01", events).contains("; deferred on 2021-04-01 to 2021-12-01\n")

  // The old count goes on, and this extension is all its own.
  overtaken = ["2021-04-01 defer qualifying to 2021-09-10", "2021-04-01.. extension qualifying"]
  expect report_on("2021-06-01", overtaken).contains("; from 2020-09-01, plus 30 days of extension")
}

test "a deferral ends probation until its own date, and a late extension is still named" {
  events = [
    "2021-09-10..2021-12-31 extension qualifying",
    "2021-10-01 defer qualifying to 2021-11-01",
  ]

  expect headline_on("2021-09-30", events) == "Ana: precandidate, on probation"
  expect headline_on("2021-10-01", events) == "Ana: precandidate"
  expect headline_on("2021-11-02", events) == "Ana: precandidate, on probation"
  expect report_on("2021-10-01", events).contains("began too late for qualifying's deadline")
}

test "each count takes just the stops that were granted by its own deadline" {
  deferral = "2021-08-01 defer qualifying to 2021-09-30"
  spring = "2021-01-01..2021-03-31 leave medical granted"
  expect report_on("2021-10-01", [deferral, "{spring} 2021-09-01"])
    .contains("2021-11-30  qualifying")
  expect report_on("2021-10-01", [deferral, "{spring} 2021-09-02"])
    .contains("2021-09-30  qualifying")

  autumn = "2021-09-21..2021-09-30 leave medical granted"
  expect report_on("2021-10-01", [deferral, "{autumn} 2021-09-30"])
    .contains("2021-10-10  qualifying")
  expect report_on("2021-10-01", [deferral, "{autumn} 2021-10-01"])
    .contains("2021-09-30  qualifying")
}

test "a late leave is named for probation too, but only for a clock that pauses for it" {
  events = [
    "2021-01-01..2021-01-31 leave medical granted 2021-09-02",
    "2021-02-01..2021-02-28 leave personal granted 2021-09-02",
  ]

  clock = "clock slow 2 years from admission to degree else dismissal\n  pauses for medical"
  expect report_on("2021-09-02", events, clock).contains("plus 31 days of leave")
  expect notes_on("2021-09-02", events, clock) == [
    "2021-09-02 qualifying medical leave from 2021-01-01 was granted too late "
      + "for qualifying's deadline of 2021-09-01",
  ]
}

test "parts that ran out together share a note, even if the leave was in just one of their runs" {
  rules = """
    milestone lab
      parts steel soil wood
    closed 2021-05-31..2021-06-14
    clock fresh 30 days for parts of lab
      pauses for medical
    """

  (first, second) = each(("steel", "soil"), ("soil", "steel"))
  leave = each("2021-05-02", "2021-05-20")
  events = [
    "2021-05-01 exam lab {first}=pass",
    "2021-05-10 exam lab {second}=pass",
    "{leave} leave medical granted 2021-07-01",
  ]

  expect notes_on("2021-07-01", events, rules).filter(note => note.contains("too late")) == [
    "2021-06-16 fresh medical leave from {leave} was granted too late "
      + "for fresh's deadline of 2021-06-15",
  ]
}

test "a leave is late for a deferred deadline only if it covers a day of the deferral's count" {
  (last, is_named) = each(("2021-06-01", false), ("2021-06-02", true))
  events = [
    "2021-06-01 defer qualifying to 2021-12-01",
    "2021-05-01..{last} leave medical granted 2021-12-02",
  ]

  expect report_on("2021-12-02", events).contains("too late") == is_named
}
