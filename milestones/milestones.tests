import ./helpers { plain_handbook }

test "a mistake says which text it's in" {
  expect Department.read("\nnonsense", "") fails InputError { source: :handbook, line: 2, .. }
  expect Department.read(plain_handbook, "nonsense") fails InputError {
    source: :records,
    line: 1,
    ..,
  }
}

// One of each kind of line that has dates, with a word for each list that may end it.
const dated_handbook = """
  leaves medical
  faculty ito 2000-01-01..2023-06-30 tenured
  faculty kim 2000-01-01..
  milestone q
    needs 1 tenured member during 2000-01-01..2023-06-30
  candidacy q
  closed 2020-12-24..2021-01-01
  closed weekends during 2021-02-01..2021-06-30
  clock limit 5 years from admission to degree else dismissal
    extends freely
  """

const dated_records = """
  student Ana de la Peña admitted 2020-09-01
    2020-09-01 adviser ito
    2020-09-01 committee kim
    2021-01-01..2021-01-31 leave medical
    2021-02-01.. extension limit
    2021-03-01..2021-03-31 leave medical granted 2021-04-01
    2021-04-02.. extension limit granted 2021-04-03
    2021-05-01 exam q conditional
    2021-06-01 met q
    2021-07-01 void q 2021-05-01
    2021-08-01 waive q
    2021-09-01 defer limit to 2026-01-01
  """

// Returns each way to mistype a line's dates: with a space inside them, with more dates after them
// or at the end, or with the line run into another like it.
fn slips_in_dates(line: Str) -> List<Text> {
  var slips = List<Text>()
  for dates in line.words().filter(word => calendar.read_span(word) is not none) {
    for at in 1..dates.size {
      slips.push(line.replace(dates, "{dates[..at]} {dates[at..]}"))
    }

    for more in ["2024-01-01", "2024-01-01..", "to 2024-01-01", "- 2024", "6/30/2024"] {
      slips.extend([line.replace(dates, "{dates} {more}"), "{line} {more}"])
    }

    slips.extend(["{line}{line}", "{line} {line}"])
  }

  slips
}

test "a slip in a line's dates is refused on that line, and never read as a name" {
  _ = Department.read(dated_handbook, dated_records)
  in_handbook = each(true, false)
  good = if in_handbook { dated_handbook } else { dated_records }
  for at, line in good.lines() {
    for slip in slips_in_dates(line) {
      bad = good.replace(line, slip)
      _ = Department.read(
        if in_handbook { bad } else { dated_handbook },
        if in_handbook { dated_records } else { bad },
      ) catch e {
        expect e.line == at + 1
        continue
      }

      panic("accepted: {slip}")
    }
  }
}

// Returns true if a student who passes some of milestones a, b and c is past one point and short of
// the other. A clock from admission shows whether a point has been reached, since it then stops.
fn can_be_between(rules: Str, from: Str, to: Str) -> Bool {
  if to == "admission" { return false }
  var probed = "{rules}\nclock to 1 day from admission to {to} else probation"
  if from != "admission" {
    probed.add("\nclock from 1 day from admission to {from} else probation")
  }

  on = time.Date.parse("2021-01-01") else panic("that's a date")
  ["", "a", "b", "c", "a b", "a c", "b c", "a b c"].any(passed => {
    exams = passed.words().map(name => "\n  {on} exam {name} pass").join("")
    standing = Department.read(probed, "student Ana admitted {on}{exams}").standings(on)[0]
    standing.deadlines.map(deadline => deadline.clock) == ["to"]
  })
}

fn accepts(rules: Str, purpose: Str) -> Bool {
  _ = Department.read("{rules}\nclock x 1 day {purpose}", "") catch _ { return false }
  true
}

test "a clock is accepted just when a student can be past its start and short of its end" {
  rules = """
    milestone a
    milestone b
      {each("", "after a")}
    milestone c
      {each("", "after a", "after b", "after a b")}
    candidacy {each("a", "c", "a b c")}
    """

  points = ["admission", "a", "b", "c", "candidacy", "degree"]
  for from in points {
    for to in points {
      can_run = can_be_between(rules, from, to)
      expect accepts(rules, "from {from} to {to} else dismissal") == can_run
      if from is not "a" | "b" | "c" { continue }
      expect accepts(rules, "for result of {from} until {to}") == can_run
      if to == "degree" { expect accepts(rules, "for result of {from}") == can_run }
    }
  }
}
