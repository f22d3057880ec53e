import unicode
import ./helpers { day, plain_handbook, span }

const rules: Text = """
  {plain_handbook}
  clock fixed 9 years from admission to degree else dismissal
  clock limit 7 years from admission to degree else probation
    extends freely
  """

fn read_text(text: Str) -> List<Student> { read_students(text, Handbook.read(rules)) }

fn record_of(events: [Str]) -> Text {
  "student Ana de la Peña admitted 2020-09-01\n  {events.join("\n  ")}"
}

fn ana(events: [Str]) -> Student { read_text(record_of(events))[0] }
fn mistake_among(events: [Str]) -> Text { helpers.mistake_in(rules, record_of(events)) }

expect read_text("# Nobody yet.").is_empty()
expect ana([]) == Student { name: "Ana de la Peña", admitted: day("2020-09-01") }

test "advisers and committees come and go" {
  changes = ana([
    "2021-01-01 adviser ito",
    "2021-01-01 committee kim rao",
    "2022-01-01 adviser none",
  ]).changes
  expect changes.committee_on(day("2021-12-31")).adviser == "ito"
  expect changes.committee_on(day("2022-01-01"))
    == committee.Committee { adviser: none, members: ["kim", "rao"] }
}

test "leaves and extensions are for spans of days" {
  student = ana(["2021-01-01..2021-03-31 leave medical", "2021-02-01.. extension limit"])
  expect student.time_off.leaves
    == [Leave { kind: "medical", during: span("2021-01-01..2021-03-31") }]
  expect student.time_off.extensions.map(each => (Int(each.clock), each.during))
    == [(1, span("2021-02-01.."))]
}

test "a stop may end with a date of grant, before, during or after its days" {
  date = each("2020-01-01", "2021-01-15", "2022-01-01")
  time_off = ana([
    "2021-01-01..2021-01-30 leave medical granted {date}",
    "2021-01-01..2021-01-30 extension limit granted {date}",
  ]).time_off
  expect time_off.leaves.map(each => each.granted) == [day(date)]
  expect time_off.extensions.map(each => each.granted) == [day(date)]
}

test "a grant takes one date, at the end of a stop" {
  line = each(
    "2021-01-01..2021-01-30 leave medical granted",
    "2021-01-01..2021-01-30 leave medical granted 2021-02-30",
    "2021-01-01..2021-01-30 leave medical granted 2021-02-01..2021-02-05",
    "2021-01-01 leave granted 2021-02-01",
    "2021-01-01 extension limit granted",
    "2021-01-01 extension granted 2021-02-01",
    "2021-01-01 extension granted 2021-02-01 limit",
    "2021-01-01 extension limit granted 2021-02-01 granted 2021-02-01",
    "2021-01-01 adviser ito granted 2021-02-01",
  )

  expect mistake_among([line]).starts_with("2: ")
}

test "a clock can be called granted" {
  clock = "clock granted 1 year from admission to degree else probation\n  extends freely"
  handbook = Handbook.read("{rules}\n{clock}")
  (ending, granted) = each(("", none), ("granted 2021-02-01", some(day("2021-02-01"))))
  names = each("granted limit", "limit granted")
  text = "student A admitted 2020-09-01\n  2021-01-01 extension {names} {ending}"
  expect read_students(text, handbook)[0].time_off.extensions.map(each => each.granted)
    == [granted, granted]
}

test "a sitting has a mark for each part that was sat, and its void may come first" {
  student = ana([
    "2021-07-01 void qualifier 2021-05-01",
    "2021-05-01 exam qualifier dynamics=fail statics=conditional",
    "2021-06-01 exam qualifier dynamics=pass",
    "2021-06-01 exam proposal pass",
  ])

  expect student.sittings.values() == [
    Sitting { marks: [:conditional, :failed], voided_on: day("2021-07-01") },
    Sitting { marks: [none, :passed] },
    Sitting { marks: [:passed] },
  ]
}

test "a condition names its part, unless there's only one" {
  student = ana(["2021-07-01 met qualifier dynamics", "2021-08-01 met proposal"])
  expect student.conditions_met.map(met => (Int(met.milestone), met.part)) == [(0, 1), (1, 0)]
}

test "names that the handbook doesn't have are refused" {
  expect mistake_among(["2021-01-01 adviser lee"]) == "2: lee isn't listed as faculty"
  expect mistake_among(["2021-01-01 leave jury"]) == "2: no leave called jury has been declared"
  expect mistake_among(["2021-01-01 extension x"]) == "2: no clock called x has been declared"
  expect mistake_among(["2021-01-01 extension limit fixed"]) == "2: fixed can't be extended"
  expect mistake_among(["2021-01-01 exam x pass"]) == "2: no milestone called x has been declared"
  expect mistake_among(["2021-01-01 met qualifier x"]) == "2: qualifier has no part called x"
  expect mistake_among(["2021-01-01 exam proposal ok"])
    == "2: expected pass, conditional or fail, but found ok"
  expect mistake_among(["2021-01-01 graduated"]).starts_with("2: expected a date, and then")
}

test "lines that could mean two things are refused" {
  sitting = "2021-05-01 exam proposal fail"
  void = "2021-06-01 void proposal 2021-05-01"
  expect mistake_among(["2021-05-01 exam qualifier pass"])
    == "2: say which part of qualifier: statics, dynamics"
  expect mistake_among(["2021-05-01 exam proposal pass fail"]) == "2: proposal has two marks"
  expect mistake_among([sitting, sitting]) == "3: proposal already has a sitting that day"
  expect mistake_among([void]) == "2: proposal has no sitting on 2021-05-01"
  expect mistake_among([sitting, void, void]) == "4: that sitting is already voided"
  expect mistake_among([sitting, "2021-04-30 void proposal 2021-05-01"])
    == "3: a sitting can't be voided before it's held"
  expect mistake_among(["2021-01-01 adviser ito", "2021-01-01 adviser kim"])
    == "3: the adviser already changes that day"
  expect mistake_among(["2021-01-01 committee ito", "2021-01-01 committee none"])
    == "3: the committee already changes that day"
}

test "a student needs a name of their own, and a date of admission" {
  expect read_text(
    "student A admitted 2020-09-01\nstudent A admitted 2021-09-01"
  ) fails lines.Mistake { line: 2, .. }
  head = each("student", "student admitted 2020-09-01", "student A B C", "2021-01-01 adviser ito")
  expect read_text(head) fails lines.Mistake { line: 1, .. }
}

// The same entries under each student would also contradict each other, if they were run together.
const three_students = [
  "student A admitted 2020-09-01",
  "  2021-01-01 leave medical",
  "student B de la Peña admitted 2021-09-01  # transferred",
  "  2022-01-01 leave personal",
  "\t2022-02-01 adviser ito",
  "student C admitted 2022-09-01",
  "  2022-02-01 adviser ito",
]

test "whichever lines are commented out, an entry is its own student's or is refused" {
  marker = each("#", "# ", "#\t", "## ", "# # ")
  var text = "", records = List<Text>(), has_student = false, first_stray: Int? = none
  for at, line in three_students {
    is_kept = each(true, false)
    text.add("{if is_kept { "" } else { marker }}{line}\n# a remark\n\n")
    if line.starts_with("student") {
      has_student = is_kept
      if is_kept { records.push(line) }
    } else if is_kept and has_student {
      records[records.size - 1].add("\n{line}")
    } else if is_kept and first_stray is none {
      first_stray = 3 * at + 1
    }
  }

  students = read_text(text) catch e {
    expect first_stray is not none and e.line == first_stray
    return
  }

  expect first_stray is none and students == records.flat_map(record => read_text(record))
}

// Returns all of Unicode's space separators, a tab, and its two spaces that have no width.
fn every_space() -> List<Text> {
  var spaces: List<Text> = ["\t", "\u{200b}", "\u{feff}"]
  for code in 0..=0x10ffff {
    if Char.of(u32(code)) is some(c) and unicode.category(c).label == "Zs" { spaces.push("{c}") }
  }

  spaces
}

test "in an unindented comment, any kind of space counts as a plain one, wherever it is" {
  spaces = every_space()
  expect spaces.size == 20

  refused = "3: this entry's student is commented out, on line 2"
  (comment, expected) = each(
    ("# # student B de la Peña admitted 2021-09-01 # left", refused),
    ("#  student B  admitted 2021-09-01 ", refused),
    ("# student   admitted 2021-09-01", "accepted"),
    ("# see # student B admitted 2021-09-01", "accepted"),
  )

  for space in spaces {
    var variants: List<Text> = [comment.replace(" ", space)]
    for at, byte in comment.bytes {
      if byte == ' ' { variants.push("{comment[..at]}{space}{comment[at + 1..]}") }
    }

    for variant in variants {
      text = "student A admitted 2020-09-01\n{variant}\n  2021-01-01 leave medical"
      expect helpers.mistake_in(rules, text) == expected
    }
  }
}

test "a comment that's indented, or isn't a whole student line, changes nothing" {
  comment = each(
    "#",
    "# student asked for more time",
    "# student was admitted late",
    "# student admitted 2021-09-01",
    "# student B admitted 2021-02-30",
    "# student B admitted 2021-09-01 too",
    "# see student B admitted 2021-09-01",
    "# see # student B admitted 2021-09-01",
    "  # student B admitted 2021-09-01",
  )

  (head, entry) = ("student A admitted 2020-09-01", "  2021-01-01 leave medical")
  expect read_text("{head} {comment}\n{comment}\n{entry}") == read_text("{head}\n{entry}")
}

test "in the handbook, a comment that reads as a student changes nothing" {
  text = "milestone q\n# student B admitted 2021-09-01\n  attempts 2\ncandidacy q"
  expect Handbook.read(text).milestones[0].attempt_limit == 2
}

test "a petition is refused for an unknown name, or if that day has one like it" {
  expect mistake_among(["2021-01-01 waive x"]) == "2: no milestone called x has been declared"
  expect mistake_among(["2021-01-01 waive qualifier statics x"])
    == "2: qualifier has no part called x"
  expect mistake_among([
    "2021-01-01 waive qualifier statics",
    "2021-01-01 waive qualifier dynamics",
  ]) == "3: there's already a line to waive qualifier that day"
  expect mistake_among(["2021-01-01 allow x"]) == "2: no milestone called x has been declared"
  expect mistake_among(["2021-01-01 allow defense"]) == "2: defense has no limit on attempts"
  expect mistake_among(["2021-01-01 allow proposal", "2021-01-01 allow proposal"])
    == "3: there's already a line to allow proposal that day"
  expect mistake_among(["2021-01-01 defer x to 2022-01-01"])
    == "2: no clock called x has been declared"
  expect mistake_among([
    "2021-01-01 defer fixed to 2022-01-01",
    "2021-01-01 defer fixed to 2023-01-01",
  ]) == "3: there's already a line to defer fixed that day"
}

test "a deferral's new date is after its own" {
  expect mistake_among(["2021-01-02 defer fixed to {each("2021-01-01", "2021-01-02")}"])
    == "2: a deferral's new date has to be after the day it's granted"
  expect mistake_among(["2021-01-02 defer fixed to 2021-01-03"]) == "accepted"
}

test "petitions of different kinds, subjects or days don't clash" {
  petitions = [
    "2021-01-01 waive qualifier",
    "2021-01-02 waive qualifier",
    "2021-01-01 waive proposal",
    "2021-01-01 allow proposal",
    "2021-01-02 allow proposal",
    "2021-01-01 allow qualifier",
    "2021-01-01 defer fixed to 2022-01-01",
    "2021-01-02 defer fixed to 2022-01-01",
    "2021-01-01 defer limit to 2022-01-01",
  ]

  expect ana(petitions).petitions.size == petitions.size
}
