import ./calendar { Day, Span }
import ./milestones { Department }

pub fn day(text: Str) -> Day { calendar.read_day(text) else panic("a test's date is valid") }

pub fn span(text: Str) -> Span {
  calendar.read_span(text) else panic("a test's span is valid")
}

// A handbook with no clocks, to which a test adds its own.
pub const plain_handbook = """
  leaves medical personal
  faculty ito 2000-01-01.. tenured
  faculty kim 2000-01-01..
  faculty rao 2000-01-01..2023-06-30 tenured
  milestone qualifier
    parts statics dynamics
    attempts 2
  milestone proposal
    after qualifier
    attempts 2
  milestone defense
    after proposal
    needs tenured adviser
    needs 2 members
  candidacy proposal
  """

// The plain handbook, with a clock of most kinds.
pub const timed_handbook: Text = """
  {plain_handbook}
  clock qualifying 12 months from admission to qualifier else probation
    pauses for medical
    extends by 30 days
  clock limit 5 years from admission to degree else dismissal
    extends freely
  clock fixes 30 days for conditions of qualifier
  clock shelf 3 years for result of qualifier
  """

// A package can't embed a file from outside it, so this is a copy, which test/example.sh checks.
pub const example_handbook: Str = embed "tests/example_handbook.txt"

// The one student of a test, who's called Ana.
pub data Student { admitted: Str, handbook: Str = example_handbook }

// Returns the text of the records, in which the entries begin on line 2.
pub fn Student.records(self, entries: [Str]) -> Text {
  "student Ana admitted {@admitted}\n  {entries.join("\n  ")}"
}

pub fn Student.report(self, on: Str, entries: [Str] = []) -> Text {
  department = Department.read(@handbook, @records(entries))
  milestones.text(department.standings(calendar.date(day(on)))[0])
}

pub fn Student.headline(self, on: Str, entries: [Str]) -> Text { @report(on, entries).lines()[0] }

// Returns the report's notes, without the spaces that line them up.
pub fn Student.notes(self, on: Str, entries: [Str]) -> List<Text> {
  notes = @report(on, entries).cut_text("  Notes\n").1 else return []
  notes.lines().map(line => line.words().list().join(" "))
}

// Returns the first mistake as "LINE: MESSAGE", or "accepted". The line's number leaves out the
// `skipped` lines at the top.
pub fn mistake_in(handbook: Str, records: Str = "", skipped: Size = 0) -> Text {
  _ = Department.read(handbook, records) catch e {
    return "{(e.line else 0) - skipped}: {e.message}"
  }

  "accepted"
}

// This passes the example's qualifier, which is then good through 2026-05-10.
pub const qualified = "2021-05-10 exam qualifier mechanics=pass dynamics=pass design=pass"

// These make a candidate of a student who was admitted on 2020-08-24, under the example's handbook.
pub const reached_candidacy = [
  "2020-09-01 adviser okafor",
  "2020-09-01 committee brandt mehta tanaka",
  qualified,
  "2023-04-12 exam proposal pass",
]
