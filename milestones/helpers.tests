import ./calendar { Day, Span }

pub fn day(text: Str) -> Day { calendar.read_day(text) else panic("a test's date is valid") }

pub fn span(text: Str) -> Span {
  calendar.read_span(text) else panic("a test's span is valid")
}

// A handbook with no clocks, to which a test adds its own.
pub const plain_handbook = """
  leaves medical personal
  faculty ito 2000-01-01.. tenured
  faculty kim 2000-01-01..
  faculty rao 2000-01-01..2023-06-30 tenured
  milestone qualifier
    parts statics dynamics
    attempts 2
  milestone proposal
    after qualifier
    attempts 2
  milestone defense
    after proposal
    needs tenured adviser
    needs 2 members
  candidacy proposal
  """
