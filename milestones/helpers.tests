import ./calendar { Day, Span }

pub fn day(text: Str) -> Day { calendar.read_day(text) else panic("a test's date is valid") }

pub fn span(text: Str) -> Span {
  calendar.read_span(text) else panic("a test's span is valid")
}
