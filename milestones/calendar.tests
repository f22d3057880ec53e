import ./helpers { day }

expect day("9999-12-31") == last_day and day("0000-01-01") == always.first

test "a span is one day, two dates, or a date with no end" {
  expect read_span("2024-02-29") == Span { first: day("2024-02-29"), last: day("2024-02-29") }
  expect read_span("2024-01-01..2024-03-05")
    == Span { first: day("2024-01-01"), last: day("2024-03-05") }
  expect read_span("2024-01-01..") == Span { first: day("2024-01-01"), last: last_day }
}

test "a span needs real dates, in order" {
  text = each("", "..", "..2024-01-01", "2023-02-29", "2024-01-02..2024-01-01", "2024-01-01...")
  expect read_span(text) is none
}

test "a length that ends in a short month ends on its last day" {
  expect Length { count: 1, unit: :month }.after(day("2023-01-31")) == day("2023-02-28")
  expect Length { count: 1, unit: :year }.after(day("2024-02-29")) == day("2025-02-28")
  expect Length { count: 30, unit: :day }.after(day("2023-01-31")) == day("2023-03-02")
}

test "a length can run past the calendar's end" {
  unit = each(Unit.all)
  expect Length { count: 1, unit }.after(last_day) is none
  expect Length { count: Int.max_value(), unit }.after(day("2024-01-01")) is none
}
