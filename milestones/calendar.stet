// Days, spans of days and lengths of time.
import time

// Days are numbered, so that the clocks can subtract them.
pub type Day = time.DayNumber

// 9999-12-31. A span with no end runs to this day.
pub const last_day: Day = 2_932_896

// The days from `first` to `last`, including both.
pub data Span { first: Day, last: Day } where first <= last

pub const always = Span { first: -719_528, last: last_day }

pub fn Span.has(self, day: Int) -> Bool { @first <= day <= @last }

// Reads a date such as 2026-02-10.
pub fn read_day(text: Str) -> Day? { (try time.Date.parse(text)).day_number() }

// Reads 2026-02-10..2026-05-31, or 2026-02-10.. for a span with no end, or one date for one day.
pub fn read_span(text: Str) -> Span? {
  (from, to) = text.cut_text("..")
  first = try read_day(from)
  end = to else from
  last = if end.is_empty() { last_day } else { try read_day(end) }
  if first <= last { Span { first, last } } else { none }
}

pub fn date(day: Day) -> time.Date { time.Date.from_day_number(day) }

// The days when the graduate school is closed. The spans can overlap, and come in any order.
pub data ClosedDays {
  weekends: List<Span> = [],  // Just the Saturdays and Sundays in these are closed.
  spans: List<Span> = [],
}

pub inline fn ClosedDays.has(self, day: Day) -> Bool {
  // Day 2, which is 1970-01-03, was a Saturday.
  claim result
    == ((day.floor_mod(7) is 2 | 3 and any span in @weekends { span.first <= day <= span.last })
      or any span in @spans { span.first <= day <= span.last })

  (@weekends.any(span => span.has(day)) and date(day).weekday() >= 6)
    or @spans.any(span => span.has(day))
}

pub spec fn ClosedDays.is_part_of(self, more: ClosedDays) -> Bool {
  every day: Day { not @has(day) or more.has(day) }
}

// Returns a day up to which all the days after this one are closed, so that a long closure can be
// crossed in one step. It may stop short of the closure's end.
pub fn ClosedDays.still_closed_through(self, day: Day) -> Day {
  claim result >= day
  claim every later in day + 1..=result { @has(later) }

  var last = day
  for span in @spans {
    if span.has(last + 1) { last = span.last }
  }

  last
}

pub type Count = Int where it >= 1

pub table Unit | plural: Str {
  day          | "days"
  month        | "months"
  year         | "years"
}

pub data Length { count: Count, unit: Unit }

// Returns the day that's this long after `start`, or none if that's past the calendar's end. A
// month after January 31 is the last day of February.
pub fn Length.after(self, start: Day) -> Day? {
  claim if result is some(end) { end > start }
  claim if @unit is :day {
    if result is some(end) { end == start + @count } else { start + @count > last_day }
  }

  claim if @unit is not :day and result is some(end) {
    (from, to) = (date(start), date(end))
    (to.year - from.year) * 12 + to.month - from.month
        == @count * if @unit is :year { 12 } else { 1 }
      and to.day == min(from.day, time.month_length(to.year, to.month))
  }

  // No deadline in months or years is lost, unless it's after the year 9999.
  claim if @unit is not :day {
    months = @count * if @unit is :year { 12 } else { 1 }
    (result is none) == (date(start).year * 12 + date(start).month + months > 9999 * 12 + 12)
  }

  end = match @unit {
    :day => date(start).plus_days(@count)
    :month => date(start).plus_months(@count)
    :year => date(start).plus_months(try @count.checked_mul(12))
  }

  (try end).day_number()
}
