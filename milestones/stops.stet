// Works out when a clock runs out, given the days on which it's stopped.
import ./calendar { Day, Span, last_day }

// What may stop one student's clock. The spans can overlap, and come in any order.
pub data Stops {
  leaves: List<Span>,
  extensions: List<Span>,
  extension_limit: Size?,  // The most days that extensions may add, or none for any number.
}

// A clock's deadline, and how the days up to it were counted.
pub data Countdown {
  due: Day?,  // The last day that's in time, or none if the clock outlasts the calendar.
  leave_days: Int = 0,
  extension_days: Int = 0,
  refused_days: Int = 0,  // Days of an extension that were over the limit, so that the clock ran.
}

// Counts down a clock that starts on `start`, and would run out on `plain_due` if it never stopped.
// The first day that it counts is the one after `start`.
//
// A day that's in both a leave and an extension is a day of leave, so it doesn't use up the limit
// on extensions. A stop that begins after the deadline comes too late to move it.
pub fn Stops.count_down(self, start: Day, plain_due: Day) -> Countdown {
  require start < plain_due

  var day: Int = start, days_left = plain_due - start
  var leave_days = 0, extension_days = 0, refused_days = 0
  while days_left > 0 and day < last_day {
    // These days are all alike, so they're counted together.
    next = day + 1
    days = min(last_alike(@leaves, next), last_alike(@extensions, next)) - day
    is_extended = covers(@extensions, next)
    grantable = if @extension_limit is some(limit) {
      min(days, limit - extension_days)
    } else {
      days
    }

    if covers(@leaves, next) {
      leave_days += days
      day += days
    } else if is_extended and grantable > 0 {
      extension_days += grantable
      day += grantable
    } else {
      used = min(days, days_left)
      if is_extended { refused_days += used }
      days_left -= used
      day += used
    }
  }

  Countdown {
    due: if days_left == 0 { day } else { none },
    leave_days,
    extension_days,
    refused_days,
  }
}

fn covers(spans: [Span], day: Int) -> Bool { spans.any(span => span.has(day)) }

// Returns the last day, from `day` on, before any of the spans begins or has ended.
fn last_alike(spans: [Span], day: Day) -> Day {
  var last = last_day
  for span in spans {
    if day < span.first {
      last = min(last, span.first - 1)
    } else if day <= span.last {
      last = min(last, span.last)
    }
  }

  last
}
