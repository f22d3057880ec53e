// Works out when a clock runs out, given the days on which it's stopped.
import ./calendar { ClosedDays, Day, Span, last_day }

// What may stop one student's clock. The spans can overlap, and come in any order.
pub data Stops {
  leaves: List<Span>,
  extensions: List<Span>,
  extension_limit: Size?,  // The most days that extensions may add, or none for any number.
}

// A clock's deadline, and how the days up to it were counted.
pub data Countdown {
  due: Day?,  // The last day that's in time, or none if the clock outlasts the calendar.
  leave_days: Int = 0,
  extension_days: Int = 0,
  // Days of extension that were over the limit, through the day after the deadline.
  refused_days: Int = 0,
  moved_from: Day? = none,  // The closed day that the deadline would have fallen on.
}

// The day that a deadline falls on, for comparing. One with no date comes after every day.
pub fn Countdown.rank(self) -> Int { @due else (last_day + 1) }

// Counts down a clock that starts on `start`, and would run out on `plain_due` if it never stopped.
// The first day that it counts is the one after `start`.
//
// A day that's in both a leave and an extension is a day of leave, so it doesn't use up the limit
// on extensions. The deadline moves through the stopped days that follow it without a gap.
pub fn Stops.count_down(self, start: Day, plain_due: Day) -> Countdown {
  require start < plain_due

  // The deadline is the last day on which the clock hasn't run for more days than it allows.
  claim if result.due is some(due) {
    @days_run(start, due) == plain_due - start and @days_run(start, due + 1) > plain_due - start
  } else {
    @days_run(start, last_day + 1) <= plain_due - start
  }

  // It never runs out on a day when it's stopped.
  claim if result.due is some(due) {
    not is_in(@leaves, due + 1)
      and (not is_in(@extensions, due + 1)
        or (@extension_limit == result.extension_days and result.refused_days > 0))
  }

  // Stops never bring it closer, and each day that they add is accounted for once.
  claim if result.due is some(due) {
    due >= plain_due and due == plain_due + result.leave_days + result.extension_days
  }

  claim if result.due is some(due) { result.leave_days == @days_on_leave(start, due) }
  claim if @extension_limit is some(limit) { result.extension_days <= limit }

  var day: Int = start, days_left = plain_due - start
  var leave_days = 0, extension_days = 0, refused_days = 0
  while day < last_day and (days_left > 0 or @is_stopped(day + 1, extension_days)) {
    decreases last_day - day
    invariant start <= day <= last_day and days_left >= 0
    invariant leave_days == @days_on_leave(start, day)
    invariant extension_days == @within_limit(@days_extended(start, day))
    invariant days_left == plain_due - start - @days_run(start, day)

    // These days are all alike, so they're counted together.
    next = day + 1
    days = min(last_alike(@leaves, next), last_alike(@extensions, next)) - day
    is_extended = covers(@extensions, next)
    grantable = @grantable(days, extension_days)

    spec from = day
    if covers(@leaves, next) {
      leave_days += days
      day += days
    } else if is_extended and grantable > 0 {
      extension_days += grantable
      day += grantable
    } else {
      used = min(days, days_left)
      if is_extended { refused_days += used }
      days_left -= used
      day += used
    }

    proof count_alike_days(self, start, from, day)
  }

  // A span that reaches the calendar's last day has no end, so the day after is like that one.
  day_after = min(day + 1, last_day)
  runs_out = days_left == 0 and not @is_stopped(day_after, extension_days)
  if runs_out and covers(@extensions, day_after) { refused_days += 1 }

  Countdown { due: if runs_out { day } else { none }, leave_days, extension_days, refused_days }
}

// Counts down, and moves a deadline that falls on a closed day to the next open one. A clock never
// runs out while it's stopped, so the moved deadline goes on through any stopped days that follow.
//
// The days of a move count toward the limit on later extensions. Otherwise an earlier extension,
// which shortens the move and uses up the limit, would bring the deadline closer.
pub fn Stops.count_to_open_day(self, start: Day, plain_due: Day, closed: ClosedDays) -> Countdown {
  require start < plain_due

  spec counted = @count_down(start, plain_due)

  // Just a deadline that falls on a closed day is moved, and it says which day that was.
  claim if counted.due is some(day) and closed.has(day) {
    result.moved_from == day
  } else {
    result == counted and result.moved_from is none
  }

  // It goes to the first day that's open, and isn't followed by a stopped day.
  claim counted.rank() <= result.rank()
  claim if result.due is some(due) { @may_be_due(start, plain_due, closed, due) }
  claim every day in counted.rank()..result.rank() {
    not @may_be_due(start, plain_due, closed, day)
  }

  // Each day of leave is accounted for, and extensions add no more than their limit.
  claim if result.due is some(due) {
    result.leave_days == @days_on_leave(start, due)
      and due >= plain_due + result.leave_days + result.extension_days
  }

  claim if @extension_limit is some(limit) { result.extension_days <= limit }

  unmoved = @count_down(start, plain_due)
  moved_from = unmoved.due else return unmoved
  if not closed.has(moved_from) { return unmoved }

  var day: Int = moved_from, leave_days = unmoved.leave_days
  var extension_days = unmoved.extension_days, refused_days = unmoved.refused_days

  // The day after the old deadline is about to be counted again.
  if covers(@extensions, min(day + 1, last_day)) { refused_days -= 1 }

  while day < last_day and not @can_end_on(day, day - plain_due - leave_days, closed) {
    decreases last_day - day
    invariant moved_from <= day <= last_day and leave_days == @days_on_leave(start, day)
    invariant plain_due + leave_days + extension_days <= day
    invariant if @extension_limit is some(limit) { extension_days <= limit }
    invariant every earlier in moved_from..day {
      not @may_be_due(start, plain_due, closed, earlier)
    }

    next = day + 1
    days = min(last_alike(@leaves, next), last_alike(@extensions, next)) - day
    is_extended = covers(@extensions, next)
    grantable = @grantable(days, day - plain_due - leave_days)

    spec from = day
    if covers(@leaves, next) {
      leave_days += days
      day += days
    } else if is_extended and grantable > 0 {
      extension_days += grantable
      day += grantable
    } else {
      skipped = min(days, closed.still_closed_through(day) + 1 - day)
      if is_extended { refused_days += skipped }
      day += skipped
    }

    proof count_alike_days(self, start, from, day)
    prove every passed in from..day { not @may_be_due(start, plain_due, closed, passed) } by {
      count_alike_days(self, start, from, passed)
    }
  }

  runs_out = @can_end_on(day, day - plain_due - leave_days, closed)
  if runs_out and covers(@extensions, min(day + 1, last_day)) { refused_days += 1 }

  due: Day? = if runs_out { day } else { none }
  Countdown { due, leave_days, extension_days, refused_days, moved_from }
}

fn Stops.can_end_on(self, day: Day, limit_used: Size, closed: ClosedDays) -> Bool {
  not closed.has(day) and not @is_stopped(min(day + 1, last_day), limit_used)
}

fn Stops.is_stopped(self, day: Int, limit_used: Size) -> Bool {
  covers(@leaves, day) or (covers(@extensions, day) and @grantable(1, limit_used) > 0)
}

// Returns how many of these days of extension are within the limit.
fn Stops.grantable(self, days: Int, limit_used: Size) -> Int {
  if @extension_limit is some(limit) { min(days, max(limit - limit_used, 0)) } else { days }
}

fn covers(spans: [Span], day: Int) -> Bool { spans.any(span => span.has(day)) }

// Returns the last day, from `day` on, before any of the spans begins or has ended.
fn last_alike(spans: [Span], day: Day) -> Day {
  claim result >= day
  claim every span in spans {
    every later in day..=result { span.has(later) == span.has(day) }
  }

  var last = last_day
  for span in spans {
    if day < span.first {
      last = min(last, span.first - 1)
    } else if day <= span.last {
      last = min(last, span.last)
    }
  }

  last
}

// What the claims mean by the days that a clock has run, from the day after `start` through `day`.
// It looks at each day once, however many spans cover it. A day past the calendar is like its last.
spec fn Stops.days_run(self, start: Int, day: Int) -> Int {
  day - start - @days_on_leave(start, day) - @within_limit(@days_extended(start, day))
}

spec fn Stops.days_on_leave(self, start: Int, day: Int) -> Int {
  decreases day - start
  claim result >= 0

  if day <= start { return 0 }
  @days_on_leave(start, day - 1) + Int(is_in(@leaves, min(day, last_day)))
}

spec fn Stops.days_extended(self, start: Int, day: Int) -> Int {
  decreases day - start
  claim result >= 0

  if day <= start { return 0 }
  like = min(day, last_day)
  @days_extended(start, day - 1) + Int(is_in(@extensions, like) and not is_in(@leaves, like))
}

spec fn Stops.within_limit(self, days: Int) -> Int {
  if @extension_limit is some(limit) { min(days, limit) } else { days }
}

// What the claims mean by a day that's open, and isn't followed by a stopped one. An extension is
// over its limit once this day is that much later than leaves alone would have made the count.
spec fn Stops.may_be_due(self, start: Int, plain_due: Int, closed: ClosedDays, day: Day) -> Bool {
  next = min(day + 1, last_day)
  is_over_limit =
    @extension_limit is some(limit) and day >= plain_due + @days_on_leave(start, day) + limit
  not closed.has(day)
    and not is_in(@leaves, next)
    and (not is_in(@extensions, next) or is_over_limit)
}

pub spec fn is_in(spans: [Span], day: Int) -> Bool {
  any span in spans { span.first <= day <= span.last }
}

// Days that are all alike can be counted together.
proof fn count_alike_days(stops: Stops, start: Int, from: Int, to: Int) {
  decreases to - from

  spec is_leave = is_in(stops.leaves, from + 1)
  spec is_extension = is_in(stops.extensions, from + 1)

  require start <= from <= to <= last_day
  require every day in from + 1..=to {
    is_in(stops.leaves, day) == is_leave and is_in(stops.extensions, day) == is_extension
  }

  claim stops.days_on_leave(start, to)
    == stops.days_on_leave(start, from) + if is_leave { to - from } else { 0 }
  claim stops.days_extended(start, to)
    == stops.days_extended(start, from) + if is_extension and not is_leave { to - from } else { 0 }

  if from < to { count_alike_days(stops, start, from, to - 1) }
}

// More leave, or more extensions, never bring a deadline closer.
pub proof fn more_stops_never_hurt(
  fewer: Stops,
  more: Stops,
  start: Day,
  plain_due: Day,
  closed: ClosedDays,
) {
  require start < plain_due, fewer.is_part_of(more)
  claim if more.count_to_open_day(start, plain_due, closed).due is some(later) {
    fewer.count_to_open_day(start, plain_due, closed).due is some(sooner) and sooner <= later
  }

  more_stops_run_out_no_sooner(fewer, more, start, plain_due)
  if more.count_to_open_day(start, plain_due, closed).due is some(later) {
    runs_no_faster(fewer, more, start, later)
    prove fewer.may_be_due(start, plain_due, closed, later)
  }
}

proof fn more_stops_run_out_no_sooner(fewer: Stops, more: Stops, start: Day, plain_due: Day) {
  require start < plain_due, fewer.is_part_of(more)
  claim if more.count_down(start, plain_due).due is some(later) {
    fewer.count_down(start, plain_due).due is some(sooner) and sooner <= later
  }

  if more.count_down(start, plain_due).due is some(later) {
    runs_no_faster(fewer, more, start, later + 1)
    never_runs_backward(fewer, start, later + 1, last_day + 1)
    if fewer.count_down(start, plain_due).due is some(sooner) and sooner > later {
      never_runs_backward(fewer, start, later + 1, sooner)
    }
  }
}

// Only the days that are covered matter, and not how many spans cover them.
pub proof fn overlaps_change_nothing(
  one: Stops,
  other: Stops,
  start: Day,
  plain_due: Day,
  closed: ClosedDays,
) {
  require start < plain_due, one.is_part_of(other), other.is_part_of(one)
  claim one.count_to_open_day(start, plain_due, closed).due
    == other.count_to_open_day(start, plain_due, closed).due

  more_stops_never_hurt(one, other, start, plain_due, closed)
  more_stops_never_hurt(other, one, start, plain_due, closed)
}

// Each day of leave is one in `more` too, and each day of an extension is one there, or is leave.
pub spec fn Stops.is_part_of(self, more: Stops) -> Bool {
  @extension_limit == more.extension_limit and every day: Int {
    if is_in(@leaves, day) {
      is_in(more.leaves, day)
    } else if is_in(@extensions, day) {
      is_in(more.extensions, day) or is_in(more.leaves, day)
    } else {
      true
    }
  }
}

proof fn runs_no_faster(fewer: Stops, more: Stops, start: Int, day: Int) {
  decreases day - start
  require fewer.is_part_of(more)
  claim fewer.days_on_leave(start, day) <= more.days_on_leave(start, day)
  claim fewer.days_on_leave(start, day) + fewer.days_extended(start, day)
    <= more.days_on_leave(start, day) + more.days_extended(start, day)

  if day > start { runs_no_faster(fewer, more, start, day - 1) }
}

proof fn never_runs_backward(stops: Stops, start: Int, from: Int, to: Int) {
  decreases to - from
  require from <= to
  claim stops.days_run(start, from) <= stops.days_run(start, to)

  if from < to { never_runs_backward(stops, start, from, to - 1) }
}
