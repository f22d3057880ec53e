// Works out when a clock runs out, given the days on which it's stopped.
import ./calendar { ClosedDays, Day, Span, last_day }

// What may stop one student's clock. The spans can overlap, and come in any order.
pub data Stops {
  leaves: List<Span>,
  extensions: List<Span>,
  extension_limit: Size?,  // The most days that extensions may add, or none for any number.
}

// A clock's deadline, and how the days up to it were counted.
pub data Countdown {
  due: Day?,  // The last day that's in time, or none if the clock outlasts the calendar.
  leave_days: Int = 0,
  extension_days: Int = 0,
  // Days of extension that were over the limit, through the day after the deadline.
  refused_days: Int = 0,
  moved_from: Day? = none,  // The closed day that the deadline would have fallen on.
}

// The day that a deadline falls on, for comparing. One with no date comes after every day.
pub fn Countdown.rank(self) -> Int { @due else (last_day + 1) }

// A count that's under way. It has counted each day after `start`, through `day`.
data Tally {
  start: Day,
  plain_due: Day,
  day: Day,
  days_left: Size,
  leave_days: Size = 0,
  extension_days: Size = 0,
  refused_days: Size = 0,
  moved_days: Size = 0,  // The unstopped days since none were left, which closed days have added.
}

fn Tally.new(start: Day, plain_due: Day) -> Tally {
  require start < plain_due

  Tally { start, plain_due, day: start, days_left: plain_due - start }
}

// The days of a move count toward the limit on later extensions. Otherwise an earlier extension,
// which shortens the move and uses up the limit, would bring the deadline closer.
fn Tally.limit_used(self) -> Size { @extension_days + @moved_days }

// A span that reaches the calendar's last day has no end, so the day after is like that one.
fn Tally.day_after(self) -> Day { min(@day + 1, last_day) }

const never_closed = ClosedDays {}

// Counts down a clock that starts on `start`, and would run out on `plain_due` if it never stopped.
// The first day that it counts is the one after `start`. No day is closed, so this is the count
// that `count_to_open_day` begins with, and that the claims compare it with.
//
// A day that's in both a leave and an extension is a day of leave, so it doesn't use up the limit
// on extensions. The deadline moves through the stopped days that follow it without a gap.
fn Stops.count_down(self, start: Day, plain_due: Day) -> Countdown {
  require start < plain_due
  claim never panics
  claim terminates

  // The deadline is the last day on which the clock hasn't run for more days than it allows.
  claim if result.due is some(due) {
    @days_run(start, due) == plain_due - start and @days_run(start, due + 1) > plain_due - start
  } else {
    @days_run(start, last_day + 1) <= plain_due - start
  }

  // It never runs out on a day when it's stopped.
  claim if result.due is some(due) {
    not is_in(@leaves, due + 1)
      and (not is_in(@extensions, due + 1)
        or (@extension_limit == result.extension_days and result.refused_days > 0))
  }

  // Stops never bring it closer, and each day that they add is accounted for once.
  claim if result.due is some(due) {
    due >= plain_due and due == plain_due + result.leave_days + result.extension_days
  }

  claim if result.due is some(due) { result.leave_days == @days_on_leave(start, due) }
  claim if @extension_limit is some(limit) { result.extension_days <= limit }

  @countdown_at(@walk(Tally(start, plain_due), never_closed), never_closed)
}

// Counts down, and moves a deadline that falls on a closed day to the next open one. A clock never
// runs out while it's stopped, so the moved deadline goes on through any stopped days that follow.
pub fn Stops.count_to_open_day(self, start: Day, plain_due: Day, closed: ClosedDays) -> Countdown {
  require start < plain_due

  spec counted = @count_down(start, plain_due)

  claim never panics
  claim terminates

  // Just a deadline that falls on a closed day is moved, and it says which day that was.
  claim if counted.due is some(day) and closed.has(day) {
    result.moved_from == day
  } else {
    result == counted and result.moved_from is none
  }

  // It goes to the first day that's open, and isn't followed by a stopped day.
  claim counted.rank() <= result.rank()
  claim if result.due is some(due) { @may_be_due(start, plain_due, closed, due) }
  claim every day in counted.rank()..result.rank() {
    not @may_be_due(start, plain_due, closed, day)
  }

  // Each day of leave is accounted for, and extensions add no more than their limit.
  claim if result.due is some(due) {
    result.leave_days == @days_on_leave(start, due)
      and due >= plain_due + result.leave_days + result.extension_days
  }

  claim if @extension_limit is some(limit) { result.extension_days <= limit }

  tally = @walk(Tally(start, plain_due), never_closed)
  unmoved = @countdown_at(tally, never_closed)
  moved_from = unmoved.due else return unmoved
  if not closed.has(moved_from) { return unmoved }
  Countdown { ..@countdown_at(@walk(tally, closed), closed), moved_from }
}

// Counts on to the first day on which the clock can run out, or else to the calendar's last.
fn Stops.walk(self, from: Tally, closed: ClosedDays) -> Tally {
  proved require @accounts_for(from)

  claim never panics
  claim terminates
  claim @accounts_for(result) and result.follows(from)
  claim result.day == last_day or @runs_out(result, closed)
  claim if closed.weekends.is_empty() and closed.spans.is_empty() {
    result.moved_days == from.moved_days
  }

  // Once no days are left, it passes no day that may be the deadline.
  claim if from.days_left == 0 {
    every day in from.day..result.day { not @may_be_due(from.start, from.plain_due, closed, day) }
  }

  var tally = from
  while tally.day < last_day and not @runs_out(tally, closed) {
    decreases last_day - tally.day
    invariant @accounts_for(tally) and tally.follows(from)
    invariant if closed.weekends.is_empty() and closed.spans.is_empty() {
      tally.moved_days == from.moved_days
    }

    invariant if from.days_left == 0 {
      every day in from.day..tally.day { not @may_be_due(from.start, from.plain_due, closed, day) }
    }

    // These days are all alike, so they're counted together.
    day = tally.day
    next = day + 1
    var days = min(last_alike(@leaves, next), last_alike(@extensions, next)) - day
    is_extended = covers(@extensions, next)
    grantable = @grantable(days, tally.limit_used())

    if covers(@leaves, next) {
      tally.leave_days += days
    } else if is_extended and grantable > 0 {
      days = grantable
      tally.extension_days += days
    } else {
      if tally.days_left > 0 {
        days = min(days, tally.days_left)
        tally.days_left -= days
      } else {
        days = min(days, closed.still_closed_through(day) + 1 - day)
        tally.moved_days += days
      }

      if is_extended { tally.refused_days += days }
    }

    tally.day += days

    proof count_alike_days(self, from.start, day, tally.day)
    prove every passed in day..tally.day {
      from.days_left > 0 or not @may_be_due(from.start, from.plain_due, closed, passed)
    } by {
      count_alike_days(self, from.start, day, passed)
    }
  }

  tally
}

// Ends a count. If an extension covers the day after the deadline, that day was refused too.
fn Stops.countdown_at(self, tally: Tally, closed: ClosedDays) -> Countdown {
  runs_out = @runs_out(tally, closed)
  Countdown {
    due: if runs_out { tally.day } else { none },
    leave_days: tally.leave_days,
    extension_days: tally.extension_days,
    refused_days: tally.refused_days + Int(runs_out and covers(@extensions, tally.day_after())),
  }
}

// This and `ClosedDays.has` are inline so that a walk with no closed days pays nothing for them.
inline fn Stops.runs_out(self, tally: Tally, closed: ClosedDays) -> Bool {
  tally.days_left == 0
    and not closed.has(tally.day)
    and not @is_stopped(tally.day_after(), tally.limit_used())
}

fn Stops.is_stopped(self, day: Int, limit_used: Size) -> Bool {
  covers(@leaves, day) or (covers(@extensions, day) and @grantable(1, limit_used) > 0)
}

// Returns how many of these days of extension are within the limit.
fn Stops.grantable(self, days: Int, limit_used: Size) -> Int {
  if @extension_limit is some(limit) { min(days, max(limit - limit_used, 0)) } else { days }
}

fn covers(spans: [Span], day: Int) -> Bool { spans.any(span => span.has(day)) }

// Returns the last day, from `day` on, before any of the spans begins or has ended.
fn last_alike(spans: [Span], day: Day) -> Day {
  claim result >= day
  claim every span in spans {
    every later in day..=result { span.has(later) == span.has(day) }
  }

  var last = last_day
  for span in spans {
    if day < span.first {
      last = min(last, span.first - 1)
    } else if day <= span.last {
      last = min(last, span.last)
    }
  }

  last
}

// Each day that the tally has counted is in it once, and extensions have what their limit allows.
spec fn Stops.accounts_for(self, tally: Tally) -> Bool {
  tally.start + tally.refused_days <= tally.day
    and tally.start < tally.plain_due
    and tally.day + tally.days_left
      == tally.plain_due + tally.leave_days + tally.extension_days + tally.moved_days
    and tally.leave_days == @days_on_leave(tally.start, tally.day)
    and if tally.moved_days == 0 {
      tally.extension_days == @within_limit(@days_extended(tally.start, tally.day))
    } else {
      tally.days_left == 0 and tally.extension_days == @within_limit(tally.extension_days)
    }
}

// It's the same count, and has got at least as far.
spec fn Tally.follows(self, earlier: Tally) -> Bool {
  @start == earlier.start
    and @plain_due == earlier.plain_due
    and @day >= earlier.day
    and @days_left <= earlier.days_left
}

// What the claims mean by the days that a clock has run, from the day after `start` through `day`.
// It looks at each day once, however many spans cover it. A day past the calendar is like its last.
spec fn Stops.days_run(self, start: Int, day: Int) -> Int {
  day - start - @days_on_leave(start, day) - @within_limit(@days_extended(start, day))
}

spec fn Stops.days_on_leave(self, start: Int, day: Int) -> Int {
  decreases day - start
  claim result >= 0

  if day <= start { return 0 }
  @days_on_leave(start, day - 1) + Int(is_in(@leaves, min(day, last_day)))
}

spec fn Stops.days_extended(self, start: Int, day: Int) -> Int {
  decreases day - start
  claim result >= 0

  if day <= start { return 0 }
  like = min(day, last_day)
  @days_extended(start, day - 1) + Int(is_in(@extensions, like) and not is_in(@leaves, like))
}

spec fn Stops.within_limit(self, days: Int) -> Int {
  if @extension_limit is some(limit) { min(days, limit) } else { days }
}

// What the claims mean by a day that's open, and isn't followed by a stopped one. An extension is
// over its limit once this day is that much later than leaves alone would have made the count.
spec fn Stops.may_be_due(self, start: Int, plain_due: Int, closed: ClosedDays, day: Day) -> Bool {
  next = min(day + 1, last_day)
  is_over_limit =
    @extension_limit is some(limit) and day >= plain_due + @days_on_leave(start, day) + limit
  not closed.has(day)
    and not is_in(@leaves, next)
    and (not is_in(@extensions, next) or is_over_limit)
}

pub spec fn is_in(spans: [Span], day: Int) -> Bool {
  any span in spans { span.first <= day <= span.last }
}

// Days that are all alike can be counted together.
proof fn count_alike_days(stops: Stops, start: Int, from: Int, to: Int) {
  decreases to - from

  spec is_leave = is_in(stops.leaves, from + 1)
  spec is_extension = is_in(stops.extensions, from + 1)

  require start <= from <= to <= last_day
  require every day in from + 1..=to {
    is_in(stops.leaves, day) == is_leave and is_in(stops.extensions, day) == is_extension
  }

  claim stops.days_on_leave(start, to)
    == stops.days_on_leave(start, from) + if is_leave { to - from } else { 0 }
  claim stops.days_extended(start, to)
    == stops.days_extended(start, from) + if is_extension and not is_leave { to - from } else { 0 }

  if from < to { count_alike_days(stops, start, from, to - 1) }
}

// More leave, or more extensions, never bring a deadline closer.
pub proof fn more_stops_never_hurt(
  fewer: Stops,
  more: Stops,
  start: Day,
  plain_due: Day,
  closed: ClosedDays,
) {
  require start < plain_due, fewer.is_part_of(more)
  claim if more.count_to_open_day(start, plain_due, closed).due is some(later) {
    fewer.count_to_open_day(start, plain_due, closed).due is some(sooner) and sooner <= later
  }

  more_stops_run_out_no_sooner(fewer, more, start, plain_due)
  if more.count_to_open_day(start, plain_due, closed).due is some(later) {
    runs_no_faster(fewer, more, start, later)
    prove fewer.may_be_due(start, plain_due, closed, later)
  }
}

proof fn more_stops_run_out_no_sooner(fewer: Stops, more: Stops, start: Day, plain_due: Day) {
  require start < plain_due, fewer.is_part_of(more)
  claim if more.count_down(start, plain_due).due is some(later) {
    fewer.count_down(start, plain_due).due is some(sooner) and sooner <= later
  }

  if more.count_down(start, plain_due).due is some(later) {
    runs_no_faster(fewer, more, start, later + 1)
    never_runs_backward(fewer, start, later + 1, last_day + 1)
    if fewer.count_down(start, plain_due).due is some(sooner) and sooner > later {
      never_runs_backward(fewer, start, later + 1, sooner)
    }
  }
}

// Only the days that are covered matter, and not how many spans cover them.
pub proof fn overlaps_change_nothing(
  one: Stops,
  other: Stops,
  start: Day,
  plain_due: Day,
  closed: ClosedDays,
) {
  require start < plain_due, one.is_part_of(other), other.is_part_of(one)
  claim one.count_to_open_day(start, plain_due, closed).due
    == other.count_to_open_day(start, plain_due, closed).due

  more_stops_never_hurt(one, other, start, plain_due, closed)
  more_stops_never_hurt(other, one, start, plain_due, closed)
}

// Each day of leave is one in `more` too, and each day of an extension is one there, or is leave.
pub spec fn Stops.is_part_of(self, more: Stops) -> Bool {
  @extension_limit == more.extension_limit and every day: Int {
    if is_in(@leaves, day) {
      is_in(more.leaves, day)
    } else if is_in(@extensions, day) {
      is_in(more.extensions, day) or is_in(more.leaves, day)
    } else {
      true
    }
  }
}

proof fn runs_no_faster(fewer: Stops, more: Stops, start: Int, day: Int) {
  decreases day - start
  require fewer.is_part_of(more)
  claim fewer.days_on_leave(start, day) <= more.days_on_leave(start, day)
  claim fewer.days_on_leave(start, day) + fewer.days_extended(start, day)
    <= more.days_on_leave(start, day) + more.days_extended(start, day)

  if day > start { runs_no_faster(fewer, more, start, day - 1) }
}

proof fn never_runs_backward(stops: Stops, start: Int, from: Int, to: Int) {
  decreases to - from
  require from <= to
  claim stops.days_run(start, from) <= stops.days_run(start, to)

  if from < to { never_runs_backward(stops, start, from, to - 1) }
}
