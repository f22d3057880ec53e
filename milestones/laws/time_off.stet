// What more leave, or another extension, does to a student's whole record.
part of replay

// Until something has run out, more time off changes no result and brings no deadline closer.
pub proof fn more_time_off_never_hurts(
  handbook: Handbook,
  student: Student,
  more: Student,
  today: Day,
) {
  require identical(more, Student { ..student, time_off: more.time_off })
  require adds_to(student.time_off, more.time_off)

  claim if standing_on(handbook, student, today) returns before
      and standing_on(handbook, more, today) returns after {
    has_expiry(before.notes) or is_no_worse(before, after)
  }

  if standing_on(handbook, student, today) returns before
      and standing_on(handbook, more, today) returns after {
    if not has_expiry(before.notes) {
      start = Ledger.new(handbook, student.admitted, student.changes, today)
      events = events_through(student, today)
      prove identical(events, events_through(more, today))
      (one, other) = (student.on_file(today), more.on_file(today))
      end = replay(start, events, one.time_off, today)
      other_end = replay(start, events, other.time_off, today)
      prove identical(before, standing_of(end.ledger, end.past, one, today))
      prove not has_expiry(end.ledger.notes)
      replays_agree(start, events, one.time_off, other.time_off, today)
      prove identical(end.ledger, other_end.ledger)
      prove identical(after, standing_of(end.ledger, other_end.past, other, today))
      standing_is_no_worse(end.ledger, end.past, other_end.past, one, other, today)
    }
  }
}

// Nor does it bring the controlling deadline closer. A probation deadline that was missed is left
// out, since a stop can put it back in the future, where it may be the next to fall due.
pub proof fn controlling_deadline_comes_no_closer(
  handbook: Handbook,
  student: Student,
  more: Student,
  today: Day,
) {
  require identical(more, Student { ..student, time_off: more.time_off })
  require adds_to(student.time_off, more.time_off)

  claim if standing_on(handbook, student, today) returns before
      and standing_on(handbook, more, today) returns after {
    if not has_expiry(before.notes)
        and not before.is_on_probation()
        and after.controlling_deadline()?.countdown.due is some(due) {
      before.controlling_deadline()?.countdown.due is some(was) and was <= due
    }
  }

  more_time_off_never_hurts(handbook, student, more, today)
}

proof fn replays_agree(start: Ledger, events: [Event], fewer: TimeOff, more: TimeOff, today: Day) {
  require adds_to(fewer, more)
  claim if replay(start, events, fewer, today) returns one
      and replay(start, events, more, today) returns other {
    has_expiry(one.ledger.notes) or identical(one.ledger, other.ledger)
  }

  if replay(start, events, fewer, today) returns _
      and replay(start, events, more, today) returns _ {
    agree_so_far(start, events, fewer, more, today, events.size)
    every_run_is_postponed(
      replay.given(start, events, fewer, today).after(events.size).ledger,
      fewer,
      more,
    )
  }
}

proof fn agree_so_far(
  start: Ledger,
  events: [Event],
  fewer: TimeOff,
  more: TimeOff,
  today: Day,
  count: Int,
) {
  decreases count
  require adds_to(fewer, more), 0 <= count <= events.size
  require replay.given(start, events, fewer, today).reaches(count)
  require replay.given(start, events, more, today).reaches(count)

  claim has_expiry(replay.given(start, events, fewer, today).after(count).ledger.notes)
    or identical(
      replay.given(start, events, fewer, today).after(count).ledger,
      replay.given(start, events, more, today).after(count).ledger,
    )

  if count > 0 {
    agree_so_far(start, events, fewer, more, today, count - 1)
    every_run_is_postponed(
      replay.given(start, events, fewer, today).after(count - 1).ledger,
      fewer,
      more,
    )
  }
}
