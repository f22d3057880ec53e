// What a stop with a date of grant does to a student's whole record.
part of replay

// A report leaves out the stops that were granted after its date.
pub proof fn a_later_grant_changes_nothing(
  handbook: Handbook,
  student: Student,
  more: Student,
  today: Day,
  granted: Day,
) {
  require identical(more, Student { ..student, time_off: more.time_off })
  require adds_grants(student.time_off, more.time_off, from: granted), today < granted

  claim if standing_on(handbook, student, today) returns before
      and standing_on(handbook, more, today) returns after {
    identical(before, after)
  }

  prove identical(student.on_file(today), more.on_file(today))
}

// Stops that are granted today change no result and bring no deadline closer, whatever has run out.
pub proof fn a_grant_never_hurts_on_its_day(
  handbook: Handbook,
  student: Student,
  more: Student,
  today: Day,
) {
  require identical(more, Student { ..student, time_off: more.time_off })
  require adds_grants(student.time_off, more.time_off, from: today)

  claim if standing_on(handbook, student, today) returns before
      and standing_on(handbook, more, today) returns after {
    is_no_worse(before, after) and revives_nothing(before, after)
  }

  if standing_on(handbook, student, today) returns before
      and standing_on(handbook, more, today) returns after {
    (one, other) = (student.on_file(today), more.on_file(today))
    files_differ_by_grants(student.time_off, more.time_off, today)
    start = Ledger.new(handbook, student.admitted, student.changes, today)
    events = events_through(student, today)
    prove identical(events, events_through(more, today))
    end = replay(start, events, one.time_off, today)
    other_end = replay(start, events, other.time_off, today)
    prove identical(before, standing_of(end.ledger, end.past, one, today))
    pasts_agree(start, events, one.time_off, other.time_off, today)
    prove identical(end.ledger, other_end.ledger)
    prove identical(after, standing_of(end.ledger, other_end.past, other, today))
    standing_is_no_worse(end.ledger, end.past, other_end.past, one, other, today)
    standing_revives_nothing(end.ledger, end.past, other_end.past, one, other, today)
  }
}

// A missed probation deadline stays missed, so it can't come back as the controlling one.
spec fn revives_nothing(before: Standing, after: Standing) -> Bool {
  after.is_on_probation() == before.is_on_probation()
    and if after.controlling_deadline()?.countdown.due is some(due) {
      before.controlling_deadline()?.countdown.due is some(was) and was <= due
    } else {
      true
    }
}

proof fn standing_revives_nothing(
  ledger: Ledger,
  past: [Stretch],
  other_past: [Stretch],
  student: Student,
  more: Student,
  today: Day,
) {
  require adds_grants(student.time_off, more.time_off, today)
  claim if standing_of(ledger, past, student, today) returns before
      and standing_of(ledger, other_past, more, today) returns after {
    revives_nothing(before, after)
  }

  same_runs_are_missed(ledger, student.time_off, more.time_off, today)
}

// All that `more` adds was granted on or after this day.
spec fn adds_grants(fewer: TimeOff, more: TimeOff, from: Day) -> Bool {
  adds_to(fewer, more) and every day: Day {
    if day < from { identical(fewer.on_file(day), more.on_file(day)) }
  }
}

proof fn files_differ_by_grants(fewer: TimeOff, more: TimeOff, today: Day) {
  require adds_grants(fewer, more, today)
  claim adds_grants(fewer.on_file(today), more.on_file(today), today)

  prove every day: Day {
    if day < today {
      identical(fewer.on_file(today).on_file(day), more.on_file(today).on_file(day))
    }
  } by {
    if day < today {
      file_keeps_its_past(fewer, day, today)
      file_keeps_its_past(more, day, today)
    }
  }
}

proof fn file_keeps_its_past(time_off: TimeOff, day: Day, later: Day) {
  require day <= later
  claim identical(time_off.on_file(later).on_file(day), time_off.on_file(day))

  narrower_filter_wins(
    time_off.leaves,
    each => (each.granted else later) <= later,
    each => (each.granted else day) <= day,
  )
  narrower_filter_wins(
    time_off.extensions,
    each => (each.granted else later) <= later,
    each => (each.granted else day) <= day,
  )
}

proof fn pasts_agree(start: Ledger, events: [Event], fewer: TimeOff, more: TimeOff, today: Day) {
  require adds_grants(fewer, more, today), every event in events { event.day <= today }
  claim if replay(start, events, fewer, today) returns one
      and replay(start, events, more, today) returns other {
    identical(one.ledger, other.ledger)
  }

  if replay(start, events, fewer, today) returns _
      and replay(start, events, more, today) returns _ {
    events_agree(start, events, fewer, more, today, events.size)
    waits_agree(
      replay.given(start, events, fewer, today).after(events.size).ledger,
      replay.given(start, events, fewer, today).after(events.size).past,
      replay.given(start, events, more, today).after(events.size).past,
      fewer,
      more,
      today,
    )
  }
}

proof fn events_agree(
  start: Ledger,
  events: [Event],
  fewer: TimeOff,
  more: TimeOff,
  today: Day,
  count: Int,
) {
  decreases count
  require adds_grants(fewer, more, today), every event in events { event.day <= today }
  require 0 <= count <= events.size
  require replay.given(start, events, fewer, today).reaches(count)
  require replay.given(start, events, more, today).reaches(count)

  claim identical(
    replay.given(start, events, fewer, today).after(count).ledger,
    replay.given(start, events, more, today).after(count).ledger,
  )

  if count > 0 {
    events_agree(start, events, fewer, more, today, count - 1)
    waits_agree(
      replay.given(start, events, fewer, today).after(count - 1).ledger,
      replay.given(start, events, fewer, today).after(count - 1).past,
      replay.given(start, events, more, today).after(count - 1).past,
      fewer,
      more,
      events[count - 1].day,
    )
    reviews_agree(
      after_waiting(
        replay.given(start, events, fewer, today).after(count - 1).ledger,
        replay.given(start, events, fewer, today).after(count - 1).past,
        fewer,
        events[count - 1].day,
      ),
      fewer,
      more,
      events[count - 1].day,
    )
  }
}

proof fn waits_agree(
  ledger: Ledger,
  past: List<Stretch>,
  other_past: List<Stretch>,
  fewer: TimeOff,
  more: TimeOff,
  day: Day,
) {
  require adds_grants(fewer, more, day)
  claim if after_waiting(ledger, past, fewer, day) returns one
      and after_waiting(ledger, other_past, more, day) returns other {
    identical(one, other)
  }

  if after_waiting(ledger, past, fewer, day) returns _
      and after_waiting(ledger, other_past, more, day) returns _ {
    count = min(
      pass_time.given(ledger, past, fewer, day).passes(),
      pass_time.given(ledger, other_past, more, day).passes(),
    )
    expiries_agree(ledger, past, other_past, fewer, more, day, count)
    same_runs_are_missed(
      pass_time.given(ledger, past, fewer, day).after(count).ledger,
      fewer,
      more,
      day,
    )
  }
}

proof fn expiries_agree(
  ledger: Ledger,
  past: List<Stretch>,
  other_past: List<Stretch>,
  fewer: TimeOff,
  more: TimeOff,
  day: Day,
  count: Int,
) {
  decreases count
  require adds_grants(fewer, more, day), count >= 0
  require pass_time.given(ledger, past, fewer, day).reaches(count)
  require pass_time.given(ledger, other_past, more, day).reaches(count)

  claim identical(
    pass_time.given(ledger, past, fewer, day).after(count).ledger,
    pass_time.given(ledger, other_past, more, day).after(count).ledger,
  )

  if count > 0 {
    expiries_agree(ledger, past, other_past, fewer, more, day, count - 1)
    same_runs_are_missed(
      pass_time.given(ledger, past, fewer, day).after(count - 1).ledger,
      fewer,
      more,
      day,
    )
  }
}

// A deadline or a count is unchanged if it had gone by on that day, and otherwise is due no sooner.
spec fn is_same_if_missed<T: Exact + Equal>(
  one: T,
  other: T,
  rank: fn(T) -> Int,
  day: Day,
) -> Bool {
  one == other or day <= rank(one) <= rank(other)
}

proof fn same_runs_are_missed(ledger: Ledger, fewer: TimeOff, more: TimeOff, day: Day) {
  require adds_grants(fewer, more, day)
  claim if running(ledger, fewer) returns one and running(ledger, more) returns other {
    identical(missed_by(one, day), missed_by(other, day))
      and every at, each in one { is_same_if_missed(each, other[at], Deadline.rank, day) }
  }

  if running(ledger, fewer) returns one and running(ledger, more) returns other {
    prove every at, run in ledger.runs() {
      is_same_if_missed(one[at], other[at], Deadline.rank, day)
    } by {
      missed_run_stays_missed(run, ledger.handbook, ledger.deferrals_of(run), fewer, more, day)
    }

    filters_agree(one, other, each => is_missed(each, day))
  }
}

proof fn missed_run_stays_missed(
  run: Run,
  handbook: Handbook,
  deferrals: [Deferral],
  fewer: TimeOff,
  more: TimeOff,
  day: Day,
) {
  require adds_grants(fewer, more, day), Int(run.clock) < handbook.clocks.size
  claim if run.deadline(handbook, fewer, deferrals) returns one
      and run.deadline(handbook, more, deferrals) returns other {
    is_same_if_missed(one, other, Deadline.rank, day)
  }

  (one, other) = (Counter(run.clock, handbook, fewer), Counter(run.clock, handbook, more))
  if one.terms.length.after(run.started) is some(plain_due) {
    missed_count_stays_missed(one, more, run.started, plain_due, day)
  }

  prove every each in deferrals {
    is_same_if_missed(one.deferred_count(each), other.deferred_count(each), Countdown.rank, day)
  } by {
    deferrals_differ_by_grants(fewer, more, each.on, day)
    deferred = Counter { ..one, time_off: fewer.for_deferral(each.on) }
    missed_count_stays_missed(deferred, more.for_deferral(each.on), each.on, each.due, day)
  }
}

proof fn missed_count_stays_missed(
  one: Counter,
  more: TimeOff,
  start: Day,
  plain_due: Day,
  day: Day,
) {
  require adds_grants(one.time_off, more, day), start < plain_due
  claim is_same_if_missed(
    one.count_with_grants(start, plain_due),
    Counter { ..one, time_off: more }.count_with_grants(start, plain_due),
    Countdown.rank,
    day,
  )

  count_is_postponed(one, more, start, plain_due)
}

proof fn deferrals_differ_by_grants(fewer: TimeOff, more: TimeOff, on: Day, from: Day) {
  require adds_grants(fewer, more, from)
  claim adds_grants(fewer.for_deferral(on), more.for_deferral(on), from)

  prove every day: Day {
    if day < from {
      identical(fewer.for_deferral(on).on_file(day), more.for_deferral(on).on_file(day))
    }
  } by {
    deferral_keeps_the_file(fewer, on, day)
    deferral_keeps_the_file(more, on, day)
  }
}

proof fn deferral_keeps_the_file(time_off: TimeOff, on: Day, day: Day) {
  claim identical(time_off.for_deferral(on).on_file(day), time_off.on_file(day).for_deferral(on))

  filters_commute(
    time_off.extensions,
    each => each.during.first > on,
    each => (each.granted else day) <= day,
  )
}

// A grant can't make a dismissal clock any less overdue on a day before it, or on its own.
proof fn reviews_agree(ledger: Ledger, fewer: TimeOff, more: TimeOff, day: Day) {
  require adds_grants(fewer, more, day)
  claim if is_out_of_time(ledger, fewer, day) returns one
      and is_out_of_time(ledger, more, day) returns other {
    one == other
  }

  if is_out_of_time(ledger, fewer, day) returns _
      and is_out_of_time(ledger, more, day) returns _
      and ledger.dismissal is some((_, :out_of_time(_))) {
    prove every run in ledger.unfinished_runs() {
      (deadline_of(run, ledger, fewer).rank() < day)
        == (deadline_of(run, ledger, more).rank() < day)
    } by {
      missed_run_stays_missed(run, ledger.handbook, ledger.deferrals_of(run), fewer, more, day)
    }
  }
}
