// What a deferral does to the runs of its clock.
part of replay

// Whatever stops there are, a run is due no sooner for having more deferrals, and never before the
// date that any of them gives.
pub proof fn a_deferral_never_hurts(run: Run, ledger: Ledger, more: Ledger, time_off: TimeOff) {
  require identical(more.handbook, ledger.handbook), Int(run.clock) < ledger.handbook.clocks.size
  require ledger.deferrals.is_prefix_of(more.deferrals)

  claim if deadline_of(run, ledger, time_off) returns before
      and deadline_of(run, more, time_off) returns after {
    is_postponed(before, after) and every each in more.deferrals {
      each.key != run.key() or (after.countdown.due else calendar.last_day) >= each.deferral.due
    }
  }
}

// A deferral reaches every run of its clock that's going at the end of its date, since it's
// finished after that day's exams, and no later event or expiry starts a run from that day or
// before. The rest of this file proves that for `standing_on`.
proof fn deferrals_are_finished(start: Ledger, events: [Event], time_off: TimeOff, today: Day) {
  require every at in 1..events.size { may_follow(events[at - 1], events[at]) }
  claim if replay(start, events, time_off, today) returns end {
    end.ledger.admitted == start.admitted
      and every event in events { end.ledger.has_finished(event) }
  }

  if replay(start, events, time_off, today) returns end {
    finished_so_far(start, events, time_off, today, events.size)
    losing_starts_no_run(
      replay.given(start, events, time_off, today).after(events.size).ledger,
      end.ledger,
    )
  }
}

proof fn finished_so_far(
  start: Ledger,
  events: [Event],
  time_off: TimeOff,
  today: Day,
  count: Int,
) {
  decreases count
  require every at in 1..events.size { may_follow(events[at - 1], events[at]) }
  require 0 <= count <= events.size, replay.given(start, events, time_off, today).reaches(count)

  claim replay.given(start, events, time_off, today).after(count).ledger.admitted == start.admitted
  claim every at in 0..count {
    replay.given(start, events, time_off, today).after(count).ledger.has_finished(events[at])
  }

  if count > 0 {
    finished_so_far(start, events, time_off, today, count - 1)
    before = replay.given(start, events, time_off, today).after(count - 1).ledger
    past = replay.given(start, events, time_off, today).after(count - 1).past
    losing_starts_no_run(before, after_waiting(before, past, time_off, events[count - 1].day))
    finishing_comes_last(events, count - 1)
  }
}

proof fn losing_starts_no_run(earlier: Ledger, later: Ledger) {
  require later.has_only_lost(earlier)
  claim every key: deadlines.RunKey { earlier.is_going(key) or not later.is_going(key) }
}

proof fn finishing_comes_last(events: [Event], last: Int) {
  decreases last
  require 0 <= last < events.size
  require every at in 1..events.size { may_follow(events[at - 1], events[at]) }

  claim every at in 0..=last {
    if events[at].action is :finish_deferral(_, _) {
      events[at].day < events[last].day
        or (events[at].day == events[last].day and events[last].action is :finish_deferral(_, _))
    }
  }

  if last > 0 { finishing_comes_last(events, last - 1) }
}

proof fn standing_has_the_deferrals(
  ledger: Ledger,
  past: [Stretch],
  events: [Event],
  student: Student,
  today: Day,
) {
  require ledger.admitted == student.admitted, finishes_each_deferral(events, student, today)
  require every event in events { ledger.has_finished(event) }

  claim if standing_of(ledger, past, student.on_file(today), today) returns found {
    every each in found.deadlines { honors_deferrals(each, ledger.handbook, student, today) }
  }

  time_off = student.on_file(today).time_off
  if running(ledger, time_off) returns listed {
    prove every at, run in ledger.runs() {
      honors_deferrals(listed[at], ledger.handbook, student, today)
    } by {
      run_has_its_deferrals(run, ledger, time_off, events, student, today)
    }
  }
}

proof fn run_has_its_deferrals(
  run: Run,
  ledger: Ledger,
  time_off: TimeOff,
  events: [Event],
  student: Student,
  today: Day,
) {
  require ledger.admitted == student.admitted, finishes_each_deferral(events, student, today)
  require ledger.is_going(run.key()), every event in events { ledger.has_finished(event) }

  claim if deadline_of(run, ledger, time_off) returns deadline {
    honors_deferrals(deadline, ledger.handbook, student, today)
  }

  a_deferral_never_hurts(run, ledger, ledger, time_off)
}
