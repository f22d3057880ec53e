// What closing more days does to a run of a clock.
part of replay

// Whatever stops and deferrals it has, a run is due no sooner for there being more closed days.
pub proof fn closing_a_day_never_hurts(
  run: Run,
  handbook: Handbook,
  more: Handbook,
  time_off: TimeOff,
  deferrals: [Deferral],
) {
  require identical(more.clocks, handbook.clocks), Int(run.clock) < handbook.clocks.size
  require handbook.closed.is_part_of(more.closed)

  claim if run.deadline(handbook, time_off, deferrals) returns before
      and run.deadline(more, time_off, deferrals) returns after {
    is_postponed(before, after)
  }

  terms = handbook.clocks[run.clock]
  if terms.length.after(run.started) is some(plain_due) {
    closing_postpones_a_count(run, terms, handbook.closed, more.closed, time_off, plain_due)
  }

  prove every each in deferrals {
    run.deferred_count(each, terms, handbook.closed, time_off).rank()
      <= run.deferred_count(each, terms, more.closed, time_off).rank()
  } by {
    closing_postpones_a_count(
      Run { ..run, started: each.on },
      terms,
      handbook.closed,
      more.closed,
      time_off.for_deferral(each.on),
      each.due,
    )
  }
}

proof fn closing_postpones_a_count(
  run: Run,
  terms: ClockTerms,
  fewer: ClosedDays,
  more: ClosedDays,
  time_off: TimeOff,
  plain_due: Day,
) {
  require fewer.is_part_of(more), run.started < plain_due
  claim run.count_down(terms, fewer, time_off, plain_due).rank()
    <= run.count_down(terms, more, time_off, plain_due).rank()

  due = run.count_down(terms, more, time_off, plain_due).due else calendar.last_day
  prove run.count_as_of(due, terms, fewer, time_off, plain_due).rank()
    <= run.count_as_of(due, terms, more, time_off, plain_due).rank()
}
