// What closing more days does to a run of a clock.
part of replay

// Whatever stops and deferrals it has, a run is due no sooner for there being more closed days.
pub proof fn closing_a_day_never_hurts(
  run: Run,
  handbook: Handbook,
  more: Handbook,
  time_off: TimeOff,
  deferrals: [Deferral],
) {
  require identical(more.clocks, handbook.clocks), Int(run.clock) < handbook.clocks.size
  require handbook.closed.is_part_of(more.closed)

  claim if run.deadline(handbook, time_off, deferrals) returns before
      and run.deadline(more, time_off, deferrals) returns after {
    is_postponed(before, after)
  }

  (one, other) = (Counter(run.clock, handbook, time_off), Counter(run.clock, more, time_off))
  if one.terms.length.after(run.started) is some(plain_due) {
    closing_postpones_a_count(one, more.closed, run.started, plain_due)
  }

  prove every each in deferrals {
    one.deferred_count(each).rank() <= other.deferred_count(each).rank()
  } by {
    deferred = Counter { ..one, time_off: time_off.for_deferral(each.on) }
    closing_postpones_a_count(deferred, more.closed, each.on, each.due)
  }
}

proof fn closing_postpones_a_count(one: Counter, more: ClosedDays, start: Day, plain_due: Day) {
  spec other = Counter { ..one, closed: more }

  require one.closed.is_part_of(more), start < plain_due

  claim one.count_with_grants(start, plain_due).rank()
    <= other.count_with_grants(start, plain_due).rank()

  due = other.count_with_grants(start, plain_due).due else calendar.last_day
  prove one.count_as_of(due, start, plain_due).rank()
    <= other.count_as_of(due, start, plain_due).rank()
}
