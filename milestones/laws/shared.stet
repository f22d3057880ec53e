// The terms and the lemmas that several laws use.
part of replay

spec fn is_no_worse(before: Standing, after: Standing) -> Bool {
  after.status == before.status
    and after.milestones.size == before.milestones.size
    and (every at, each in after.milestones { each.progress == before.milestones[at].progress })
    and after.deadlines.size == before.deadlines.size
    and every later in after.deadlines {
      any sooner in before.deadlines { is_postponed(sooner, later) }
    }
}

// It's the same run of the same clock, and it's due no sooner.
spec fn is_postponed(sooner: Deadline, later: Deadline) -> Bool {
  later.clock == sooner.clock
    and later.stake == sooner.stake
    and later.started == sooner.started
    and if later.countdown.due is some(due) {
      sooner.countdown.due is some(was) and was <= due
    } else {
      true
    }
}

// A claim can't call pass_time, which edits its arguments.
fn after_waiting(
  take start: Ledger,
  take before: List<Stretch>,
  time_off: TimeOff,
  day: Day,
) -> Ledger {
  var ledger = start, past = before
  pass_time(edit ledger, edit past, time_off, day)
  ledger
}

// Given the same ledger, more time off brings no deadline closer. The lemmas below take that down
// to each run, and then to each count.
proof fn standing_is_no_worse(
  ledger: Ledger,
  past: [Stretch],
  other_past: [Stretch],
  student: Student,
  more: Student,
  today: Day,
) {
  require adds_to(student.time_off, more.time_off)
  claim if standing_of(ledger, past, student, today) returns before
      and standing_of(ledger, other_past, more, today) returns after {
    is_no_worse(before, after)
  }

  every_run_is_postponed(ledger, student.time_off, more.time_off)
}

proof fn every_run_is_postponed(ledger: Ledger, fewer: TimeOff, more: TimeOff) {
  require adds_to(fewer, more)
  claim if running(ledger, fewer) returns sooner and running(ledger, more) returns later {
    sooner.size == later.size and every at, each in later { is_postponed(sooner[at], each) }
  }

  if running(ledger, fewer) returns sooner and running(ledger, more) returns later {
    prove every at, run in ledger.runs() { is_postponed(sooner[at], later[at]) } by {
      run_is_postponed(run, ledger.handbook, ledger.deferrals_of(run), fewer, more)
    }
  }
}

proof fn run_is_postponed(
  run: Run,
  handbook: Handbook,
  deferrals: [Deferral],
  fewer: TimeOff,
  more: TimeOff,
) {
  require adds_to(fewer, more), Int(run.clock) < handbook.clocks.size
  claim if run.deadline(handbook, fewer, deferrals) returns sooner
      and run.deadline(handbook, more, deferrals) returns later {
    is_postponed(sooner, later)
  }

  (one, other) = (Counter(run.clock, handbook, fewer), Counter(run.clock, handbook, more))
  if one.terms.length.after(run.started) is some(plain_due) {
    count_is_postponed(one, more, run.started, plain_due)
  }

  prove every each in deferrals {
    one.deferred_count(each).rank() <= other.deferred_count(each).rank()
  } by {
    deferred = Counter { ..one, time_off: fewer.for_deferral(each.on) }
    count_is_postponed(deferred, more.for_deferral(each.on), each.on, each.due)
  }
}

proof fn count_is_postponed(one: Counter, more: TimeOff, start: Day, plain_due: Day) {
  spec other = Counter { ..one, time_off: more }

  require adds_to(one.time_off, more), start < plain_due

  claim one.count_with_grants(start, plain_due).rank()
    <= other.count_with_grants(start, plain_due).rank()

  due = other.count_with_grants(start, plain_due).due else calendar.last_day
  fewer = one.time_off
  deadlines.more_on_file_never_hurts(one, fewer.on_file(due), more.on_file(due), start, plain_due)
}
