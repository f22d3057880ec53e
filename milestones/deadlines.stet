// Which clocks are running for a student, and which of their deadlines controls.
import ./calendar { ClosedDays, Day, last_day }
import ./handbook { ClockId, ClockTerms, Handbook, MilestoneId, Penalty, Point, Purpose }
import ./progress { Progress }
import ./records { TimeOff, adds_to }
import ./stops { Countdown, Stops, is_in }

// One run of a clock. A clock for conditions or parts runs separately for each part.
pub data Deadline {
  clock: Text,
  subject: Text,  // The name of the goal, the part or the milestone that's at stake.
  stake: Stake,
  dismisses: Bool,  // Missing it ends the studies: by its terms, or since no attempt is left.
  started: Day,
  countdown: Countdown,
  deferral: Deferral?,  // If one holds, the countdown is its own, and isn't from `started`.
}

// A new date for a run, and the day when it was granted.
pub data Deferral { on: Day, due: Day } where on < due

// What a missed deadline costs.
pub type Stake =
  | goal(Penalty)
  | condition(MilestoneId, part: Size)
  | part(MilestoneId, part: Size)
  | result(MilestoneId)

// The day that a deadline falls on, for comparing. One with no date comes after every day.
pub fn Deadline.rank(self) -> Int { @countdown.rank() }

// Of two deadlines on the same day, the one that costs more comes first.
pub fn Deadline.urgency(self) -> (Int, Bool, Int) {
  mildness = match @stake {
    :goal(:dismissal) => 0
    :result(_) => 1
    :part(_, _) => 2
    :condition(_, _) => 3
    :goal(:probation) => 4
  }

  (@rank(), not @dismisses, mildness)
}

// Returns the next deadline to fall due. One that has been missed can't hide one that's to come.
pub fn controlling(deadlines: [Deadline], today: Day) -> Deadline? {
  claim if result is some(chosen) { deadlines.has(chosen) }
  claim if result?.countdown.due is some(due) { due >= today }

  // No deadline that's still to come is earlier, and none on the same day hides a dismissal.
  claim every other in deadlines {
    if other.countdown.due is some(other_due) and other_due >= today {
      result is some(chosen)
        and chosen.countdown.due is some(due)
        and due <= other_due
        and (due < other_due or not other.dismisses or chosen.dismisses)
    }
  }

  deadlines.filter(deadline => deadline.rank() >= today).min_by(deadline => deadline.urgency())
}

// A clock that's running. When it's due depends on the student's stops and deferrals.
pub data Run { clock: ClockId, subject: Text, stake: Stake, dismisses: Bool, started: Day }

// A clock never starts twice in a day for the same stake, so this tells a run from any later one.
pub data RunKey { clock: ClockId, stake: Stake, started: Day }

pub fn Run.key(self) -> RunKey { RunKey { clock: @clock, stake: @stake, started: @started } }

// Runs follow from the student's progress, so there's no list of them to keep up to date.
pub fn runs(
  handbook: Handbook,
  progress: SideTable<MilestoneId, Progress>,
  reached: Map<Point, Day>,
) -> List<Run> {
  claim lists_every_run(result, handbook, progress, reached)

  var found = List<Run>()
  for clock: ClockId, _ in handbook.clocks {
    invariant every run in found { is_running(run, handbook, progress, reached) }
    invariant every at in 0..Int(clock) {
      lists_runs_of(found, at, handbook.clocks[at].purpose, progress, reached)
    }

    found.append(runs_of(clock, handbook, progress, reached))
  }

  found
}

fn runs_of(
  clock: ClockId,
  handbook: Handbook,
  progress: SideTable<MilestoneId, Progress>,
  reached: Map<Point, Day>,
) -> List<Run> {
  require Int(clock) < handbook.clocks.size
  claim every run in result { is_running(run, handbook, progress, reached) }
  claim lists_runs_of(result, Int(clock), handbook.clocks[clock].purpose, progress, reached)

  var found = List<Run>()
  match handbook.clocks[clock].purpose {
    :reach(from, to, penalty) => if reached.get(from) is some(started) and not reached.has(to) {
      (subject, dismisses) = (handbook.point_name(to), penalty is :dismissal)
      found.push(Run { clock, subject, stake: :goal(penalty), dismisses, started })
    }
    :conditions(id) => for at, part in progress[id].parts {
      invariant every earlier in 0..at {
        if progress[id].parts[earlier] is :conditional(day) {
          has_run(found, Int(clock), :condition(id, earlier), day)
        }
      }

      :conditional(started) = part else continue
      subject = handbook.milestones[id].part_title(at)
      dismisses = not progress[id].has_attempts_left()
      found.push(Run { clock, subject, stake: :condition(id, at), dismisses, started })
    }
    :parts(id) => if not progress[id].is_passed() {
      for at, part in progress[id].parts {
        invariant every earlier in 0..at {
          if progress[id].parts[earlier] is :conditional(day) | :passed(day) {
            has_run(found, Int(clock), :part(id, earlier), day)
          }
        }

        :conditional(started) | :passed(started) = part else continue
        subject = handbook.milestones[id].part_title(at)
        dismisses = not progress[id].has_attempts_left()
        found.push(Run { clock, subject, stake: :part(id, at), dismisses, started })
      }
    }
    :result(id, until) => {
      is_safe = until is some(point) and reached.has(point)
      if progress[id].passed_on is some(started) and not is_safe {
        subject = handbook.milestones[id].name
        found.push(Run { clock, subject, stake: :result(id), dismisses: false, started })
      }
    }
  }

  found
}

// The deferrals are this run's, oldest first.
pub fn Run.deadline(
  self,
  handbook: Handbook,
  time_off: TimeOff,
  deferrals: [Deferral],
) -> Deadline {
  require Int(@clock) < handbook.clocks.size

  spec terms = handbook.clocks[@clock]
  spec counts = Counter { clock: @clock, terms, closed: handbook.closed, time_off }

  claim result.clock == terms.name and result.subject == @subject
  claim result.stake == @stake and result.dismisses == @dismisses and result.started == @started
  claim if result.countdown.due is some(due) { not handbook.closed.has(due) }
  claim if result.countdown.moved_from is some(day) { handbook.closed.has(day) }

  // The latest of its counts holds, and on a tie the oldest.
  claim counts.own_count(@started).rank() <= result.rank()
  claim every each in deferrals { counts.deferred_count(each).rank() <= result.rank() }

  claim if result.deferral is some(holding) {
    result.countdown == counts.deferred_count(holding)
      and counts.own_count(@started).rank() < result.rank()
      and any at, each in deferrals {
        each == holding and every older in 0..at {
          counts.deferred_count(deferrals[older]).rank() < result.rank()
        }
      }
  } else {
    result.countdown == counts.own_count(@started)
  }

  counter = Counter(@clock, handbook, time_off)
  var countdown = counter.own_count(@started), deferral: Deferral? = none
  for each in deferrals {
    deferred = counter.deferred_count(each)
    if deferred.rank() > countdown.rank() {
      countdown = deferred
      deferral = each
    }
  }

  Deadline {
    clock: counter.terms.name,
    subject: @subject,
    stake: @stake,
    dismisses: @dismisses,
    started: @started,
    countdown,
    deferral,
  }
}

// All that one student's counts of a clock go by, whichever days they start and end on.
internal data Counter {
  clock: ClockId,
  terms: read ClockTerms,
  closed: read ClosedDays,
  time_off: read TimeOff,
}

internal fn Counter.new(clock: ClockId, handbook: Handbook, time_off: TimeOff) -> Counter {
  require Int(clock) < handbook.clocks.size

  Counter { clock, terms: handbook.clocks[clock], closed: handbook.closed, time_off }
}

internal fn Counter.own_count(self, started: Day) -> Countdown {
  // It's counted from the clock's own length, through the stops that apply to that clock.
  claim if @terms.length.after(started) is some(plain_due) {
    result == @count_with_grants(started, plain_due)
  } else {
    result.due is none
  }

  plain_due = @terms.length.after(started) else return Countdown { due: none }
  @count_with_grants(started, plain_due)
}

// A deferral is counted as a run of its own, so it has a fresh limit on extensions.
internal fn Counter.deferred_count(self, deferral: Deferral) -> Countdown {
  claim result.rank() >= deferral.due

  time_off = @time_off.for_deferral(deferral.on)
  Counter { ..self, time_off }.count_with_grants(deferral.on, deferral.due)
}

// Counts through the stops that were granted in time. Each may move the deadline far enough for
// another to be in time, so it counts again until there are no more.
internal fn Counter.count_with_grants(self, start: Day, plain_due: Day) -> Countdown {
  require start < plain_due

  // Just the stops that were on file by the deadline count, with all their days.
  claim result
    == stops_of(@clock, @terms, @time_off.on_file(result.due else last_day))
      .count_to_open_day(start, plain_due, @closed)

  // No grant revives a run: on each earlier day, what was on file already put the deadline later.
  claim every day: Day {
    if day < (result.due else last_day) and @count_as_of(day, start, plain_due).due is some(due) {
      day < due
    }
  }

  var as_of = plain_due
  loop {
    decreases last_day - as_of
    invariant every day: Day {
      if @count_as_of(day, start, plain_due).due is some(due) { min(day + 1, as_of) <= due }
    }

    countdown = @count_as_of(as_of, start, plain_due)
    due = countdown.due else last_day
    prove every day: Day {
      if as_of <= day {
        due <= (@count_as_of(day, start, plain_due).due else last_day)
      }
    } by {
      more_on_file_never_hurts(
        self,
        @time_off.on_file(as_of),
        @time_off.on_file(day),
        start,
        plain_due,
      )
    }

    if not @time_off.has_grant(after: as_of, through: due) {
      proof records.file_changes_only_by_grants(@time_off, as_of, due)
      return countdown
    }

    as_of = due
  }
}

// Counts through all the stops that are on file on that day.
internal fn Counter.count_as_of(self, day: Day, start: Day, plain_due: Day) -> Countdown {
  require start < plain_due

  stops_of(@clock, @terms, @time_off.on_file(day)).count_to_open_day(start, plain_due, @closed)
}

internal proof fn more_on_file_never_hurts(
  counter: Counter,
  fewer: TimeOff,
  more: TimeOff,
  start: Day,
  plain_due: Day,
) {
  spec few = stops_of(counter.clock, counter.terms, fewer)
  spec many = stops_of(counter.clock, counter.terms, more)

  require start < plain_due

  claim if adds_to(fewer, more)
      and many.count_to_open_day(start, plain_due, counter.closed).due is some(later) {
    few.count_to_open_day(start, plain_due, counter.closed).due is some(sooner) and sooner <= later
  }

  if adds_to(fewer, more) {
    stops.more_stops_never_hurt(few, many, start, plain_due, counter.closed)
  }
}

fn stops_of(clock: ClockId, terms: ClockTerms, time_off: TimeOff) -> Stops {
  claim are_stops_of(result, clock, terms, time_off)

  Stops {
    leaves: time_off.leaves
      .filter(each => terms.pauses_for.has(each.kind))
      .map(each => each.during),
    extensions: time_off.extensions.filter(each => each.clock == clock).map(each => each.during),
    extension_limit: terms.extension_limit,
  }
}

// A clock is stopped on just the days of a leave that it pauses for, or of its own extension.
pub spec fn are_stops_of(
  stops: Stops,
  clock: ClockId,
  terms: ClockTerms,
  time_off: TimeOff,
) -> Bool {
  stops.extension_limit == terms.extension_limit and every day: Int {
    is_in(stops.leaves, day) == (any leave in time_off.leaves {
      terms.pauses_for.has(leave.kind) and leave.during.first <= day <= leave.during.last
    })
      and is_in(stops.extensions, day) == (any each in time_off.extensions {
        each.clock == clock and each.during.first <= day <= each.during.last
      })
  }
}

// The list has every clock that's running, and no other.
pub spec fn lists_every_run(
  found: [Run],
  handbook: Handbook,
  progress: SideTable<MilestoneId, Progress>,
  reached: Map<Point, Day>,
) -> Bool {
  (every run in found { is_running(run, handbook, progress, reached) })
    and every at, terms in handbook.clocks {
      lists_runs_of(found, at, terms.purpose, progress, reached)
    }
}

pub spec fn is_running(
  run: Run,
  handbook: Handbook,
  progress: SideTable<MilestoneId, Progress>,
  reached: Map<Point, Day>,
) -> Bool {
  handbook.clocks.get(Int(run.clock)) is some(terms)
    and running_since(terms.purpose, run.stake, progress, reached) == run.started
    and run.dismisses == ends_studies(run.stake, progress)
}

// What the claims mean by a deadline that dismisses. Ledger.expire is held to it too.
pub spec fn ends_studies(stake: Stake, progress: SideTable<MilestoneId, Progress>) -> Bool {
  match stake {
    :goal(penalty) => penalty is :dismissal
    :condition(id, _) | :part(id, _) =>
      progress.get(id) is some(each) and each.attempt_limit == each.attempts_used
    :result(_) => false
  }
}

pub spec fn lists_runs_of(
  found: [Run],
  clock: Int,
  purpose: Purpose,
  progress: SideTable<MilestoneId, Progress>,
  reached: Map<Point, Day>,
) -> Bool {
  every stake: Stake {
    if running_since(purpose, stake, progress, reached) is some(day) {
      has_run(found, clock, stake, day)
    }
  }
}

spec fn has_run(found: [Run], clock: Int, stake: Stake, day: Day) -> Bool {
  any run in found {
    Int(run.clock) == clock and run.stake == stake and run.started == day
  }
}

// What the claims mean by a clock that's running: the day since which it has put this at stake, or
// none if it hasn't. It follows README.md's table of purposes.
pub spec fn running_since(
  purpose: Purpose,
  stake: Stake,
  progress: SideTable<MilestoneId, Progress>,
  reached: Map<Point, Day>,
) -> Day? {
  match (purpose, stake) {
    (:reach(from, to, penalty), :goal(cost)) if cost == penalty and not reached.has(to) =>
      reached.get(from)
    (:conditions(id), :condition(of, at)) if of == id => {
      if (try progress.get(id)).parts.get(at) is some(:conditional(day)) { day } else { none }
    }
    (:parts(id), :part(of, at)) if of == id => {
      each = try progress.get(id)
      if each.passed_on is not none { return none }
      if each.parts.get(at) is some(:conditional(day) | :passed(day)) { day } else { none }
    }
    (:result(id, until), :result(of)) if of == id => {
      if until is some(point) and reached.has(point) { return none }
      (try progress.get(id)).passed_on
    }
    else => none
  }
}
