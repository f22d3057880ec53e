// Which clocks are running for a student, and which of their deadlines controls.
import ./calendar { Day }
import ./handbook { ClockId, ClockTerms, Handbook, MilestoneId, Penalty, Point, Purpose }
import ./progress { Progress }
import ./records { TimeOff }
import ./stops { Countdown, Stops }

// One run of a clock. A clock for conditions or parts runs separately for each part.
pub data Deadline {
  clock: Text,
  subject: Text,  // The name of the goal, the part or the milestone that's at stake.
  stake: Stake,
  started: Day,
  countdown: Countdown,
}

// What a missed deadline costs.
pub type Stake =
  | goal(Penalty)
  | condition(MilestoneId, part: Size)
  | part(MilestoneId, part: Size)
  | result(MilestoneId)

// The day that a deadline falls on, for comparing. One with no date comes after every day.
pub fn Deadline.rank(self) -> Int { @countdown.due else (calendar.last_day + 1) }

// Of two deadlines on the same day, the one that costs more comes first.
pub fn Deadline.urgency(self) -> (Int, Int) {
  mildness = match @stake {
    :goal(:dismissal) => 0
    :result(_) => 1
    :part(_, _) => 2
    :condition(_, _) => 3
    :goal(:probation) => 4
  }

  (@rank(), mildness)
}

// Returns the next deadline to fall due. One that has been missed can't hide one that's to come.
pub fn controlling(deadlines: [Deadline], today: Day) -> Deadline? {
  claim if result is some(chosen) { deadlines.has(chosen) }
  claim if result?.countdown.due is some(due) { due >= today }

  // No deadline that's still to come is earlier, and none on the same day hides a dismissal.
  claim every other in deadlines {
    if other.countdown.due is some(other_due) and other_due >= today {
      result is some(chosen)
        and chosen.countdown.due is some(due)
        and due <= other_due
        and (due < other_due or other.stake is not :goal(:dismissal) or chosen.stake == other.stake)
    }
  }

  deadlines.filter(deadline => deadline.rank() >= today).min_by(deadline => deadline.urgency())
}

// A clock that's running. When it's due depends on the student's leaves and extensions.
pub data Run { clock: ClockId, subject: Text, stake: Stake, started: Day }

// Runs follow from the student's progress, so there's no list of them to keep up to date.
pub fn runs(
  handbook: Handbook,
  progress: SideTable<MilestoneId, Progress>,
  reached: Map<Point, Day>,
) -> List<Run> {
  var found = List<Run>()
  for clock: ClockId, _ in handbook.clocks {
    found.append(runs_of(clock, handbook, progress, reached))
  }

  found
}

fn runs_of(
  clock: ClockId,
  handbook: Handbook,
  progress: SideTable<MilestoneId, Progress>,
  reached: Map<Point, Day>,
) -> List<Run> {
  var found = List<Run>()
  match handbook.clocks[clock].purpose {
    :reach(from, to, penalty) => if reached.get(from) is some(started) and not reached.has(to) {
      found.push(Run { clock, subject: handbook.point_name(to), stake: :goal(penalty), started })
    }
    :conditions(id) => for at, part in progress[id].parts {
      :conditional(started) = part else continue
      subject = handbook.milestones[id].part_title(at)
      found.push(Run { clock, subject, stake: :condition(id, at), started })
    }
    :parts(id) => if not progress[id].is_passed() {
      for at, part in progress[id].parts {
        :conditional(started) | :passed(started) = part else continue
        subject = handbook.milestones[id].part_title(at)
        found.push(Run { clock, subject, stake: :part(id, at), started })
      }
    }
    :result(id, until) => {
      is_safe = until is some(point) and reached.has(point)
      if progress[id].passed_on is some(started) and not is_safe {
        subject = handbook.milestones[id].name
        found.push(Run { clock, subject, stake: :result(id), started })
      }
    }
  }

  found
}

// Returns the day when the clock would run out if nothing ever stopped it.
pub fn Run.plain_due(self, handbook: Handbook) -> Day? {
  handbook.clocks[@clock].length.after(@started)
}

pub fn Run.deadline(self, handbook: Handbook, time_off: TimeOff) -> Deadline {
  terms = handbook.clocks[@clock]
  countdown = if @plain_due(handbook) is some(plain_due) {
    stops_of(@clock, terms, time_off).count_down(@started, plain_due)
  } else {
    Countdown { due: none }
  }

  Deadline { clock: terms.name, subject: @subject, stake: @stake, started: @started, countdown }
}

fn stops_of(clock: ClockId, terms: ClockTerms, time_off: TimeOff) -> Stops {
  Stops {
    leaves: time_off.leaves
      .filter(each => terms.pauses_for.has(each.kind))
      .map(each => each.during),
    extensions: time_off.extensions.filter(each => each.clock == clock).map(each => each.during),
    extension_limit: terms.extension_limit,
  }
}
