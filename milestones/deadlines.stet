// Which clocks are running for a student, and which of their deadlines controls.
import ./calendar { Day }
import ./handbook { ClockId, Handbook, MilestoneId, Penalty, Point, Purpose }
import ./progress { Progress }
import ./records { TimeOff }
import ./stops { Countdown, Stops }

// One run of a clock. A clock for conditions or parts runs separately for each part.
pub data Deadline {
  clock: Text,
  subject: Text,  // The name of the goal, the part or the milestone that's at stake.
  stake: Stake,
  started: Day,
  countdown: Countdown,
}

// What a missed deadline costs.
pub type Stake =
  | goal(Penalty)
  | condition(MilestoneId, part: Size)
  | part(MilestoneId, part: Size)
  | result(MilestoneId)

// The day that a deadline falls on, for comparing. One with no date comes after every day.
pub fn Deadline.rank(self) -> Int { @countdown.due else (calendar.last_day + 1) }

// Of two deadlines on the same day, the one that costs more comes first.
pub fn Deadline.urgency(self) -> (Int, Int) {
  mildness = match @stake {
    :goal(:dismissal) => 0
    :result(_) => 1
    :part(_, _) => 2
    :condition(_, _) => 3
    :goal(:probation) => 4
  }

  (@rank(), mildness)
}

// Returns the next deadline to fall due. One that has been missed can't hide one that's to come.
pub fn controlling(deadlines: [Deadline], today: Day) -> Deadline? {
  claim if result is some(chosen) { deadlines.has(chosen) }
  claim if result?.countdown.due is some(due) { due >= today }

  // No deadline that's still to come is earlier, and none on the same day hides a dismissal.
  claim every other in deadlines {
    if other.countdown.due is some(other_due) and other_due >= today {
      result is some(chosen)
        and chosen.countdown.due is some(due)
        and due <= other_due
        and (due < other_due or other.stake is not :goal(:dismissal) or chosen.stake == other.stake)
    }
  }

  deadlines.filter(deadline => deadline.rank() >= today).min_by(deadline => deadline.urgency())
}

// Deadlines follow from the student's progress, so there's no list of them to keep up to date.
pub fn running(
  handbook: Handbook,
  time_off: TimeOff,
  progress: SideTable<MilestoneId, Progress>,
  reached: Map<Point, Day>,
) -> List<Deadline> {
  var found = List<Deadline>()
  for id: ClockId, clock in handbook.clocks {
    for (subject, stake, started) in runs(clock.purpose, handbook, progress, reached) {
      countdown = count_down(handbook, id, time_off, started)
      found.push(Deadline { clock: clock.name, subject, stake, started, countdown })
    }
  }

  found
}

// Returns the subject, the stake and the starting day of each run of one clock.
fn runs(
  purpose: Purpose,
  handbook: Handbook,
  progress: SideTable<MilestoneId, Progress>,
  reached: Map<Point, Day>,
) -> List<(Text, Stake, Day)> {
  var found = List<(Text, Stake, Day)>()
  match purpose {
    :reach(from, to, penalty) => if reached.get(from) is some(started) and not reached.has(to) {
      found.push((handbook.point_name(to), :goal(penalty), started))
    }
    :conditions(id) => for at, part in progress[id].parts {
      :conditional(sat_on) = part else continue
      found.push((handbook.milestones[id].part_title(at), :condition(id, at), sat_on))
    }
    :parts(id) => if not progress[id].is_passed() {
      for at, part in progress[id].parts {
        :conditional(sat_on) | :passed(sat_on) = part else continue
        found.push((handbook.milestones[id].part_title(at), :part(id, at), sat_on))
      }
    }
    :result(id, until) => {
      is_safe = until is some(point) and reached.has(point)
      if progress[id].passed_on is some(passed_on) and not is_safe {
        found.push((handbook.milestones[id].name, :result(id), passed_on))
      }
    }
  }

  found
}

fn count_down(handbook: Handbook, id: ClockId, time_off: TimeOff, started: Day) -> Countdown {
  clock = handbook.clocks[id]
  plain_due = clock.length.after(started) else return Countdown { due: none }
  stops = Stops {
    leaves: time_off.leaves
      .filter(each => clock.pauses_for.has(each.kind))
      .map(each => each.during),
    extensions: time_off.extensions.filter(each => each.clock == id).map(each => each.during),
    extension_limit: clock.extension_limit,
  }

  stops.count_down(started, plain_due)
}
