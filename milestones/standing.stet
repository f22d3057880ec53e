// Where a student stands on one day. This is what a replay returns.
import ./calendar { Count, Day }
import ./committee { Requirement }
import ./deadlines { Deadline }
import ./progress { Progress }
import ./records { Leave, Request }

pub data Standing {
  student: Text,
  day: Day,
  status: Status,
  leave: Leave?,
  milestones: List<MilestoneStanding>,
  deadlines: List<Deadline>,  // Every clock that's running or overdue, the most urgent first.
  notes: List<Note>,
}

pub type Status =
  | not_admitted
  | precandidate
  | candidate
  | candidacy_lapsed  // was a candidate, until a result went stale
  | complete(Day)
  | dismissed(Day, Cause)

pub type Cause = out_of_attempts(milestone: Text) | out_of_time(Deadline)

pub data MilestoneStanding {
  name: Text,
  part_names: List<Text>,
  progress: Progress,
  obstacle: Obstacle?,  // This is none if the milestone may be attempted now.
}

// Why a milestone can't be attempted. Except for a leave, it's also why a sitting wouldn't count.
pub type Obstacle =
  | not_admitted
  | dismissed
  | already_passed
  | awaiting_conditions
  | prerequisite(Text)
  | on_leave
  | committee(unmet: List<Requirement>)
  | already_sat_today

// A petition, or something in the record that didn't count, no longer does, or is worth a second
// look.
pub data Note { day: Day, subject: Text, remark: Remark }

pub type Remark =
  | voided(on: Day)
  | not_counted(Obstacle)
  | sat_on_leave
  | nothing_owed_was_sat
  | mark_ignored  // The part wasn't owed.
  | no_open_condition
  | expired(Deadline)
  | late_extension(first: Day, missed: Day, Lateness)  // The note's subject is the clock.
  | late_leave(kind: Text, first: Day, missed: Day)  // So is this one's.
  | petition(Request, Outcome)  // The note's subject is the milestone or the clock.
  | dismissal_lifted(dismissed_on: Day, Cause)

pub type Lateness = began | granted

// What a petition did, or why it didn't count.
pub type Outcome =
  | waived(parts: List<Text>)  // just those that were owed or conditional
  | allowed(attempt_limit: Count)
  | deferred(subjects: List<Text>)  // What's at stake in each run that it applied to.
  | not_counted(Obstacle)
  | nothing_to_waive
  | clock_not_running

pub fn Outcome.has_counted(self) -> Bool { self is :waived(_) | :allowed(_) | :deferred(_) }

pub fn Standing.controlling_deadline(self) -> Deadline? { deadlines.controlling(@deadlines, @day) }

// A student is on probation from missing such a goal's deadline until they reach the goal.
pub fn Standing.is_on_probation(self) -> Bool {
  @deadlines.any(deadline => deadline.stake is :goal(:probation) and deadline.rank() < @day)
}

// Returns the milestones that may be attempted now.
pub fn Standing.open_milestones(self) -> List<MilestoneStanding> {
  @milestones.filter(milestone => milestone.obstacle is none)
}

// A part, a result or a condition has gone stale or lapsed, or a dismissal clock has run out.
pub spec fn has_expiry(notes: [Note]) -> Bool {
  any note in notes { note.remark is :expired(_) }
}
