// Where a student stands on one day. This is what a replay returns.
import ./calendar { Day }
import ./committee { Requirement }
import ./progress { Progress }
import ./records { Leave }

pub data Standing {
  student: Text,
  day: Day,
  status: Status,
  leave: Leave?,
  milestones: List<MilestoneStanding>,
  notes: List<Note>,
}

pub type Status =
  | not_admitted
  | precandidate
  | candidate
  | candidacy_lapsed  // was a candidate, until a result went stale
  | complete(Day)
  | dismissed(Day, Cause)

pub type Cause = out_of_attempts(milestone: Text)

pub data MilestoneStanding {
  name: Text,
  part_names: List<Text>,
  progress: Progress,
  obstacle: Obstacle?,  // This is none if the milestone may be attempted now.
}

// Why a milestone can't be attempted, which is also why a sitting of it wouldn't count.
pub type Obstacle =
  | not_admitted
  | dismissed
  | already_passed
  | awaiting_conditions
  | prerequisite(Text)
  | on_leave
  | committee(unmet: List<Requirement>)
  | already_sat_today

// Something in the record that didn't count, or no longer does.
pub data Note { day: Day, subject: Text, remark: Remark }

pub type Remark =
  | voided(on: Day)
  | not_counted(Obstacle)
  | nothing_owed_was_sat
  | mark_ignored  // The part wasn't owed.
  | no_open_condition

// Returns the milestones that may be attempted now.
pub fn Standing.open_milestones(self) -> List<MilestoneStanding> {
  @milestones.filter(milestone => milestone.obstacle is none)
}
