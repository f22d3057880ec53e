// Replays one student's record, in date order, into their standing on a day.
import ./calendar { Day }
import ./deadlines { Deadline }
import ./handbook { Handbook, MilestoneId, Point }
import ./progress { Progress }
import ./records { ConditionMet, Sitting, Student }
import ./standing { Cause, MilestoneStanding, Note, Obstacle, Remark, Standing, Status }

type Replay {
  handbook: read Handbook,
  student: read Student,
  today: Day,
  progress: SideTable<MilestoneId, Progress>,
  reached: Map<Point, Day> = Map(),  // The day when each point was first reached.
  dismissal: (Day, Cause)? = none,
  notes: List<Note> = [],
}

type Event { day: Day, milestone: MilestoneId, action: Action }
type Action = sit(Sitting) | meet_condition(part: Size)

// Returns the student's standing once that day's events have happened.
pub fn standing_on(handbook: Handbook, student: Student, today: Day) -> Standing {
  var replay = Replay.new(handbook, student, today)
  for event in events_through(student, today) {
    replay.pass_time(event.day)
    match event.action {
      :sit(sitting) => replay.hear(event.milestone, sitting, event.day)
      :meet_condition(part) => replay.meet_condition(event.milestone, part, event.day)
    }
  }

  replay.pass_time(today)
  replay.standing()
}

// Within a day, a milestone comes after its prerequisites, and a condition after its sitting.
fn events_through(student: Student, today: Day) -> List<Event> {
  sittings = student.sittings.map(((day, milestone), sitting) => {
    Event { day, milestone, action: :sit(sitting) }
  })

  conditions = student.conditions_met.sorted_by(met => met.part).map(met => {
    Event { day: met.day, milestone: met.milestone, action: :meet_condition(met.part) }
  })

  (sittings + conditions)
    .filter(event => event.day <= today)
    .sorted_by(event => (event.day, event.milestone))
}

fn Replay.new(handbook: Handbook, student: Student, today: Day) -> Replay {
  progress =
    SideTable<MilestoneId, Progress>.filled_by(handbook.milestones, milestone => milestone.fresh())
  var replay = Replay { handbook, student, today, progress }
  if student.admitted <= today { replay.reached[:admission] = student.admitted }
  replay
}

// Applies each deadline that fell before this day, in order, since one expiry can end other clocks.
fn Replay.pass_time(edit self, day: Day) {
  loop {
    // Probation changes nothing here. It's shown by a deadline that stays in the list, overdue.
    missed = @deadlines().filter(each => each.rank() < day and each.stake is not :goal(:probation))
    earliest = missed.map(each => each.rank()).min() else return
    for deadline in missed {
      if deadline.rank() == earliest { @expire(deadline, earliest + 1) }
    }
  }
}

fn Replay.deadlines(self) -> List<Deadline> {
  if @dismissal is not none or @reached.has(:degree) { return [] }
  deadlines.running(@handbook, @student, @progress, @reached)
}

fn Replay.expire(edit self, deadline: Deadline, day: Day) {
  @notes.push(Note { day, subject: deadline.subject, remark: :expired(deadline) })
  match deadline.stake {
    :goal(_) => @dismiss(day, :out_of_time(deadline))
    :condition(id, part) | :part(id, part) => {
      @progress[id].lose(part)
      @take_stock(id, day)
    }
    :result(id) => @progress[id] = @handbook.milestones[id].fresh()
  }
}

// Counts a sitting, or notes why it doesn't count. One that doesn't count uses no attempt.
fn Replay.hear(edit self, id: MilestoneId, sitting: Sitting, day: Day) {
  require Int(id) < @progress.items.size

  spec before = old @progress[id]

  // A voided sitting changes nothing, and nor does one whose committee fell short on that date.
  claim if @is_voided(sitting) or not @had_committee(id, day) {
    identical(self, Replay { ..old self, notes: @notes })
  }

  // A sitting that counts uses one attempt. No sitting takes away a part that was already earned.
  claim @progress[id].attempts_used
    == before.attempts_used + Int((old self).objection(id, sitting, day) is none)
  claim every at, part in before.parts { part is :owed or @progress[id].parts[at] == part }

  milestone = @handbook.milestones[id]
  if @objection(id, sitting, day) is some(remark) {
    @notes.push(Note { day, subject: milestone.name, remark })
    return
  }

  if @student.leave_on(day) is not none {
    @notes.push(Note { day, subject: milestone.name, remark: :sat_on_leave })
  }

  for at, part in @progress[id].parts {
    if part is not :owed and sitting.marks[at] is not none {
      @notes.push(Note { day, subject: milestone.part_title(at), remark: :mark_ignored })
    }
  }

  @progress[id].sit(sitting.marks, day)
  @take_stock(id, day)
}

// Returns why a sitting doesn't count, or none if it does.
fn Replay.objection(self, id: MilestoneId, sitting: Sitting, day: Day) -> Remark? {
  claim (result is none)
    == (not @is_voided(sitting)
      and @obstacle(id, day) is none
      and any at, part in @progress[id].parts {
        part is :owed and sitting.marks.get(at) is some(some(_))
      })

  if sitting.voided_on is some(voided_on) and voided_on <= @today { return :voided(voided_on) }
  if @obstacle(id, day) is some(obstacle) { return :not_counted(obstacle) }
  for at, part in @progress[id].parts {
    if part is :owed and sitting.marks[at] is not none { return none }
  }

  :nothing_owed_was_sat
}

// This one rule decides both what may be attempted now, and whether a past sitting counted. It
// mustn't look at leaves, or one that's granted afterward would cancel a pass.
fn Replay.obstacle(self, id: MilestoneId, day: Day) -> Obstacle? {
  claim (result is none)
    == (@student.admitted <= day
      and @dismissal is none
      and @progress[id].parts.has(:owed)
      and (every other in @handbook.milestones[id].prerequisites {
        @progress.get(other) is some(each) and each.is_passed()
      })
      and @had_committee(id, day))

  milestone = @handbook.milestones[id]
  if day < @student.admitted { return :not_admitted }
  if @dismissal is not none { return :dismissed }
  if @progress[id].is_passed() { return :already_passed }
  if not @progress[id].owes_a_part() { return :awaiting_conditions }
  if milestone.prerequisites.first_where(other => not @progress[other].is_passed()) is some(other) {
    return :prerequisite(@handbook.milestones[other].name)
  }

  committee = @student.changes.committee_on(day)
  unmet = committee.unmet(milestone.requirements, @handbook.faculty, day)
  if unmet.is_empty() { none } else { :committee(unmet) }
}

fn Replay.meet_condition(edit self, id: MilestoneId, part: Size, day: Day) {
  subject = @handbook.milestones[id].part_title(part)
  if @dismissal is not none {
    @notes.push(Note { day, subject, remark: :not_counted(:dismissed) })
  } else if @progress[id].meet_condition(part, day) {
    @take_stock(id, day)
  } else {
    @notes.push(Note { day, subject, remark: :no_open_condition })
  }
}

// Records what follows from a change to one milestone's progress.
fn Replay.take_stock(edit self, id: MilestoneId, day: Day) {
  if @progress[id].owes_a_part() and not @progress[id].has_attempts_left() {
    @dismiss(day, :out_of_attempts(@handbook.milestones[id].name))
  }

  if @progress[id].is_passed() { @reach(:milestone(id), day) }
  if @is_candidate() { @reach(:candidacy, day) }
  if @progress.items.all(each => each.is_passed()) { @reach(:degree, day) }
}

fn Replay.reach(edit self, point: Point, day: Day) {
  if not @reached.has(point) { @reached[point] = day }
}

fn Replay.dismiss(edit self, day: Day, take cause: Cause) {
  if @dismissal is none { @dismissal = (day, cause) }
}

fn Replay.is_candidate(self) -> Bool { @handbook.candidacy.all(id => @progress[id].is_passed()) }

fn Replay.status(self) -> Status {
  if @today < @student.admitted { return :not_admitted }
  if @dismissal is some((day, cause)) { return :dismissed(day, cause) }
  if @reached.get(:degree) is some(day) { return :complete(day) }
  if @is_candidate() { return :candidate }
  if @reached.has(:candidacy) { :candidacy_lapsed } else { :precandidate }
}

fn Replay.standing(self) -> Standing {
  leave = @student.leave_on(@today)
  var milestones = List<MilestoneStanding>()
  for id: MilestoneId, milestone in @handbook.milestones {
    var obstacle = @obstacle(id, @today)
    if leave is not none and obstacle is none | some(:committee(_)) { obstacle = :on_leave }
    if obstacle is none and @student.sittings.has((@today, id)) { obstacle = :already_sat_today }
    milestones.push(MilestoneStanding {
      name: milestone.name,
      part_names: milestone.parts,
      progress: @progress[id],
      obstacle,
    })
  }

  Standing {
    student: @student.name,
    day: @today,
    status: @status(),
    leave,
    milestones,
    deadlines: @deadlines().sorted_by(deadline => deadline.urgency()),
    notes: @notes,
  }
}

spec fn Replay.is_voided(self, sitting: Sitting) -> Bool {
  sitting.voided_on is some(day) and day <= @today
}

spec fn Replay.had_committee(self, id: MilestoneId, day: Day) -> Bool {
  requirements = @handbook.milestones[id].requirements
  @student.changes.committee_on(day).meets_all(requirements, @handbook.faculty, day)
}
