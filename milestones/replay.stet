// Replays one student's record, in date order, into their standing on a day.
part laws/closed, laws/credit, laws/deferrals, laws/grants, laws/petitions, laws/time_off
part laws/voids, laws/shared, laws/lists

import ./calendar { ClosedDays, Day }
import ./deadlines { Counter, Deadline, Deferral, Run }
import ./handbook { Handbook, MilestoneId }
import ./late { Stretch }
import ./ledger { Event, Ledger, waives }
import ./records { Petition, Sitting, Student, TimeOff, adds_to }
import ./standing { MilestoneStanding, Note, Standing, has_expiry }
import ./stops { Countdown }

// Returns the student's standing once that day's events have happened.
pub fn standing_on(handbook: Handbook, student: Student, today: Day) -> Standing {
  claim result.milestones.size == handbook.milestones.size

  // Nobody has used more attempts than the handbook's limit plus those allowed to them by today, or
  // is offered one that's over that.
  claim every at, each in result.milestones {
    if handbook.milestones[at].attempt_limit is some(limit) {
      each.progress.attempts_used + Int(each.obstacle is none)
        <= limit + allowed_by(student, at, today)
    }
  }

  // Each part that's shown as passed or conditional was passed at a real sitting, before a proper
  // committee.
  claim every id: MilestoneId {
    if result.milestones.get(Int(id)) is some(each) {
      every at, part in each.progress.parts {
        if part.sat_on() is some(day) { was_passed(handbook, student, id, at, day, today) }
      }
    }
  }

  // Any other part that isn't owed was waived on that day, by a petition that covers it.
  claim every id, each in result.milestones {
    every at, part in each.progress.parts {
      if part is :waived(day) { day <= today and was_waived(handbook, student, id, at, day) }
    }
  }

  // Any deadline that has gone by has had its effect, or is shown as probation.
  claim every each in result.deadlines {
    if each.countdown.due is some(due) { due >= today or each.stake is :goal(:probation) }
  }

  // No deadline falls on a closed day, and none was moved off an open one.
  claim every each in result.deadlines {
    if each.countdown.due is some(due) { not handbook.closed.has(due) }
  }

  claim every each in result.deadlines {
    if each.countdown.moved_from is some(day) { handbook.closed.has(day) }
  }

  // A deferral has reached each listed run of its clock that had started by the end of its date.
  claim every each in result.deadlines { honors_deferrals(each, handbook, student, today) }

  start = Ledger.new(handbook, student.admitted, student.changes, today)
  events = events_through(student, today)
  on_file = student.on_file(today)
  proof deferrals_are_finished(start, events, on_file.time_off, today)
  end = replay(start, events, on_file.time_off, today)

  // Without this step, the limit on attempts takes a long search.
  prove every at, each in end.ledger.progress.items {
    if handbook.milestones[at].attempt_limit is some(limit) {
      each.attempt_limit is some(raised) and raised <= limit + allowed_by(student, at, today)
    }
  } by {
    prove end.ledger.extra_attempts(at) <= allowed_by(student, at, today)
  }

  proof parts_are_on_record(end.ledger, events, student, today)
  proof standing_has_the_deferrals(end.ledger, end.past, events, student, today)
  standing_of(end.ledger, end.past, on_file, today)
}

fn standing_of(ledger: Ledger, past: [Stretch], student: Student, today: Day) -> Standing {
  claim every note in ledger.notes { result.notes.has(ledger.final_note(note)) }
  claim ledger.status(today) returns _ and running(ledger, student.time_off) returns _
  claim milestone_standings(ledger, student, today) returns _
  claim result.student == student.name and result.day == today
  claim result.status == ledger.status(today) and result.leave == student.time_off.leave_on(today)
  claim result.milestones == milestone_standings(ledger, student, today)
  claim result.milestones.size == ledger.handbook.milestones.size
  claim result.deadlines == by_urgency(running(ledger, student.time_off))
  claim every each in result.deadlines {
    if each.countdown.due is some(due) { not ledger.handbook.closed.has(due) }
  }

  claim every each in result.deadlines {
    if each.countdown.moved_from is some(day) { ledger.handbook.closed.has(day) }
  }

  // No clock that's running falls due between today and the controlling deadline.
  claim every run in ledger.runs() {
    if deadline_of(run, ledger, student.time_off).countdown.due is some(due) and due >= today {
      result.controlling_deadline()?.countdown.due is some(next) and today <= next <= due
    }
  }

  current = running(ledger, student.time_off)
  ledger_notes = ledger.notes.map(note => ledger.final_note(note))
  other_notes = late.notes(ledger.handbook, student.time_off, past, current)
    + sitting_notes(ledger.handbook, student, today)

  Standing {
    student: student.name,
    day: today,
    status: ledger.status(today),
    leave: student.time_off.leave_on(today),
    milestones: milestone_standings(ledger, student, today),
    deadlines: by_urgency(current),
    notes: (ledger_notes + other_notes).sorted_by(note => note.day),
  }
}

// A milestone's turn has its waiver, then its sitting and then its conditions. A voided sitting
// isn't an event at all.
fn events_through(student: Student, today: Day) -> List<Event> {
  claim every event in result { is_on_record(event, student, today) }
  claim every (day, id), sitting in student.sittings {
    not stands(sitting, day, today) or result.has(Event { day, action: :sit(id, sitting.marks) })
  }

  claim every at: Int {
    result.count(event => event.allows(at)) == allowed_by(student, at, today)
  }

  claim finishes_each_deferral(result, student, today)
  claim every at in 1..result.size { may_follow(result[at - 1], result[at]) }

  claim identical(
    result,
    in_turn(petition_events(student.petitions_through(today)), exam_events(student, today)),
  )

  petitions = petition_events(student.petitions_through(today))
  exams = exam_events(student, today)
  prove every event in petitions { is_on_record(event, student, today) }
  prove every event in exams { is_on_record(event, student, today) }
  prove every at: Int {
    petitions.count(event => event.allows(at)) == allowed_by(student, at, today)
  }

  in_turn(petitions, exams)
}

fn in_turn(petitions: [Event], exams: [Event]) -> List<Event> {
  (petitions + exams).sorted_by(event => event.turn())
}

// Any petition may be the one that lifts a dismissal, so each brings a review.
fn petition_events(petitions: [Petition]) -> List<Event> {
  petitions.map(each => Event { day: each.day, action: :petition(each.request) })
    + petitions.map(each => Event { day: each.day, action: :review_dismissal })
    + petitions.filter_map(finishing_event)
}

fn finishing_event(petition: Petition) -> Event? {
  :defer(clock, due) = petition.request else return none
  Event { day: petition.day, action: :finish_deferral(clock, due) }
}

fn exam_events(student: Student, today: Day) -> List<Event> {
  sittings = student.sittings.entry_list()
    .filter(entry => entry.value.voided_by(today) is none)
    .map(entry => Event { day: entry.key.0, action: :sit(entry.key.1, entry.value.marks) })

  conditions = student.conditions_met
    .sorted_by(met => met.part)
    .map(met => Event { day: met.day, action: :meet_condition(met.milestone, met.part) })

  (sittings + conditions).filter(event => event.day <= today)
}

data Replayed { ledger: Ledger, past: List<Stretch> }

fn replay(take start: Ledger, events: [Event], time_off: TimeOff, today: Day) -> Replayed {
  claim identical(result.ledger.handbook, start.handbook)
    and identical(result.ledger.changes, start.changes)
    and result.ledger.admitted == start.admitted
  claim if comes_from(start, events) { comes_from(result.ledger, events) }
  claim every each in running(result.ledger, time_off) { not is_missed(each, today) }
  claim every at in 0..start.progress.items.size {
    result.ledger.extra_attempts(at)
      <= start.extra_attempts(at) + events.count(event => event.allows(at))
  }

  var ledger = start, past = List<Stretch>()
  for done, event in events {
    invariant identical(ledger.handbook, (old start).handbook)
    invariant identical(ledger.changes, (old start).changes)
    invariant if comes_from(old start, events) { comes_from(ledger, events) }
    invariant every at in 0..ledger.progress.items.size {
      ledger.extra_attempts(at)
        <= (old start).extra_attempts(at) + events[..done].count(each => each.allows(at))
    }

    pass_time(edit ledger, edit past, time_off, event.day)
    if event.action is not :review_dismissal or not is_out_of_time(ledger, time_off, event.day) {
      ledger.enter(event)
    }
  }

  pass_time(edit ledger, edit past, time_off, today)
  Replayed { ledger, past }
}

// Returns true if a clock dismissed the student, and is still overdue on this day.
fn is_out_of_time(ledger: Ledger, time_off: TimeOff, day: Day) -> Bool {
  some((_, :out_of_time(missed))) = ledger.dismissal else return false
  ledger.unfinished_runs()
    .map(run => deadline_of(run, ledger, time_off))
    .any(each => each.clock == missed.clock and each.rank() < day)
}

// Applies each deadline that fell before this day, in order, since one expiry can end other clocks.
// Once a dismissal is lifted, those include the ones that went by during it.
fn pass_time(edit ledger: Ledger, edit past: List<Stretch>, time_off: TimeOff, day: Day) {
  claim identical(ledger.handbook, old ledger.handbook)
    and identical(ledger.changes, old ledger.changes)
  claim every id, each in ledger.progress.items {
    every at, part in each.parts {
      part is :owed or part == (old ledger).progress.items[id].parts[at]
    }
  }

  claim every at in 0..ledger.progress.items.size {
    ledger.extra_attempts(at) <= (old ledger).extra_attempts(at)
  }

  claim ledger.has_only_lost(old ledger)
  claim every each in running(ledger, time_off) { not is_missed(each, day) }

  // Time changes a ledger only by a deadline that's missed, and that always leaves a note.
  claim running(old ledger, time_off) returns _
  claim if running(old ledger, time_off).any(each => is_missed(each, day)) {
    has_expiry(ledger.notes)
  } else {
    identical(ledger, old ledger)
  }

  loop {
    invariant ledger.has_only_lost(old ledger)
    invariant identical(ledger, old ledger)
      or (running(old ledger, time_off) returns _
        and running(old ledger, time_off).any(each => is_missed(each, day))
        and has_expiry(ledger.notes))

    current = running(ledger, time_off)
    missed = missed_by(current, day)
    earliest = missed.map(each => each.rank()).min() else {
      past.push(Stretch { deadlines: current, until: day })
      return
    }

    past.push(Stretch { deadlines: current, until: earliest + 1 })
    expire_those_due(edit ledger, missed, earliest)
  }
}

fn expire_those_due(edit ledger: Ledger, missed: [Deadline], due: Int) {
  proved require every each in missed { ledger.can_lose(each.stake) }

  for at, deadline in missed {
    invariant ledger.has_only_lost(old ledger)
    invariant has_expiry(ledger.notes) or every each in missed[..at] { each.rank() != due }

    if deadline.rank() == due { ledger.expire(deadline, due + 1) }
  }
}

fn missed_by(list: [Deadline], day: Day) -> List<Deadline> {
  list.filter(each => is_missed(each, day))
}

// Probation changes nothing in a ledger. It's shown by a deadline that stays in the list, overdue.
fn is_missed(deadline: Deadline, day: Day) -> Bool {
  deadline.rank() < day and deadline.stake is not :goal(:probation)
}

fn running(ledger: Ledger, time_off: TimeOff) -> List<Deadline> {
  claim result.size == ledger.runs().size
  claim every each in result { ledger.can_lose(each.stake) }
  claim every at, run in ledger.runs() { result[at] == deadline_of(run, ledger, time_off) }

  ledger.runs().map(run => deadline_of(run, ledger, time_off))
}

fn deadline_of(run: Run, ledger: Ledger, time_off: TimeOff) -> Deadline {
  run.deadline(ledger.handbook, time_off, ledger.deferrals_of(run))
}

fn by_urgency(take list: List<Deadline>) -> List<Deadline> {
  claim is_permutation(result, list)

  list.sorted_by(deadline => deadline.urgency())
}

fn milestone_standings(ledger: Ledger, student: Student, today: Day) -> List<MilestoneStanding> {
  claim result.size == ledger.progress.items.size
  claim every at, each in result {
    each.progress == ledger.progress.items[at]
      and (each.obstacle is not none or each.progress.has_attempts_left())
  }

  // A milestone is offered just when a sitting would count, except on leave or twice in a day.
  claim every id: MilestoneId {
    if result.get(Int(id)) is some(each) {
      (each.obstacle is none)
        == (ledger.is_open(id, today)
          and not student.sittings.has((today, id))
          and every leave in student.time_off.leaves {
            today < leave.during.first or leave.during.last < today
          })
    }
  }

  claim every id: MilestoneId {
    if result.get(Int(id)) is some(each) {
      on_leave = student.time_off.leave_on(today) is not none
      sat = student.sittings.has((today, id))
      milestone_standing(ledger, id, on_leave, sat, today) returns _
        and each == milestone_standing(ledger, id, on_leave, sat, today)
    }
  }

  is_on_leave = student.time_off.leave_on(today) is not none
  var milestones = List<MilestoneStanding>()
  for id: MilestoneId, _ in ledger.handbook.milestones {
    was_sat = student.sittings.has((today, id))
    milestones.push(milestone_standing(ledger, id, is_on_leave, was_sat, today))
  }

  milestones
}

fn milestone_standing(
  ledger: Ledger,
  id: MilestoneId,
  is_on_leave: Bool,
  was_sat: Bool,
  today: Day,
) -> MilestoneStanding {
  var obstacle = ledger.obstacle(id, today)
  if is_on_leave and obstacle is none | some(:committee(_)) { obstacle = :on_leave }
  if obstacle is none and was_sat { obstacle = :already_sat_today }

  milestone = ledger.handbook.milestones[id]
  MilestoneStanding {
    name: milestone.name,
    part_names: milestone.parts,
    progress: ledger.progress[id],
    obstacle,
  }
}

// Names the sittings that were voided or held during a leave, neither of which a ledger can see.
fn sitting_notes(handbook: Handbook, student: Student, today: Day) -> List<Note> {
  var notes = List<Note>()
  for (day, id) in student.sittings.keys().filter(((day, _)) => day <= today).sorted() {
    subject = handbook.milestones[id].name
    if student.sittings[(day, id)].voided_by(today) is some(voided_on) {
      notes.push(Note { day, subject, remark: :voided(voided_on) })
    } else if student.time_off.leave_on(day) is not none {
      notes.push(Note { day, subject, remark: :sat_on_leave })
    }
  }

  notes
}

// The extra attempts that the student has been granted for this milestone, up to today.
spec fn allowed_by(student: Student, at: Int, today: Day) -> Int {
  student.petitions.count(each => {
    each.day <= today and each.request is :allow(id) and Int(id) == at
  })
}

spec fn was_passed(
  handbook: Handbook,
  student: Student,
  id: MilestoneId,
  at: Int,
  day: Day,
  today: Day,
) -> Bool {
  student.sittings.get((day, id)) is some(sitting)
    and stands(sitting, day, today)
    and sitting.marks.get(at) is some(some(:passed | :conditional))
    and handbook.milestones.get(Int(id)) is some(milestone)
    and student.changes.committee_on(day).meets_all(milestone.requirements, handbook.faculty, day)
}

spec fn was_waived(handbook: Handbook, student: Student, id: Int, at: Int, day: Day) -> Bool {
  any petition in student.petitions {
    petition.day == day and waives(petition.request, handbook, id, at)
  }
}

spec fn honors_deferrals(
  deadline: Deadline,
  handbook: Handbook,
  student: Student,
  today: Day,
) -> Bool {
  every petition in student.petitions {
    if petition.request is :defer(clock, due)
        and handbook.clocks.get(Int(clock))?.name == deadline.clock
        and max(student.admitted, deadline.started) <= petition.day <= today {
      deadline.rank() >= due
    }
  }
}

spec fn finishes_each_deferral(events: [Event], student: Student, today: Day) -> Bool {
  every petition in student.petitions {
    if petition.request is :defer(clock, due) and petition.day <= today {
      events.has(Event { day: petition.day, action: :finish_deferral(clock, due) })
    }
  }
}

// On one day, extra attempts and deferrals come first, then any lifting and then the milestones.
// The deferrals are finished last.
spec fn may_follow(first: Event, next: Event) -> Bool {
  if first.day != next.day { return first.day < next.day }
  match first.action {
    :petition(:allow(_) | :defer(_, _)) => true
    :review_dismissal => next.action is not :petition(:allow(_) | :defer(_, _))
    :petition(:waive(id, _)) | :sit(id, _) | :meet_condition(id, _) => match next.action {
      :petition(:allow(_) | :defer(_, _)) | :review_dismissal => false
      :petition(:waive(other, _)) | :sit(other, _) | :meet_condition(other, _) => id <= other
      :finish_deferral(_, _) => true
    }
    :finish_deferral(_, _) => next.action is :finish_deferral(_, _)
  }
}

// The event has happened by today, and a sitting or a petition is one that the record has.
spec fn is_on_record(event: Event, student: Student, today: Day) -> Bool {
  event.day <= today and match event.action {
    :sit(id, marks) => student.sittings.get((event.day, id)) is some(sitting)
      and stands(sitting, event.day, today)
      and sitting.marks == marks
    :petition(request) => student.petitions.has(Petition { day: event.day, request })
    :finish_deferral(clock, due) =>
      student.petitions.has(Petition { day: event.day, request: :defer(clock, due) })
    :meet_condition(_, _) | :review_dismissal => true
  }
}

// The sitting has been held by today, and hasn't been voided.
spec fn stands(sitting: Sitting, day: Day, today: Day) -> Bool {
  day <= today and not (sitting.voided_on is some(voided_on) and voided_on <= today)
}

// Each part that the ledger has as earned was earned at one of these events.
spec fn comes_from(ledger: Ledger, events: [Event]) -> Bool {
  every id, each in ledger.progress.items {
    every at, part in each.parts {
      part is :owed or any event in events { ledger.is_earned_at(event, id, at, part) }
    }
  }
}
