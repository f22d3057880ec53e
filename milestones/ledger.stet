// What a student has earned so far, and the rules for each exam, petition and missed deadline. A
// ledger never sees a leave or an extension, so those can only matter by moving a deadline.
import ./calendar { Day }
import ./committee { Changes }
import ./deadlines { Deadline, Deferral, Run, RunKey, Stake }
import ./handbook { ClockId, Handbook, MilestoneId, Point }
import ./progress { Mark, Part, Progress, earned }
import ./records { Request }
import ./standing { Cause, Note, Obstacle, Outcome, Remark, Status, has_expiry }

pub type Ledger {
  pub readonly handbook: read Handbook,
  pub readonly admitted: Day,
  pub readonly changes: read Changes,
  pub readonly progress: SideTable<MilestoneId, Progress>,
  pub readonly reached: Map<Point, Day> = Map(),  // The day when each point was first reached.
  pub readonly deferrals: List<DeferredRun> = [],
  pub readonly dismissal: (Day, Cause)? = none,
  pub readonly notes: List<Note> = [],  // `final_note` brings a deferral's up to date.
}
  claim @progress.items.size == @handbook.milestones.size
  claim every at, each in @progress.items {
    (each.attempt_limit is none) == (@handbook.milestones[at].attempt_limit is none)
      and (each.attempt_limit else 0) >= (@handbook.milestones[at].attempt_limit else 0)
      and each.parts.size == @handbook.milestones[at].parts.size
  }

  // A student who owes a part has an attempt for it, or has been dismissed.
  claim @dismissal is not none
    or every each in @progress.items { not each.owes_a_part() or each.has_attempts_left() }

  // Nobody is dismissed for time without a note of the clock that ran out.
  claim if @dismissal is some((_, :out_of_time(_))) { has_expiry(@notes) }

// A run that a deferral has reached, and the name of what's at stake in it.
pub data DeferredRun { deferral: Deferral, key: RunKey, subject: Text }

fn DeferredRun.new(run: Run, deferral: Deferral) -> DeferredRun {
  DeferredRun { deferral, key: run.key(), subject: run.subject }
}

pub data Event { day: Day, action: Action }

pub type Action =
  | sit(MilestoneId, marks: List<Mark?>)
  | meet_condition(MilestoneId, part: Size)
  | petition(Request)
  | review_dismissal
  | finish_deferral(ClockId, due: Day)

// The phases of a day, in order. A deferral is heard before the lifting, which it may allow, and is
// finished after the milestones, which may start more runs of its clock.
type Phase = extra_attempts | deferrals | lifting | milestones | finishing_deferrals

// Events are taken by day, then by phase, and then in the handbook's order of milestones or clocks,
// in which a milestone comes after its prerequisites.
pub fn Event.turn(self) -> (Day, Int, Int) {
  (phase, position) = match @action {
    :petition(:allow(id)) => (Phase.extra_attempts, Int(id))
    :petition(:defer(clock, _)) => (Phase.deferrals, Int(clock))
    :review_dismissal => (Phase.lifting, 0)
    :petition(:waive(id, _)) | :sit(id, _) | :meet_condition(id, _) => (Phase.milestones, Int(id))
    :finish_deferral(clock, _) => (Phase.finishing_deferrals, Int(clock))
  }

  (@day, Int(phase), position)
}

pub fn Ledger.new(handbook: Handbook, admitted: Day, changes: Changes, today: Day) -> Ledger {
  claim identical(result.handbook, handbook) and identical(result.changes, changes)
  claim result.admitted == admitted
  claim every each in result.progress.items { each.parts.all(part => part is :owed) }
  claim every at: Int { result.extra_attempts(at) == 0 }

  progress =
    SideTable<MilestoneId, Progress>.filled_by(handbook.milestones, milestone => milestone.fresh())
  var ledger = Ledger { handbook, admitted, changes, progress }
  if admitted <= today { ledger.reached[:admission] = admitted }
  ledger
}

// A dismissal mustn't be reviewed while the clock that brought it is overdue, which only the caller
// can tell.
pub fn Ledger.enter(edit self, event: Event) {
  claim if event.action is :sit(id, _) | :meet_condition(id, _) { @differs_only_at(old self, id) }
  claim if event.action is :sit(id, marks) and (old self).would_count(id, marks, event.day) {
    @progress[id].attempts_used == old @progress[id].attempts_used + 1
  }

  claim if event.action is :meet_condition(id, _) {
    @progress[id].attempts_used == old @progress[id].attempts_used
  }

  claim every id, each in @progress.items {
    every at, part in each.parts {
      is_same_credit(part, (old @progress).items[id].parts[at])
        or (old self).is_earned_at(event, id, at, part)
    }
  }

  claim identical(@handbook, old @handbook) and identical(@changes, old @changes)
  claim (old @deferrals).is_prefix_of(@deferrals)

  // Any run that it starts is from its own day.
  claim every key: RunKey {
    if @is_going(key) and not (old self).is_going(key) {
      key.started == event.day and event.action is not :finish_deferral(_, _)
    }
  }

  claim @has_finished(event)

  // No note is lost or changed.
  claim (old @notes).is_prefix_of(@notes)

  claim every at in 0..@progress.items.size {
    @extra_attempts(at) <= (old self).extra_attempts(at) + Int(event.allows(at))
  }

  match event.action {
    :sit(id, marks) => @sit(id, marks, event.day)
    :meet_condition(id, part) => @meet_condition(id, part, event.day)
    :petition(request) => @hear(request, event.day)
    :review_dismissal => @review_dismissal(event.day)
    :finish_deferral(clock, due) => @defer(clock, Deferral { on: event.day, due })
  }
}

pub fn Ledger.expire(edit self, deadline: Deadline, day: Day) {
  claim identical(@handbook, old @handbook)
    and identical(@changes, old @changes)
    and @deferrals == old @deferrals
    and has_expiry(@notes)

  // Nothing is earned by waiting.
  claim every id, each in @progress.items {
    every at, part in each.parts { part is :owed or part == (old @progress).items[id].parts[at] }
  }

  // It starts no run.
  claim if (old self).can_lose(deadline.stake) { @has_only_lost(old self) }

  // Only a result that goes stale gives attempts back, and only its own.
  claim every at, before in old @progress.items {
    @progress.items[at].attempts_used == before.attempts_used
      or (deadline.stake is :result(id) and Int(id) == at)
  }

  claim every at in 0..@progress.items.size { @extra_attempts(at) <= (old self).extra_attempts(at) }

  // It ends the studies just when the list of deadlines said that it would.
  claim if old @dismissal is none and deadline.stake is not :goal(:probation) {
    (@dismissal is not none) == deadlines.ends_studies(deadline.stake, old @progress)
  }

  // Of two clocks that dismissed together, one can still be overdue when that dismissal is lifted.
  note = Note { day, subject: deadline.subject, remark: :expired(deadline) }
  if deadline.stake is :goal(_) { @notes.push_unique(note) } else { @notes.push(note) }

  match deadline.stake {
    :goal(_) => @dismiss(day, :out_of_time(deadline))
    :condition(id, part) | :part(id, part) => {
      var progress = copy @progress[id]
      progress.lose(part)
      @update(id, progress, day)
    }
    :result(id) => @progress[id] = @handbook.milestones[id].fresh()
  }
}

// Counts a sitting, or notes why it doesn't count.
fn Ledger.sit(edit self, id: MilestoneId, marks: [Mark?], day: Day) {
  require Int(id) < @progress.items.size

  spec before = old @progress[id]

  claim @differs_only_at(old self, id)

  // A sitting whose committee fell short on that date changes nothing.
  claim if not (old self).had_committee(id, day) {
    identical(self, Ledger { ..old self, notes: @notes })
  }

  // If nothing was in the way, a sitting of an owed part uses one attempt, and earns each owed part
  // by its own mark. Any other sitting changes only the notes.
  claim if (old self).would_count(id, marks, day) {
    @progress[id].attempts_used == before.attempts_used + 1 and every at, part in before.parts {
      @progress[id].parts[at] == if part is :owed { earned(marks[at], day) } else { part }
    }
  } else {
    identical(self, Ledger { ..old self, notes: @notes })
  }

  // A sitting never touches an earned part.
  claim every at, part in before.parts { part is :owed or @progress[id].parts[at] == part }

  // Whatever it earns has its own mark.
  claim every at, part in @progress[id].parts {
    part == before.parts[at] or (old self).is_earned_by(id, at, part, marks, day)
  }

  milestone = @handbook.milestones[id]
  if @objection(id, marks, day) is some(remark) {
    @notes.push(Note { day, subject: milestone.name, remark })
    return
  }

  for at, part in @progress[id].parts {
    if part is not :owed and marks[at] is not none {
      @notes.push(Note { day, subject: milestone.part_title(at), remark: :mark_ignored })
    }
  }

  var progress = copy @progress[id]
  progress.sit(marks, day)
  @update(id, progress, day)
}

// Returns why a sitting doesn't count, or none if it does.
fn Ledger.objection(self, id: MilestoneId, marks: [Mark?], day: Day) -> Remark? {
  claim (result is none) == @would_count(id, marks, day)

  if @obstacle(id, day) is some(obstacle) { return :not_counted(obstacle) }
  for at, part in @progress[id].parts {
    if part is :owed and marks[at] is not none { return none }
  }

  :nothing_owed_was_sat
}

// This one rule decides both what may be attempted now, and whether a past sitting counted.
pub fn Ledger.obstacle(self, id: MilestoneId, day: Day) -> Obstacle? {
  claim (result is none) == @is_open(id, day)
  claim if result is some(:committee(lacking)) {
    every each in lacking { @handbook.milestones[id].requirements.has(each) }
  }

  milestone = @handbook.milestones[id]
  if day < @admitted { return :not_admitted }
  if @dismissal is not none { return :dismissed }
  if @progress[id].is_passed() { return :already_passed }
  if not @progress[id].owes_a_part() { return :awaiting_conditions }
  if @missing_prerequisite(id) is some(name) { return :prerequisite(name) }

  unmet = @changes.committee_on(day).unmet(milestone.requirements, @handbook.faculty, day)
  if unmet.is_empty() { none } else { :committee(unmet) }
}

fn Ledger.missing_prerequisite(self, id: MilestoneId) -> Text? {
  @handbook.milestones[id].prerequisites
    .first_where(other => not @progress[other].is_passed())
    .map(other => @handbook.milestones[other].name)
}

fn Ledger.meet_condition(edit self, id: MilestoneId, part: Size, day: Day) {
  require Int(id) < @progress.items.size
  claim @differs_only_at(old self, id)
  claim @progress[id].attempts_used == old @progress[id].attempts_used

  // It clears that part's condition, unless the student has been dismissed, and touches no other.
  claim every at, before in old @progress[id].parts {
    if at == part and before is :conditional(sat_on) and old @dismissal is none {
      @progress[id].parts[at] == :passed(sat_on)
    } else {
      @progress[id].parts[at] == before
    }
  }

  subject = @handbook.milestones[id].part_title(part)
  var progress = copy @progress[id]
  if @dismissal is not none {
    @notes.push(Note { day, subject, remark: :not_counted(:dismissed) })
  } else if progress.meet_condition(part, day) {
    @update(id, progress, day)
  } else {
    @notes.push(Note { day, subject, remark: :no_open_condition })
  }
}

// Applies a petition if it counts, and notes what came of it.
fn Ledger.hear(edit self, request: Request, day: Day) {
  // Each petition gets one note, and one that doesn't count changes nothing else.
  claim @notes.size == old @notes.size + 1 and (old @notes).is_prefix_of(@notes)
  claim @notes.last() is some(note)
    and note.day == day
    and note.remark is :petition(noted, outcome)
    and noted == request
    and (outcome.has_counted() or identical(self, Ledger { ..old self, notes: @notes }))

  // It never uses or gives back an attempt, and never earns or loses a part except by waiving it.
  claim every id, each in @progress.items {
    each.attempts_used == (old @progress).items[id].attempts_used and every at, part in each.parts {
      part == (old @progress).items[id].parts[at]
        or (part == :waived(day) and waives(request, @handbook, id, at))
    }
  }

  claim identical(@handbook, old @handbook) and identical(@changes, old @changes)
  claim (old @deferrals).is_prefix_of(@deferrals)
  claim @starts_runs_only_on(old self, day)
  claim every at in 0..@progress.items.size {
    @extra_attempts(at)
      <= (old self).extra_attempts(at) + Int(request is :allow(id) and Int(id) == at)
  }

  (outcome, subject) = match request {
    :waive(id, parts) => (@waive(id, parts, day), @handbook.milestones[id].name)
    :allow(id) => (@allow(id, day), @handbook.milestones[id].name)
    :defer(clock, due) => {
      deferral = Deferral { on: day, due }
      @defer(clock, deferral)
      (@deferral_outcome(clock, deferral), @handbook.clocks[clock].name)
    }
  }

  @notes.push(Note { day, subject, remark: :petition(request, outcome) })
}

fn Ledger.waive(edit self, id: MilestoneId, named: [Text], day: Day) -> Outcome {
  require Int(id) < @progress.items.size

  spec before = old @progress[id]
  spec names = old @handbook.milestones[id].parts

  claim @differs_only_at(old self, id) and @notes == old @notes
  claim @progress[id].attempts_used == before.attempts_used
  claim @starts_runs_only_on(old self, day)

  // It takes the prerequisites and a part to waive, whatever the committee and the attempts left.
  claim result.has_counted()
    == (@admitted <= day
      and old @dismissal is none
      and (old self).has_prerequisites(id)
      and any at, part in before.parts { is_waivable(part, names[at], named) })

  claim if result.has_counted() {
    every at, part in before.parts {
      @progress[id].parts[at]
        == if is_waivable(part, names[at], named) { :waived(day) } else { part }
    }
  } else {
    identical(self, old self)
  }

  if day < @admitted { return :not_counted(:not_admitted) }
  if @dismissal is not none { return :not_counted(:dismissed) }
  if @progress[id].is_passed() { return :not_counted(:already_passed) }
  if @missing_prerequisite(id) is some(name) { return :not_counted(:prerequisite(name)) }

  var progress = copy @progress[id], waived = List<Text>()
  for at, name in @handbook.milestones[id].parts {
    invariant progress.parts.size == before.parts.size
    invariant progress.attempt_limit == before.attempt_limit
    invariant progress.attempts_used == before.attempts_used
    invariant progress.passed_on is none or progress.passed_on == day
    invariant every other, part in before.parts {
      progress.parts[other]
        == if other < at and is_waivable(part, names[other], named) { :waived(day) } else { part }
    }

    invariant waived.is_empty()
      == every other in 0..at { not is_waivable(before.parts[other], names[other], named) }

    if (named.is_empty() or named.has(name)) and progress.waive(at, day) { waived.push(name) }
  }

  if waived.is_empty() { return :nothing_to_waive }
  @update(id, progress, day)
  :waived(waived)
}

fn Ledger.allow(edit self, id: MilestoneId, day: Day) -> Outcome {
  require Int(id) < @progress.items.size

  spec before = old @progress[id]

  // It counts even during a dismissal, and changes nothing but that milestone's limit.
  claim result.has_counted() == (@admitted <= day and before.passed_on is none)
  claim if result.has_counted() {
    identical(self, Ledger { ..old self, progress: @progress })
      and (every at, each in old @progress.items { at == Int(id) or @progress.items[at] == each })
      and before.attempt_limit is some(limit)
      and @progress[id].attempt_limit is some(raised)
      and raised == limit + 1
      and @progress[id].parts == before.parts
      and @progress[id].attempts_used == before.attempts_used
  } else {
    identical(self, old self)
  }

  if day < @admitted { return :not_counted(:not_admitted) }
  if @progress[id].is_passed() { return :not_counted(:already_passed) }
  :allowed(@progress[id].allow_attempt())
}

// Gives a deferral to the runs of its clock that don't have it yet. That's done when it's heard,
// and again when it's finished at the end of its day.
fn Ledger.defer(edit self, clock: ClockId, deferral: Deferral) {
  claim identical(self, Ledger { ..old self, deferrals: @deferrals })
  claim (old @deferrals).is_prefix_of(@deferrals)

  // It goes to each run of that clock, even during a dismissal, and to no other run.
  claim if @admitted <= deferral.on {
    every run in (old self).unfinished_runs() {
      run.clock != clock or @deferrals.has(DeferredRun(run, deferral))
    }
  } else {
    @deferrals == old @deferrals
  }

  claim every each in @deferrals[old @deferrals.size..] {
    any run in (old self).unfinished_runs() {
      run.clock == clock and each == DeferredRun(run, deferral)
    }
  }

  if deferral.on < @admitted { return }
  for run in @unfinished_runs() {
    if run.clock == clock { @deferrals.push_unique(DeferredRun(run, deferral)) }
  }
}

// Returns what a deferral has done so far, with the runs in the order that it reached them.
fn Ledger.deferral_outcome(self, clock: ClockId, deferral: Deferral) -> Outcome {
  claim result.has_counted() == @has_deferred(clock, deferral.on, deferral.due)

  if deferral.on < @admitted { return :not_counted(:not_admitted) }
  runs = @deferrals.filter(each => each.deferral == deferral and each.key.clock == clock)
  if runs.is_empty() { :clock_not_running } else { :deferred(runs.map(each => each.subject)) }
}

// Returns a note as it's reported. A deferral's takes its place among the notes when it's heard,
// but has to name the runs that it reached later that day too.
pub fn Ledger.final_note(self, note: Note) -> Note {
  claim if note.remark is :petition(:defer(clock, due), _) {
    result.day == note.day
      and result.subject == note.subject
      and result.remark is :petition(request, outcome)
      and request == :defer(clock, due)
      and outcome.has_counted() == @has_deferred(clock, note.day, due)
  } else {
    result == note
  }

  :petition(:defer(clock, due), _) = note.remark else return note
  outcome = @deferral_outcome(clock, Deferral { on: note.day, due })
  Note { ..note, remark: :petition(:defer(clock, due), outcome) }
}

// Lifts a dismissal, unless a part is still owed without an attempt for it.
fn Ledger.review_dismissal(edit self, day: Day) {
  claim identical(self, Ledger { ..old self, dismissal: @dismissal, notes: @notes })
  claim (old @notes).is_prefix_of(@notes)

  (dismissed_on, cause) = @dismissal else return
  if @progress.items.any(each => each.owes_a_part() and not each.has_attempts_left()) { return }

  subject = match cause {
    :out_of_attempts(milestone) => milestone
    :out_of_time(missed) => missed.clock
  }

  @notes.push(Note { day, subject, remark: :dismissal_lifted(dismissed_on, cause) })
  @dismissal = none
}

// Records a change to one milestone's progress, and what follows from it.
fn Ledger.update(edit self, id: MilestoneId, take progress: Progress, day: Day) {
  require Int(id) < @progress.items.size
  proved require progress.attempt_limit == @progress[id].attempt_limit
  proved require progress.parts.size == @progress[id].parts.size
  claim @differs_only_at(old self, id) and @progress[id] == progress

  if progress.owes_a_part() and not progress.has_attempts_left() {
    @dismiss(day, :out_of_attempts(@handbook.milestones[id].name))
  }

  @progress[id] = progress
  if not @progress[id].is_passed() { return }
  @reach(:milestone(id), day)
  if @is_candidate() { @reach(:candidacy, day) }
  if @progress.items.all(each => each.is_passed()) { @reach(:degree, day) }
}

fn Ledger.reach(edit self, point: Point, day: Day) {
  if not @reached.has(point) { @reached[point] = day }
}

fn Ledger.dismiss(edit self, day: Day, take cause: Cause) {
  proved require cause is :out_of_attempts(_) or has_expiry(@notes)

  if @dismissal is none { @dismissal = (day, cause) }
}

fn Ledger.is_candidate(self) -> Bool { @handbook.candidacy.all(id => @progress[id].is_passed()) }

pub fn Ledger.runs(self) -> List<Run> {
  claim if @dismissal is none and not @reached.has(:degree) {
    deadlines.lists_every_run(result, @handbook, @progress, @reached)
  } else {
    result.is_empty()
  }

  if @dismissal is not none { [] } else { @unfinished_runs() }
}

// Returns the runs that are going or overdue. During a dismissal, they're as it left them.
pub fn Ledger.unfinished_runs(self) -> List<Run> {
  if @reached.has(:degree) { [] } else { deadlines.runs(@handbook, @progress, @reached) }
}

// Returns the deferrals that were granted for this run, oldest first.
pub fn Ledger.deferrals_of(self, run: Run) -> List<Deferral> {
  @deferrals.filter_map(each => if each.key == run.key() { some(each.deferral) } else { none })
}

pub fn Ledger.status(self, today: Day) -> Status {
  if today < @admitted { return :not_admitted }
  if @dismissal is some((day, cause)) { return :dismissed(day, cause) }
  if @reached.get(:degree) is some(day) { return :complete(day) }
  if @is_candidate() { return :candidate }
  if @reached.has(:candidacy) { :candidacy_lapsed } else { :precandidate }
}

// The run is going or overdue, or was when the student was dismissed.
pub spec fn Ledger.is_going(self, key: RunKey) -> Bool {
  not @reached.has(:degree)
    and @handbook.clocks.get(Int(key.clock)) is some(terms)
    and deadlines.running_since(terms.purpose, key.stake, @progress, @reached) == key.started
}

spec fn Ledger.starts_runs_only_on(self, earlier: Ledger, day: Day) -> Bool {
  every key: RunKey {
    not @is_going(key) or earlier.is_going(key) or key.started == day
  }
}

// If the event finishes a deferral, each run of its clock that had started by then has its date.
pub spec fn Ledger.has_finished(self, event: Event) -> Bool {
  :finish_deferral(clock, due) = event.action else return true
  event.day < @admitted or every key: RunKey {
    if key.clock == clock and key.started <= event.day and @is_going(key) {
      any each in @deferrals { each.key == key and each.deferral.due == due }
    }
  }
}

// The student had been admitted by the deferral's date, and it has reached a run of that clock.
spec fn Ledger.has_deferred(self, clock: ClockId, on: Day, due: Day) -> Bool {
  @admitted <= on and any each in @deferrals {
    each.key.clock == clock and each.deferral.on == on and each.deferral.due == due
  }
}

// A single part is at stake only until its milestone is passed.
pub spec fn Ledger.can_lose(self, stake: Stake) -> Bool {
  :condition(id, _) | :part(id, _) = stake else return true
  @progress.get(id) is some(each) and each.passed_on is none
}

// Nothing has been earned, reached or deferred since the earlier ledger.
pub spec fn Ledger.has_only_lost(self, earlier: Ledger) -> Bool {
  identical(@handbook, earlier.handbook)
    and @admitted == earlier.admitted
    and identical(@reached, earlier.reached)
    and @deferrals == earlier.deferrals
    and every id, each in @progress.items {
      (each.passed_on is none or each.passed_on == earlier.progress.items[id].passed_on)
        and every at, part in each.parts {
          part is :owed
            or (part == earlier.progress.items[id].parts[at]
              and each.passed_on == earlier.progress.items[id].passed_on)
        }
    }
}

pub spec fn Ledger.is_earned_at(self, event: Event, milestone: Int, at: Int, part: Part) -> Bool {
  match event.action {
    :sit(id, marks) => Int(id) == milestone and @is_earned_by(id, at, part, marks, event.day)
    :petition(request) => part == :waived(event.day) and waives(request, @handbook, milestone, at)
    else => false
  }
}

// It's a waiver for this milestone, and names this part or none.
pub spec fn waives(request: Request, handbook: Handbook, milestone: Int, at: Int) -> Bool {
  request is :waive(id, named)
    and Int(id) == milestone
    and handbook.milestones.get(milestone) is some(each)
    and each.parts.get(at) is some(name)
    and (named.is_empty() or named.has(name))
}

// How far this milestone's limit is above the handbook's.
pub spec fn Ledger.extra_attempts(self, at: Int) -> Int {
  if @progress.items.get(at)?.attempt_limit is some(limit)
      and @handbook.milestones.get(at)?.attempt_limit is some(usual) {
    max(limit - usual, 0)
  } else {
    0
  }
}

pub spec fn Event.allows(self, at: Int) -> Bool {
  @action is :petition(:allow(id)) and Int(id) == at
}

// A part is the same, unless it has had its condition met.
spec fn is_same_credit(part: Part, before: Part) -> Bool {
  part == before or (before is :conditional(day) and part == :passed(day))
}

spec fn Ledger.is_earned_by(
  self,
  id: MilestoneId,
  at: Int,
  part: Part,
  marks: [Mark?],
  day: Day,
) -> Bool {
  part.sat_on() == day
    and marks.get(at) is some(some(:passed | :conditional))
    and @had_committee(id, day)
}

// It's the same student's ledger, with no note lost, and no milestone but this one has changed.
spec fn Ledger.differs_only_at(self, earlier: Ledger, id: MilestoneId) -> Bool {
  identical(@handbook, earlier.handbook)
    and identical(@changes, earlier.changes)
    and @admitted == earlier.admitted
    and earlier.notes.is_prefix_of(@notes)
    and @deferrals == earlier.deferrals
    and @progress[id].attempt_limit == earlier.progress[id].attempt_limit
    and every at, each in earlier.progress.items { at == Int(id) or @progress.items[at] == each }
}

// What the claims mean by a sitting that counts as an attempt.
spec fn Ledger.would_count(self, id: MilestoneId, marks: [Mark?], day: Day) -> Bool {
  @is_open(id, day)
    and any at, part in @progress[id].parts { part is :owed and marks.get(at) is some(some(_)) }
}

pub spec fn Ledger.is_open(self, id: MilestoneId, day: Day) -> Bool {
  @admitted <= day
    and @dismissal is none
    and @progress[id].parts.has(:owed)
    and @has_prerequisites(id)
    and @had_committee(id, day)
}

spec fn Ledger.has_prerequisites(self, id: MilestoneId) -> Bool {
  every other in @handbook.milestones[id].prerequisites {
    @progress.get(other) is some(each) and each.is_passed()
  }
}

spec fn is_waivable(part: Part, name: Text, named: [Text]) -> Bool {
  part is :owed | :conditional(_) and (named.size == 0 or named.has(name))
}

pub spec fn Ledger.had_committee(self, id: MilestoneId, day: Day) -> Bool {
  requirements = @handbook.milestones[id].requirements
  @changes.committee_on(day).meets_all(requirements, @handbook.faculty, day)
}
