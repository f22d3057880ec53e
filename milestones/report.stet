// Writes a standing for the coordinator to read.
import unicode
import ./calendar { Day, date }
import ./committee { Requirement }
import ./deadlines { Deadline }
import ./records { Request }
import ./standing { MilestoneStanding, Note, Obstacle, Outcome, Standing, Status }

pub fn text(standing: Standing) -> Text {
  milestones = standing.milestones.map(each => [each.name, progress_text(each)].list())
  deadlines = standing.deadlines.map(each => {
    [due_text(each), each.clock, deadline_text(each, standing.day)].list()
  })

  notes =
    standing.notes.map(each => { ["{date(each.day)}", each.subject, remark_text(each)].list() })

  "{standing.student}: {headline(standing)}\n"
    + "  Controlling deadline: {controlling_text(standing)}\n"
    + "  May attempt now: {attempts_text(standing)}\n"
    + section("Milestones", milestones)
    + section("Deadlines", deadlines)
    + section("Notes", notes)
}

fn section(title: Str, rows: [List<Text>]) -> Text {
  if rows.is_empty() { return "" }
  var out = "  {title}\n"
  for line in unicode.format_table(rows, []).lines() { out.add("    {line}\n") }
  out
}

fn headline(standing: Standing) -> Text {
  var out = status_text(standing.status)
  if standing.status is :not_admitted | :complete(_) | :dismissed(_, _) { return out }
  if standing.is_on_probation() { out.add(", on probation") }
  if standing.leave is some(leave) { out.add(", on {leave.kind} leave") }
  out
}

fn status_text(status: Status) -> Text {
  match status {
    :not_admitted => "not yet admitted"
    :precandidate => "precandidate"
    :candidate => "candidate"
    :candidacy_lapsed => "candidacy lapsed"
    :complete(day) => "completed on {date(day)}"
    :dismissed(day, :out_of_attempts(name)) => "dismissed on {date(day)}, out of attempts at {name}"
    :dismissed(day, :out_of_time(missed)) =>
      "dismissed on {date(day)}, out of time on {missed.clock}"
  }
}

fn controlling_text(standing: Standing) -> Text {
  deadline = standing.controlling_deadline() else return "none"
  due = deadline.countdown.due else return "no date yet ({deadline.clock})"
  when = if due == standing.day { "today" } else { "in {days(due - standing.day)}" }
  "{date(due)}, {when} ({deadline.clock}: {stake_text(deadline)})"
}

fn attempts_text(standing: Standing) -> Text {
  open = standing.open_milestones().map(milestone => {
    progress = milestone.progress
    limit = if progress.attempt_limit is some(most) { " of {most}" } else { "" }
    attempt = "attempt {progress.attempts_used + 1}{limit}"
    if progress.parts.all(part => part is :owed) { return "{milestone.name} ({attempt})" }
    "{milestone.name} ({attempt}, only {owed_parts(milestone).join(" and ")})"
  })

  if open.is_empty() { "nothing" } else { open.join(", ") }
}

fn owed_parts(milestone: MilestoneStanding) -> List<Text> {
  var names = List<Text>()
  for at, part in milestone.progress.parts {
    if part is :owed { names.push(milestone.part_names[at]) }
  }

  names
}

fn progress_text(milestone: MilestoneStanding) -> Text {
  progress = milestone.progress
  if progress.passed_on is some(day) { return "passed on {date(day)}" }

  var phrases = List<Text>()
  if progress.attempts_used > 0 or progress.parts.any(part => part is :waived(_)) {
    phrases.push(parts_text(milestone))
  }

  if progress.attempts_used > 0 {
    phrases.push("{progress.attempts_used.with_noun("attempt", "attempts")} used")
  }

  phrases.push(if milestone.obstacle is some(obstacle) { obstacle_text(obstacle) } else { "open" })
  phrases.join("; ")
}

fn parts_text(milestone: MilestoneStanding) -> Text {
  var phrases = List<Text>()
  for at, part in milestone.progress.parts {
    state = match part {
      :owed => "owed"
      :conditional(_) => "conditional"
      :passed(_) => "passed"
      :waived(_) => "waived"
    }

    if milestone.part_names.size == 1 { return state }
    phrases.push("{milestone.part_names[at]} {state}")
  }

  phrases.join(", ")
}

fn obstacle_text(obstacle: Obstacle) -> Text {
  match obstacle {
    :not_admitted => "not yet admitted"
    :dismissed => "studies ended"
    :already_passed => "already passed"
    :awaiting_conditions => "awaiting conditions"
    :prerequisite(name) => "needs {name} first"
    :on_leave => "on leave"
    :committee(unmet) => "committee needs {unmet.map(requirement_text).join(" and ")}"
    :already_sat_today => "already sat today"
  }
}

fn requirement_text(requirement: Requirement) -> Text {
  quality = if requirement.quality is some(word) { "{word} " } else { "" }
  match requirement.who {
    :adviser => "1 {quality}adviser"
    :members(count) => "{count} {quality}{if count == 1 { "member" } else { "members" }}"
  }
}

fn due_text(deadline: Deadline) -> Text {
  if deadline.countdown.due is some(due) { "{date(due)}" } else { "no date" }
}

fn stake_text(deadline: Deadline) -> Text {
  match deadline.stake {
    :goal(penalty) => "{deadline.subject} due, or {penalty.name}"
    :condition(_, _) if deadline.dismisses => "condition on {deadline.subject} due, or dismissal"
    :condition(_, _) => "condition on {deadline.subject} due"
    :part(_, _) if deadline.dismisses => "{deadline.subject} goes stale, and dismissal follows"
    :part(_, _) | :result(_) => "{deadline.subject} goes stale"
  }
}

fn deadline_text(deadline: Deadline, today: Day) -> Text {
  missed = if deadline.rank() < today { "MISSED: " } else { "" }
  "{missed}{stake_text(deadline)}; {countdown_text(deadline)}"
}

// Shows how the deadline was counted, so that the coordinator can check it.
fn countdown_text(deadline: Deadline) -> Text {
  count = deadline.countdown
  var out = if deadline.deferral is some(deferral) {
    "deferred on {date(deferral.on)} to {date(deferral.due)}"
  } else {
    "from {date(deadline.started)}"
  }

  moved = if count.moved_from is some(day) { ", moved from {date(day)} (closed)" } else { "" }
  if count.due is none { return "{out}, with no end in sight{moved}" }
  if count.leave_days > 0 { out.add(", plus {days(count.leave_days)} of leave") }
  if count.extension_days > 0 { out.add(", plus {days(count.extension_days)} of extension") }
  if count.refused_days > 0 { out.add(" (the rest refused, over the limit)") }
  out + moved
}

fn remark_text(note: Note) -> Text {
  match note.remark {
    :voided(day) => "voided on {date(day)}, so no attempt was used"
    :not_counted(obstacle) => "not counted: {obstacle_text(obstacle)}"
    :sat_on_leave => "sat during a leave, which doesn't cancel it"
    :nothing_owed_was_sat => "not counted: none of its parts was owed"
    :mark_ignored => "mark ignored: this part wasn't owed"
    :no_open_condition => "not counted: no condition was open"
    :expired(deadline) => {
      outcome = match deadline.stake {
        :goal(_) => "not reached in time"
        :condition(_, _) => "condition not met in time"
        :part(_, _) | :result(_) => "went stale"
      }

      "{outcome} ({deadline.clock}, {countdown_text(deadline)})"
    }
    :late_extension(first, missed, lateness) => {
      what = match lateness {
        :began => "began"
        :granted => "was granted"
      }

      "extension from {date(first)} {what} too late for {note.subject}'s deadline of {date(missed)}"
    }
    :late_leave(kind, first, missed) => "{kind} leave from {date(first)} was granted too late "
      + "for {note.subject}'s deadline of {date(missed)}"
    :petition(request, outcome) => "{request_text(request)} {outcome_text(outcome)}"
    :dismissal_lifted(day, _) => "the dismissal of {date(day)} was lifted"
  }
}

fn request_text(request: Request) -> Text {
  match request {
    :waive(_, []) => "waiver"
    :waive(_, parts) => "waiver of {parts.join(" and ")}"
    :allow(_) => "extra attempt"
    :defer(_, due) => "deferral to {date(due)}"
  }
}

fn outcome_text(outcome: Outcome) -> Text {
  match outcome {
    :waived(parts) => "gave credit for {parts.join(" and ")}"
    :allowed(limit) => "raised the limit to {limit}"
    :deferred(subjects) => "gave at least that long for {subjects.join(" and ")}"
    :not_counted(obstacle) => "not counted: {obstacle_text(obstacle)}"
    :nothing_to_waive => "not counted: no such part was owed or conditional"
    :clock_not_running => "not counted: the clock wasn't running"
  }
}

fn days(count: Int) -> Text { count.with_noun("day", "days") }
