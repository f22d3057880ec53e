// Replays a history with the library, and puts its standing in the terms that the model answers in.
import milestones { Department, Standing }
import ./histories { History }
import ./texts

pub data Summary {
  status: Text,
  is_on_probation: Bool,
  parts: List<List<Text>>,
  attempts: List<Int>,
  limits: List<Int?>,
  open: List<Text>,
  dues: List<(Text, Int)>,
  deferred: List<(Text, Int, Int)>,  // The clock and both dates of each deferral that holds.
  moved: List<(Text, Int)>,  // The clock of each moved deadline, and where it was moved from.
  controlling: Int?,
  // An extension's clock, first day, missed deadline and fault.
  late_extensions: List<(Text, Int, Int, Text)>,
  // A note's day and clock, the leave's kind and first day, and the missed deadline.
  late_leaves: List<(Int, Text, Text, Int, Int)>,
  petitions: List<(Int, Text, Text)>,
  lifted: List<(Int, Int)>,
}

pub fn replayed(history: History, today: Int, seed: u64) -> Standing {
  Department.read(texts.handbook(history), texts.records(history, seed))
    .standings(texts.date(today))[0]
}

pub fn summary(standing: Standing) -> Summary {
  Summary {
    status: match standing.status {
      :not_admitted => "applicant"
      :precandidate => "precandidate"
      :candidate => "candidate"
      :candidacy_lapsed => "lapsed"
      :complete(day) => "complete {day}"
      :dismissed(day, _) => "dismissed {day}"
    },
    is_on_probation: standing.is_on_probation(),
    parts: standing.milestones.map(each => each.progress.parts.map(mark_of)),
    attempts: standing.milestones.map(each => each.progress.attempts_used),
    limits: standing.milestones.map(each => each.progress.attempt_limit),
    open: standing.open_milestones().map(each => each.name),
    dues: standing.deadlines.map(each => (each.clock, each.rank())).sorted(),
    deferred: standing.deadlines.filter_map(deferral_in).sorted(),
    moved: standing.deadlines.filter_map(move_in).sorted(),
    controlling: standing.controlling_deadline().map(each => each.rank()),
    late_extensions: standing.notes.filter_map(late_extension_in).sorted(),
    late_leaves: standing.notes.filter_map(late_leave_in).sorted(),
    petitions: standing.notes.filter_map(petition_in),
    lifted: standing.notes.filter_map(lifting_in),
  }
}

fn deferral_in(deadline: milestones.Deadline) -> (Text, Int, Int)? {
  deferral = try deadline.deferral
  (deadline.clock, deferral.on, deferral.due)
}

fn move_in(deadline: milestones.Deadline) -> (Text, Int)? {
  (deadline.clock, try deadline.countdown.moved_from)
}

fn lifting_in(note: milestones.Note) -> (Int, Int)? {
  :dismissal_lifted(dismissed_on, _) = note.remark else return none
  (note.day, dismissed_on)
}

// A petition that didn't count is just the word for its kind.
pub fn petition_in(note: milestones.Note) -> (Int, Text, Text)? {
  :petition(request, outcome) = note.remark else return none
  kind = match request {
    :waive(_, _) => "waive"
    :allow(_) => "allow"
    :defer(_, _) => "defer"
  }

  did = match outcome {
    :waived(parts) => " {parts.join(" ")}"
    :allowed(limit) => " {limit}"
    :deferred(subjects) => " {subjects.join(" ")}"
    :not_counted(_) | :nothing_to_waive | :clock_not_running => ""
  }

  (note.day, note.subject, "{kind}{did}")
}

fn late_extension_in(note: milestones.Note) -> (Text, Int, Int, Text)? {
  :late_extension(first, due, how) = note.remark else return none
  (note.subject, first, due, how.name)
}

fn late_leave_in(note: milestones.Note) -> (Int, Text, Text, Int, Int)? {
  :late_leave(kind, first, due) = note.remark else return none
  (note.day, note.subject, kind, first, due)
}

fn mark_of(part: milestones.Part) -> Text {
  match part {
    :owed => "fail"
    :conditional(_) => "conditional"
    :passed(_) => "pass"
    :waived(_) => "waived"
  }
}

pub fn timer_of(deadline: milestones.Deadline) -> Int {
  deadline.clock[1..].to_int() else panic("a clock is named by its number")
}
