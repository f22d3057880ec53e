// Compares the library with a slow model, which lives through each day and ticks each clock by
// hand. The model calls none of the library's code. The two share only the text of a random
// history.
import milestones { Department, Standing }
import random
import time

// Days count from 1970-01-01. The milestones are m0, m1 and m2, and each needs the one before.
// Only m0 has two parts. Candidacy takes m1, and m2 needs an adviser and two members.
const admitted = 3
const part_counts = [2, 1, 1]
const stages: List<List<Text>> = [["admission"], ["m0"], ["m1", "candidacy"], ["m2", "degree"]]
const marks: List<Text> = ["pass", "pass", "pass", "conditional", "fail"]

type Kind = probation | dismissal | conditions | parts | result

// A clock can pause for leave of kind 0, 1 or both. `to` is a goal's end, or a result's.
data Timer { kind: Kind, days: Int, of: Int, from: Text, to: Text, pauses: List<Int>, limit: Int }
data Exam { day: Int, of: Int, marks: List<Text>, voided_on: Int? }

data Stop { first: Int, last: Int, granted: Int? = none }
data Leave { kind: Int, stop: Stop }
data Extension { timer: Int, stop: Stop }

fn Stop.has(self, day: Int) -> Bool { @first <= day <= @last }
fn Stop.is_on_file(self, day: Int) -> Bool { (@granted else day) <= day }

fn is_on_leave(leaves: [Leave], day: Int, kinds: [Int]) -> Bool {
  leaves.any(leave => leave.stop.has(day) and kinds.has(leave.kind))
}

// The days whose weekends are closed. With no first day, it's written as just `closed weekends`.
data Weekends { first: Int? = none, last: Int? = none }

// A petition that's granted on `day`. A waiver with no parts is for all of them.
data Waiver { day: Int, of: Int, parts: List<Int> }
data Deferral { day: Int, timer: Int, due: Int }

data History {
  attempts: Int,
  retires: Int,   // The last day on which the adviser `ito` is appointed.
  replaced: Int,  // The day when `rao` takes over.
  timers: List<Timer> = [],
  leaves: List<Leave> = [],
  extensions: List<Extension> = [],
  exams: List<Exam> = [],
  met: List<(Int, Int, Int)> = [],  // The day, the milestone and the part.
  waivers: List<Waiver> = [],
  allowances: List<(Int, Int)> = [],  // The day and the milestone of each extra attempt.
  deferrals: List<Deferral> = [],
  weekends: List<Weekends> = [],
  holidays: List<(Int, Int)> = [],  // The first and the last day of each.
}

fn random_history(seed: u64) -> History {
  var rng = random.new(seed)
  var history = History {
    attempts: 1 + rng.below(3),
    retires: rng.below(90),
    replaced: 1 + rng.below(70),
  }

  for clock in 0..rng.below(6) {
    // A clock has to end at a later stage than it starts, or the handbook is refused.
    kind = Kind.all[rng.below(5)]
    of = rng.below(if kind is :result { 2 } else { 3 })
    start = if kind is :result { of + 1 } else { rng.below(3) }
    ends = stages[start + 1..].flatten()
    history.timers.push(Timer {
      kind,
      days: 1 + rng.below(30),
      of,
      from: stages[start][rng.below(stages[start].size)],
      to: ends[rng.below(ends.size)],
      pauses: [0, 1].filter(_ => rng.below(2) == 0),
      limit: 1 + rng.below(12),
    })

    for _ in 0..rng.below(3) {
      history.extensions.push(Extension { timer: clock, stop: random_stop(edit rng) })
    }
  }

  for _ in 0..rng.below(3) { history.leaves.push(random_leave(edit rng)) }
  for day in 0..60 {
    for of in 0..3 {
      for part in 0..part_counts[of] {
        if rng.below(10) == 0 { history.met.push((day, of, part)) }
      }

      if rng.below(6) > 0 { continue }
      var given = List.filled_by(part_counts[of], _ => marks[rng.below(5)])
      if of == 0 and rng.below(3) == 0 { given[rng.below(2)] = "" }
      voided_on = if rng.below(8) == 0 { some(day + rng.below(20)) } else { none }
      history.exams.push(Exam { day, of, marks: given, voided_on })
    }
  }

  for edit each in history.leaves { each.stop.granted = random_grant(edit rng, each.stop) }
  for edit each in history.extensions { each.stop.granted = random_grant(edit rng, each.stop) }
  for _ in 0..[0, 4, 12][rng.below(3)] {
    day = rng.below(70)
    history.add_petition(edit rng, day)
  }

  for _ in 0..[0, 0, 1, 5][rng.below(4)] { history.close_some_days(edit rng) }

  history
}

fn History.close_some_days(edit self, edit rng: random.Rng) {
  first = rng.below(70)
  match rng.below(8) {
    0 | 1 => @weekends.push(Weekends {})
    2 => @weekends.push(Weekends { first })
    3 => @weekends.push(Weekends { first, last: first + rng.below(30) })
    else => @holidays.push((first, first + rng.below(8)))
  }
}

// Day 2 is a Saturday.
fn History.is_closed(self, day: Int) -> Bool {
  closes_its_weekend = @weekends.any(each => (each.first else day) <= day <= (each.last else day))
  (closes_its_weekend and day % 7 is 2 | 3)
    or @holidays.any(((first, last)) => first <= day <= last)
}

// Adds a random petition, unless that day already has one like it.
fn History.add_petition(edit self, edit rng: random.Rng, day: Int) {
  of = rng.below(3)
  match rng.below(if @timers.is_empty() { 3 } else { 7 }) {
    0 => if not @waivers.any(other => other.day == day and other.of == of) {
      parts = [0, 1][..part_counts[of]].filter(_ => rng.below(2) == 0)
      @waivers.push(Waiver { day, of, parts })
    }
    1 | 2 => @allowances.push_unique((day, of))
    else => {
      timer = rng.below(@timers.size)
      if not @deferrals.any(other => other.day == day and other.timer == timer) {
        @deferrals.push(Deferral { day, timer, due: day + 1 + rng.below(30) })
      }
    }
  }
}

fn History.drop_petitions_after(edit self, day: Int) {
  @waivers.retain(waiver => waiver.day <= day)
  @allowances.retain(((granted, _)) => granted <= day)
  @deferrals.retain(deferral => deferral.day <= day)
}

fn random_grant(edit rng: random.Rng, stop: Stop) -> Int? {
  if rng.below(2) == 0 { none } else { stop.first - 10 + rng.below(40) }
}

fn random_stop(edit rng: random.Rng, granted: Int? = none) -> Stop {
  first = rng.below(50)
  Stop { first, last: first + rng.below(12), granted }
}

fn random_leave(edit rng: random.Rng, granted: Int? = none) -> Leave {
  Leave { kind: rng.below(2), stop: random_stop(edit rng, granted) }
}

fn date(day: Int) -> time.Date { time.Date.from_day_number(day) }

fn History.handbook(self) -> Text {
  var text = """
    leaves k0 k1
    faculty ito {date(0)}..{date(@retires)}
    faculty rao {date(0)}..
    faculty kim {date(0)}..
    milestone m0
      parts p0 p1
      attempts {@attempts}
    milestone m1
      parts p0
      after m0
      attempts {@attempts}
    milestone m2
      parts p0
      after m1
      attempts {@attempts}
      needs adviser
      needs 2 members
    candidacy m1
    """

  for each in @weekends {
    text.add("\nclosed weekends")
    if each.first is some(day) { text.add(" during {date(day)}..") }
    if each.last is some(day) { text.add("{date(day)}") }
  }

  for (first, last) in @holidays { text.add("\nclosed {date(first)}..{date(last)}") }

  for at, timer in @timers {
    purpose = match timer.kind {
      :probation | :dismissal => "from {timer.from} to {timer.to} else {timer.kind.name}"
      :conditions | :parts => "for {timer.kind.name} of m{timer.of}"
      :result => "for result of m{timer.of} until {timer.to}"
    }

    text.add("\nclock c{at} {timer.days} days {purpose}\n extends by {timer.limit} days")
    if not timer.pauses.is_empty() {
      text.add("\n pauses for {timer.pauses.map(kind => "k{kind}").join(" ")}")
    }
  }

  text
}

fn stop_line(stop: Stop, what: Str) -> Text {
  grant = if stop.granted is some(day) { " granted {date(day)}" } else { "" }
  "{date(stop.first)}..{date(stop.last)} {what}{grant}"
}

// The lines are shuffled, since their order shouldn't matter.
fn History.records(self, seed: u64) -> Text {
  var lines: List<Text> = [
    "{date(0)} adviser ito",
    "{date(0)} committee kim",
    "{date(@replaced)} adviser rao",
  ]
  for each in @leaves { lines.push(stop_line(each.stop, "leave k{each.kind}")) }
  for each in @extensions { lines.push(stop_line(each.stop, "extension c{each.timer}")) }
  for (day, of, part) in @met { lines.push("{date(day)} met m{of} p{part}") }
  for (day, of) in @allowances { lines.push("{date(day)} allow m{of}") }
  for each in @deferrals {
    lines.push("{date(each.day)} defer c{each.timer} to {date(each.due)}")
  }

  for waiver in @waivers {
    parts = waiver.parts.map(part => " p{part}").join("")
    lines.push("{date(waiver.day)} waive m{waiver.of}{parts}")
  }

  for exam in @exams {
    var line = "{date(exam.day)} exam m{exam.of}"
    for part, mark in exam.marks {
      if mark != "" { line.add(" p{part}={mark}") }
    }

    lines.push(line)
    if exam.voided_on is some(day) { lines.push("{date(day)} void m{exam.of} {date(exam.day)}") }
  }

  var rng = random.new(seed)
  rng.shuffle(edit lines)
  "student A admitted {date(admitted)}\n {lines.join("\n ")}"
}

// A deferral is a run of its own, which goes on beside the older ones of its timer and part.
data Run {
  timer: Int,
  part: Int,
  start: Int,
  deferral: Deferral?,
  days_left: Int,
  leaves: List<Leave>,  // These are the stops that apply to this run.
  extensions: List<Extension>,
  extended: Int = 0,
  closed_days: List<Int> = [],  // Those that the deadline has been moved off.
  missed: Int? = none,
}

data Model {
  history: History,
  today: Int,  // The date of the report.
  parts: List<List<Text>> = [["fail", "fail"], ["fail"], ["fail"]],
  attempts: List<Int> = [0, 0, 0],
  extra: List<Int> = [0, 0, 0],
  reached: List<Text> = [],
  runs: List<Run> = [],
  missed: List<(Int, Int)> = [],  // Each timer that has run out, and its deadline.
  used: List<Extension> = [],     // Those that have covered a day of a run that they apply to.
  // A timer, its missed deadline and the position of a leave that was granted too late for it.
  late_leaves: List<(Int, Int, Int)> = [],
  dismissed_on: Int? = none,
  dismissed_by: Int? = none,      // The timer, if it wasn't for want of attempts.
  lifted: List<(Int, Int)> = [],  // The day when each dismissal was lifted, and the date it had.
  // The last day that the runs have lived through, which lags during a dismissal.
  ticked: Int = -1,
  completed_on: Int? = none,
  petitions: List<(Int, Text, Text)> = [],  // The day and subject of each, and what it did.
}

fn Run.tick(edit self, history: History, day: Int) {
  timer = history.timers[@timer]
  if @deferral is some(deferral) and day <= deferral.day { return }
  if @missed is not none or is_on_leave(@leaves, day, timer.pauses) { return }
  is_extended = @extensions.any(each => each.timer == @timer and each.stop.has(day))
  if is_extended and @extended + @closed_days.size < timer.limit {
    @extended += 1
    return
  }

  if @days_left > 0 {
    @days_left -= 1
  } else if history.is_closed(day - 1) {
    @closed_days.push(day - 1)
  } else {
    @missed = day - 1
  }
}

fn Run.extensions_on(self, day: Int) -> List<Extension> {
  @extensions.filter(each => each.timer == @timer and each.stop.has(day))
}

// Returns the deadline of a run that has been ticked through `today`.
fn Run.due(self, history: History, today: Int) -> Int {
  var ahead = copy self, day = today
  loop {
    if ahead.missed is some(due) { return due }
    day += 1
    ahead.tick(history, day)
  }
}

fn Run.moved_from(self, history: History, today: Int) -> Int? {
  var ahead = copy self
  for day in today + 1..=@due(history, today) { ahead.tick(history, day) }
  ahead.closed_days.first()
}

// Starts a run, and takes in each day's grants up to `today` unless its deadline had gone by.
fn History.start_run(
  self,
  timer: Int,
  part: Int,
  start: Int,
  today: Int,
  deferral: Deferral? = none,
) -> Run {
  extensions = @extensions.filter(each => deferral is none or each.stop.first > start)
  var run = Run {
    timer,
    part,
    start,
    deferral,
    days_left: if deferral is some(each) { each.due - start } else { @timers[timer].days },
    leaves: @leaves.filter(each => each.stop.granted is none),
    extensions: extensions.filter(each => each.stop.granted is none),
  }

  stops = @leaves.map(each => each.stop) + extensions.map(each => each.stop)
  for day in Set.of(stops.filter_map(stop => stop.granted)).keys().sorted() {
    if day > today or day > run.due(self, start) { continue }
    run.leaves.append(@leaves.filter(each => each.stop.granted == day))
    run.extensions.append(extensions.filter(each => each.stop.granted == day))
  }

  run
}

// Returns the run that holds for each timer and part, of runs that have been ticked through `day`.
fn Model.holding(self, day: Int) -> List<Run> {
  var found = List<Run>()
  for run in @runs {
    if found.find_where(other => other.timer == run.timer and other.part == run.part) is some(at) {
      if run.due(@history, day) > found[at].due(@history, day) { found[at] = run }
    } else {
      found.push(run)
    }
  }

  found
}

fn Model.has_passed(self, of: Int) -> Bool { @parts[of].all(mark => mark is "pass" | "waived") }
fn Model.has_ended(self) -> Bool { @dismissed_on is not none or @completed_on is not none }

fn Model.may_sit(self, of: Int, day: Int) -> Bool {
  has_adviser = day <= @history.retires or day >= @history.replaced
  day >= admitted
    and not @has_ended()
    and @parts[of].has("fail")
    and [0, 1][..of].all(before => @has_passed(before))
    and (of != 2 or has_adviser)
}

fn Model.is_out_of_attempts(self, of: Int) -> Bool {
  @attempts[of] == @history.attempts + @extra[of] and @parts[of].has("fail")
}

// Starts and stops the clocks, and applies the limit on attempts.
fn Model.settle(edit self, day: Int) {
  for of in 0..3 {
    if @has_passed(of) { @reached.push_unique("m{of}") }
    if @is_out_of_attempts(of) and not @has_ended() { @dismissed_on = day }
  }

  if day >= admitted { @reached.push_unique("admission") }
  if @has_passed(0) and @has_passed(1) { @reached.push_unique("candidacy") }
  if [0, 1, 2].all(of => @has_passed(of)) and not @has_ended() { @completed_on = day }

  var runs = List<Run>()
  for at, timer in @history.timers {
    for part, mark in @parts[timer.of] {
      is_running = match timer.kind {
        :probation | :dismissal =>
          part == 0 and @reached.has(timer.from) and not @reached.has(timer.to)
        :conditions => mark == "conditional"
        :parts => mark is "pass" | "conditional" and not @has_passed(timer.of)
        :result => part == 0 and @has_passed(timer.of) and not @reached.has(timer.to)
      }

      if not is_running or @completed_on is not none { continue }
      going = @runs.filter(run => run.timer == at and run.part == part)
      runs.append(
        if going.is_empty() { [@history.start_run(at, part, day, @today)] } else { going }
      )
    }
  }

  @runs = runs
}

fn Model.expire(edit self, day: Int) {
  for run in @holding(day) {
    due = run.missed else {
      @used.append(run.extensions_on(day))
      continue
    }

    @missed.push_unique((run.timer, due))
    timer = @history.timers[run.timer]
    for at, leave in @history.leaves {
      if not (due < (leave.stop.granted else due) <= @today) { continue }
      for lived in run.start + 1..=due + 1 {
        if is_on_leave([leave], lived, timer.pauses) {
          @late_leaves.push_unique((run.timer, due, at))
        }
      }
    }

    match timer.kind {
      :probation => {}
      :dismissal => if @dismissed_on is none {
        @dismissed_on = day
        @dismissed_by = run.timer
      }
      :conditions | :parts => {
        @parts[timer.of][run.part] = "fail"
        if @is_out_of_attempts(timer.of) { @dismissed_on = day }
      }
      :result => {
        @parts[timer.of].fill("fail")
        @attempts[timer.of] = 0
        @extra[timer.of] = 0
      }
    }
  }

  @settle(day)
}

fn Model.tick_through(edit self, day: Int) {
  while @dismissed_on is none and @ticked < day {
    @ticked += 1
    for edit run in @runs { run.tick(@history, @ticked) }
    @expire(@ticked)
  }
}

// This is tried every day, and not just when there's a petition.
fn Model.lift(edit self, day: Int) {
  dismissed_on = @dismissed_on else return
  is_overdue =
    @holding(@ticked).any(run => @dismissed_by == run.timer and run.due(@history, @ticked) < day)
  if is_overdue or [0, 1, 2].any(of => @is_out_of_attempts(of)) { return }

  @lifted.push((day, dismissed_on))
  @dismissed_on = none
  @dismissed_by = none
  @expire(@ticked)
  @tick_through(day)
}

fn Model.live(edit self, day: Int) {
  @tick_through(day)
  for of in 0..3 {
    if @history.allowances.has((day, of)) { @allow(of, day) }
  }

  deferrals = @history.deferrals.filter(each => each.day == day).sorted_by(each => each.timer)
  first_deferral = @petitions.size
  for deferral in deferrals {
    did = @defer(deferral)
    @petitions.push((day, "c{deferral.timer}", "defer{did}"))
  }

  @lift(day)
  for of in 0..3 {
    for waiver in @history.waivers.filter(each => each.day == day and each.of == of) {
      @waive(waiver)
      @settle(day)
    }

    for exam in @history.exams.filter(each => each.day == day and each.of == of) {
      if exam.voided_on is some(voided_on) and voided_on <= @today { continue }
      if @may_sit(of, day) { @sit(exam) }
    }

    @settle(day)
    for part in 0..part_counts[of] {
      if @history.met.has((day, of, part))
          and @parts[of][part] == "conditional"
          and not @has_ended() {
        @parts[of][part] = "pass"
      }
    }

    @settle(day)
  }

  for at, deferral in deferrals {
    did = @defer(deferral)
    @petitions[first_deferral + at].2.add(did)
  }
}

fn Model.sit(edit self, exam: Exam) {
  var has_counted = false
  for part, mark in exam.marks {
    if mark != "" and @parts[exam.of][part] == "fail" {
      @parts[exam.of][part] = mark
      has_counted = true
    }
  }

  if has_counted { @attempts[exam.of] += 1 }
}

fn Model.waive(edit self, waiver: Waiver) {
  may_waive = waiver.day >= admitted
    and @dismissed_on is none
    and [0, 1][..waiver.of].all(before => @has_passed(before))

  var did = ""
  for part in 0..part_counts[waiver.of] {
    is_named = waiver.parts.is_empty() or waiver.parts.has(part)
    if may_waive and is_named and @parts[waiver.of][part] is "fail" | "conditional" {
      @parts[waiver.of][part] = "waived"
      did.add(" p{part}")
    }
  }

  @petitions.push((waiver.day, "m{waiver.of}", "waive{did}"))
}

fn Model.allow(edit self, of: Int, day: Int) {
  var did = ""
  if day >= admitted and not @has_passed(of) {
    @extra[of] += 1
    did = " {@history.attempts + @extra[of]}"
  }

  @petitions.push((day, "m{of}", "allow{did}"))
}

// Defers each run of the timer that doesn't have this deferral yet, and returns their names.
fn Model.defer(edit self, deferral: Deferral) -> Text {
  timer = @history.timers[deferral.timer]
  var names = ""
  for part in 0..2 {
    counts = @runs.filter(run => run.timer == deferral.timer and run.part == part)
    if counts.is_empty() or counts.any(run => run.deferral == deferral) { continue }
    @runs.push(@history.start_run(deferral.timer, part, deferral.day, @today, deferral))
    names.add(match timer.kind {
      :probation | :dismissal => " {timer.to}"
      :conditions | :parts if timer.of == 0 => " m0 p{part}"
      else => " m{timer.of}"
    })
  }

  names
}

// Returns the runs that a report lists.
fn Model.listed(self) -> List<Run> {
  if @has_ended() { [] } else { @holding(@today) }
}

data Summary {
  status: Text,
  is_on_probation: Bool,
  parts: List<List<Text>>,
  attempts: List<Int>,
  limits: List<Int?>,
  open: List<Text>,
  dues: List<(Text, Int)>,
  deferred: List<(Text, Int, Int)>,  // The clock and both dates of each deferral that holds.
  moved: List<(Text, Int)>,  // The clock of each moved deadline, and where it was moved from.
  controlling: Int?,
  // An extension's clock, first day, missed deadline and fault.
  late_extensions: List<(Text, Int, Int, Text)>,
  // A note's day and clock, the leave's kind and first day, and the missed deadline.
  late_leaves: List<(Int, Text, Text, Int, Int)>,
  petitions: List<(Int, Text, Text)>,
  lifted: List<(Int, Int)>,
}

fn Model.late_extensions(self) -> List<(Text, Int, Int, Text)> {
  var used = copy @used, late = List<(Text, Int, Int, Text)>()
  for run in @listed() {
    for day in @today + 1..=run.due(@history, @today) { used.append(run.extensions_on(day)) }
  }

  for (timer, due) in @missed {
    for extension in @history.extensions {
      stop = extension.stop
      if extension.timer != timer or used.has(extension) or not stop.is_on_file(@today) { continue }
      if stop.first >= due + 2 {
        late.push(("c{timer}", stop.first, due, "began"))
      } else if (stop.granted else due) > due {
        late.push(("c{timer}", stop.first, due, "granted"))
      }
    }
  }

  late.sorted()
}

fn modeled(history: History, today: Int) -> Summary {
  var model = Model { history, today }
  for day in 0..=today { model.live(day) }

  dues = model.listed().map(run => ("c{run.timer}", run.due(history, today)))

  var status = if model.reached.has("candidacy") { "lapsed" } else { "precandidate" }
  if model.has_passed(0) and model.has_passed(1) { status = "candidate" }
  if model.completed_on is some(day) { status = "complete {day}" }
  if model.dismissed_on is some(day) { status = "dismissed {day}" }
  if today < admitted { status = "applicant" }

  leaves = history.leaves.filter(each => each.stop.is_on_file(today))
  Summary {
    status,
    is_on_probation: dues.any(((_, due)) => due < today),
    parts: model.parts,
    attempts: model.attempts,
    limits: model.extra.map(extra => some(history.attempts + extra)),
    open: [0, 1, 2]
      .filter(of => model.may_sit(of, today) and not is_on_leave(leaves, today, [0, 1]))
      .filter(of => not history.exams.any(exam => exam.day == today and exam.of == of))
      .map(of => "m{of}"),
    dues: dues.sorted(),
    deferred: model.listed()
      .filter_map(run => run.deferral.map(each => ("c{each.timer}", each.day, each.due)))
      .sorted(),
    moved: model.listed()
      .filter_map(run => run.moved_from(history, today).map(day => ("c{run.timer}", day)))
      .sorted(),
    controlling: dues.map(((_, due)) => due).filter(due => due >= today).min(),
    late_extensions: model.late_extensions(),
    late_leaves: model.late_leaves
      .map(((timer, due, at)) => {
        (due + 1, "c{timer}", "k{history.leaves[at].kind}", history.leaves[at].stop.first, due)
      })
      .sorted(),
    petitions: model.petitions,
    lifted: model.lifted,
  }
}

fn replayed(history: History, today: Int, seed: u64) -> Standing {
  Department.read(history.handbook(), history.records(seed)).standings(date(today))[0]
}

fn summary(standing: Standing) -> Summary {
  Summary {
    status: match standing.status {
      :not_admitted => "applicant"
      :precandidate => "precandidate"
      :candidate => "candidate"
      :candidacy_lapsed => "lapsed"
      :complete(day) => "complete {day}"
      :dismissed(day, _) => "dismissed {day}"
    },
    is_on_probation: standing.is_on_probation(),
    parts: standing.milestones.map(each => each.progress.parts.map(mark_of)),
    attempts: standing.milestones.map(each => each.progress.attempts_used),
    limits: standing.milestones.map(each => each.progress.attempt_limit),
    open: standing.open_milestones().map(each => each.name),
    dues: standing.deadlines.map(each => (each.clock, each.rank())).sorted(),
    deferred: standing.deadlines.filter_map(deferral_in).sorted(),
    moved: standing.deadlines.filter_map(move_in).sorted(),
    controlling: standing.controlling_deadline().map(each => each.rank()),
    late_extensions: standing.notes.filter_map(late_extension_in).sorted(),
    late_leaves: standing.notes.filter_map(late_leave_in).sorted(),
    petitions: standing.notes.filter_map(petition_in),
    lifted: standing.notes.filter_map(lifting_in),
  }
}

fn deferral_in(deadline: milestones.Deadline) -> (Text, Int, Int)? {
  deferral = try deadline.deferral
  (deadline.clock, deferral.on, deferral.due)
}

fn move_in(deadline: milestones.Deadline) -> (Text, Int)? {
  (deadline.clock, try deadline.countdown.moved_from)
}

fn lifting_in(note: milestones.Note) -> (Int, Int)? {
  :dismissal_lifted(dismissed_on, _) = note.remark else return none
  (note.day, dismissed_on)
}

// A petition that didn't count is just the word for its kind.
fn petition_in(note: milestones.Note) -> (Int, Text, Text)? {
  :petition(request, outcome) = note.remark else return none
  kind = match request {
    :waive(_, _) => "waive"
    :allow(_) => "allow"
    :defer(_, _) => "defer"
  }

  did = match outcome {
    :waived(parts) => " {parts.join(" ")}"
    :allowed(limit) => " {limit}"
    :deferred(subjects) => " {subjects.join(" ")}"
    :not_counted(_) | :nothing_to_waive | :clock_not_running => ""
  }

  (note.day, note.subject, "{kind}{did}")
}

fn late_extension_in(note: milestones.Note) -> (Text, Int, Int, Text)? {
  :late_extension(first, due, how) = note.remark else return none
  (note.subject, first, due, how.name)
}

fn late_leave_in(note: milestones.Note) -> (Int, Text, Text, Int, Int)? {
  :late_leave(kind, first, due) = note.remark else return none
  (note.day, note.subject, kind, first, due)
}

fn mark_of(part: milestones.Part) -> Text {
  match part {
    :owed => "fail"
    :conditional(_) => "conditional"
    :passed(_) => "pass"
    :waived(_) => "waived"
  }
}

type Today = Int where 0 <= it <= 80

test "agrees with the model on any history" (seed: u64, today: Today) {
  history = random_history(seed)
  expect summary(replayed(history, today, seed)) == modeled(history, today)
}

test "agrees with the model on histories that reach every status" {
  set_time_limit(120s)
  var seen = Set<Text>()
  for number in 0..2000 {
    history = random_history(u64(number))
    expected = modeled(history, number % 80)
    standing = replayed(history, number % 80, u64(number))
    expect summary(standing) == expected
    seen.add(expected.status.cut(' ').0)
    if expected.is_on_probation { seen.add("probation") }
    seen.extend(expected.late_extensions.map(((_, _, _, fault)) => "{fault} too late"))
  }

  expect seen == Set.of([
    "applicant",
    "precandidate",
    "candidate",
    "lapsed",
    "complete",
    "dismissed",
    "probation",
    "began too late",
    "granted too late",
  ])
}

test "a sitting counts just when its milestone was said to be open, or only a leave was in the way" (
  seed: u64,
  today: Today,
) {
  var history = random_history(seed)
  history.exams.retain(exam => exam.day < today)
  history.met.retain(((day, _, _)) => day < today)
  before = replayed(history, today, seed)

  of = each(0..3)
  history.exams.push(Exam {
    day: today,
    of,
    marks: List.filled(part_counts[of], "pass"),
    voided_on: none,
  })

  after = replayed(history, today, seed)
  used = after.milestones[of].progress.attempts_used - before.milestones[of].progress.attempts_used
  if before.milestones[of].obstacle == :on_leave {
    lacks_adviser = of == 2 and history.retires < today < history.replaced
    expect used == Int(not lacks_adviser)
  } else {
    expect used == Int(summary(before).open.has("m{of}"))
  }
}

test "a sitting of an open milestone counts, whatever else happens on that day" {
  set_time_limit(120s)
  var tried = 0
  for number in 0..1000 {
    (seed, today) = (u64(number), number % 50)
    history = random_history(seed)
    before = replayed(history, today, seed)
    for of, milestone in before.milestones {
      if milestone.obstacle is not none { continue }
      given = List.filled(part_counts[of], marks[number % 5])
      exam = Exam { day: today, of, marks: given, voided_on: none }
      after = replayed(History { ..history, exams: history.exams + [exam] }, today, seed)
      expect after.milestones[of].progress.attempts_used == milestone.progress.attempts_used + 1
      tried += 1
    }
  }

  expect tried > 200
}

test "a voided sitting is as if it had never been held" (seed: u64) {
  history = random_history(seed)
  unvoided = History { ..history, exams: history.exams.filter(exam => exam.voided_on is none) }
  expect summary(replayed(history, 80, seed)) == summary(replayed(unvoided, 80, seed))
}

// Returns the history with one more leave, or one more extension.
fn History.with_a_stop(self, seed: u64, granted: Int? = none) -> History {
  var more = copy self, rng = random.new(~seed)
  if @timers.is_empty() or rng.below(2) == 0 {
    more.leaves.push(random_leave(edit rng, granted))
  } else {
    timer = rng.below(@timers.size)
    more.extensions.push(Extension { timer, stop: random_stop(edit rng, granted) })
  }

  more
}

// The notes that only point out a stop are no part of what happened.
fn happened_by(standing: Standing, day: Int) -> List<milestones.Note> {
  standing.notes.filter(
    note => note.day <= day
      and note.remark is not :sat_on_leave | :late_extension(_, _, _) | :late_leave(_, _, _)
  )
}

test "a grant changes nothing that happened before it, and on its day brings no deadline closer" {
  set_time_limit(120s)
  var moved = 0
  for number in 0..1000 {
    (seed, granted) = (u64(number), number % 50)
    history = random_history(seed)
    more = history.with_a_stop(seed, granted)
    expect replayed(more, granted - 1, seed) == replayed(history, granted - 1, seed)
    expect happened_by(replayed(more, 80, seed), granted)
      == happened_by(replayed(history, 80, seed), granted)

    (before, after) = (replayed(history, granted, seed), replayed(more, granted, seed))
    (was, now) = (summary(before), summary(after))
    expect now == Summary {
      ..was,
      open: now.open,
      dues: now.dues,
      deferred: now.deferred,
      moved: now.moved,
      controlling: now.controlling,
      late_extensions: now.late_extensions,
      late_leaves: now.late_leaves,
    }

    expect (now.controlling else granted) >= (was.controlling else granted)
    expect now.dues.size == was.dues.size
    for at, (clock, due) in was.dues { expect now.dues[at].0 == clock and now.dues[at].1 >= due }
    if now.dues != was.dues { moved += 1 }
  }

  expect moved > 25
}

fn has_expiry(standing: Standing) -> Bool { standing.notes.any(note => note.remark is :expired(_)) }

// Checks that the results and the runs are the same, and that none is due sooner. Returns how many
// of the deadlines differ.
fn expect_no_worse(before: Standing, after: Standing) -> Int {
  expect after.status == before.status
  expect after.milestones.map(each => each.progress) == before.milestones.map(each => each.progress)
  expect after.deadlines.size == before.deadlines.size

  var moved = 0
  for later in after.deadlines {
    sooner = same_run(before, later)
    expect sooner is some(each) and each.rank() <= later.rank()
    if sooner != later { moved += 1 }
  }

  moved
}

fn same_run(standing: Standing, deadline: milestones.Deadline) -> milestones.Deadline? {
  standing.deadlines.first_where(
    each => each.clock == deadline.clock and each.stake == deadline.stake
  )
}

test "if nothing has run out, one more stop changes no result and brings no deadline closer" {
  set_time_limit(120s)
  var moved = 0
  for number in 0..2000 {
    (seed, today) = (u64(number), number % 50)
    history = random_history(seed)
    before = replayed(history, today, seed)
    if has_expiry(before) { continue }

    moved += expect_no_worse(before, replayed(history.with_a_stop(seed), today, seed))
  }

  expect moved > 50
}

test "the controlling deadline warns of dismissal just when missing it would bring one" {
  set_time_limit(120s)
  var causes = Set<Text>()
  for number in 0..2000 {
    (seed, today) = (u64(number), number % 50)
    var history = random_history(seed)
    history.exams.retain(exam => exam.day <= today and (exam.voided_on else today) <= today)
    history.met.retain(((day, _, _)) => day <= today)
    history.drop_petitions_after(today)
    history.leaves.retain(each => each.stop.is_on_file(today))
    history.extensions.retain(each => each.stop.is_on_file(today))
    standing = replayed(history, today, seed)
    deadline = standing.controlling_deadline() else continue

    is_dismissed = modeled(history, deadline.rank() + 1).status.starts_with("dismissed")
    expect milestones.text(standing).lines()[1].contains("dismissal") == is_dismissed
    if is_dismissed {
      causes.add(match deadline.stake {
        :goal(_) => "goal"
        :condition(_, _) => "condition"
        :part(_, _) => "part"
        :result(_) => "result"
      })
    }
  }

  expect causes == Set.of(["goal", "condition", "part"])
}

// Random petitions seldom lift a dismissal, so these come in bunches, for dismissed students.
test "agrees with the model on dismissals that are lifted, even more than once" {
  set_time_limit(120s)
  var lifted = 0, lifted_twice = 0, dismissed_at_once = 0
  for number in 0..3000 {
    seed = u64(number)
    var history = random_history(seed), rng = random.new(~seed), day = 0
    for _ in 0..3 {
      :dismissed(dismissed_on, _) = replayed(history, 80, seed).status else break
      day = max(day, dismissed_on) + rng.below(25)
      for _ in 0..6 { history.add_petition(edit rng, day) }
      for today in [day, day + rng.below(30)] {
        standing = replayed(history, today, seed)
        expected = modeled(history, today)
        expect summary(standing) == expected
        lifted += Int(expected.lifted.size >= 1)
        lifted_twice += Int(expected.lifted.size >= 2)
        if standing.status is :dismissed(on, _) and expected.lifted.any(each => each.0 > on) {
          dismissed_at_once += 1
        }
      }
    }
  }

  expect lifted > 500 and lifted_twice > 100 and dismissed_at_once > 100
}

// Returns what was said of each exam or condition before that day that didn't count in full.
fn uncounted_before(standing: Standing, day: Int) -> List<milestones.Note> {
  standing.notes.filter(note => {
    note.day < day
      and note.remark is :not_counted(_)
        | :nothing_owed_was_sat
        | :mark_ignored
        | :no_open_condition
  })
}

test "a petition changes no earlier report, and never whether an earlier exam counted" {
  set_time_limit(120s)
  var changed = 0, lifted = 0
  for number in 0..2000 {
    (seed, granted) = (u64(number), number % 60)
    history = random_history(seed)
    var more = copy history, rng = random.new(~seed)
    for _ in 0..3 { more.add_petition(edit rng, granted) }
    expect replayed(more, granted - 1, seed) == replayed(history, granted - 1, seed)

    today = granted + rng.below(30)
    (before, after) = (replayed(history, today, seed), replayed(more, today, seed))
    expect uncounted_before(after, granted) == uncounted_before(before, granted)
    changed += Int(after.status != before.status)
    lifted += Int(summary(after).lifted != summary(before).lifted)
  }

  expect changed > 100 and lifted > 100
}

test "a petition that doesn't count changes nothing but its own note" {
  set_time_limit(120s)
  var kinds = Set<Text>()
  for number in 0..2000 {
    (seed, granted) = (u64(number), number % 60)
    history = random_history(seed)
    var more = copy history, rng = random.new(~seed)
    more.add_petition(edit rng, granted)

    today = granted + rng.below(30)
    (before, after) = (replayed(history, today, seed), replayed(more, today, seed))
    [note] = after.notes.filter(
      each => petition_in(each) is not none and not before.notes.has(each)
    ) else continue
    some((_, _, did)) = petition_in(note) else continue
    if did.has(' ') { continue }

    expect before == Standing { ..after, notes: after.notes.filter(each => each != note) }
    kinds.add(did)
  }

  expect kinds.size == 3
}

test "on its day, a deferral brings no deadline closer" {
  set_time_limit(120s)
  var moved = 0
  for number in 0..2000 {
    (seed, today) = (u64(number), number % 40)
    history = random_history(seed)
    var rng = random.new(~seed)
    deferral = Deferral { day: today, timer: rng.below(5), due: today + 1 + rng.below(30) }
    if deferral.timer >= history.timers.size or history.deferrals.any(each => each.day == today) {
      continue
    }

    before = replayed(history, today, seed)
    after = replayed(History { ..history, deferrals: history.deferrals + [deferral] }, today, seed)
    for sooner in before.deadlines {
      later = same_run(after, sooner)
      expect later is some(each) and each.rank() >= sooner.rank()
      if later != sooner { moved += 1 }
    }
  }

  expect moved > 50
}

// Random deferrals seldom meet the start of a run, so these are granted at exams and waivers.
test "a deferral reaches every run of its clock that's going at the end of its date" {
  set_time_limit(120s)
  var started_that_day = 0
  for number in 0..1500 {
    seed = u64(number)
    var history = History { ..random_history(seed), deferrals: [] }, rng = random.new(~seed)
    days = Set.of(history.exams.map(each => each.day) + history.waivers.map(each => each.day))
    for day in days {
      for timer in 0..history.timers.size {
        due = day + 1 + rng.below(30)
        if rng.below(4) == 0 { history.deferrals.push(Deferral { day, timer, due }) }
      }
    }

    today = rng.below(50)
    standing = replayed(history, today, seed)
    for deadline in standing.deadlines {
      for deferral in history.deferrals.filter(each => each.timer == timer_of(deadline)) {
        if deadline.started <= deferral.day <= today { expect deadline.rank() >= deferral.due }
        started_that_day += Int(deadline.started == deferral.day)
      }
    }

    expect summary(standing) == modeled(history, today)
  }

  expect started_that_day > 50
}

// Random stops seldom meet a move, so these begin around one.
fn History.stop_around(edit self, edit rng: random.Rng, deadline: milestones.Deadline) {
  from = deadline.countdown.moved_from else return
  first = from + 1 + rng.below(deadline.rank() - from + 2)
  stop = Stop { first, last: first + rng.below(12) }
  kind = rng.below(2)
  if rng.below(2) == 0 {
    @leaves.push(Leave { kind, stop })
  } else {
    @extensions.push(Extension { timer: timer_of(deadline), stop })
  }
}

fn timer_of(deadline: milestones.Deadline) -> Int {
  deadline.clock[1..].to_int() else panic("a clock is named by its number")
}

test "no deadline falls on a closed day, and no clock runs out during a leave that it pauses for" {
  set_time_limit(120s)
  var moved = 0, moved_into_a_stop = 0
  for number in 0..4000 {
    (seed, today) = (u64(number), number % 50)
    var history = random_history(seed), rng = random.new(~seed)
    for _ in 0..4 { history.close_some_days(edit rng) }
    for deadline in replayed(history, today, seed).deadlines {
      history.stop_around(edit rng, deadline)
    }

    standing = replayed(history, today, seed)
    expect summary(standing) == modeled(history, today)

    expired = standing.notes.filter_map(note => if note.remark is :expired(each) {
      some(each)
    } else {
      none
    })

    for deadline in standing.deadlines + expired {
      due = deadline.rank()
      timer = history.timers[timer_of(deadline)]
      leaves = history.leaves.filter(each => each.stop.is_on_file(min(due, today)))
      expect not history.is_closed(due) and not is_on_leave(leaves, due + 1, timer.pauses)
      if deadline.countdown.moved_from is not none {
        moved += 1
        moved_into_a_stop += Int(is_on_leave(leaves, due, timer.pauses))
      }
    }
  }

  expect moved > 500 and moved_into_a_stop > 10
}

test "if nothing has run out, closing more days changes no result and brings no deadline closer" {
  set_time_limit(120s)
  var moved = 0
  for number in 0..4000 {
    (seed, today) = (u64(number), number % 50)
    history = random_history(seed)
    before = replayed(history, today, seed)
    if has_expiry(before) { continue }

    var more = copy history, rng = random.new(~seed)
    more.close_some_days(edit rng)
    after = replayed(more, today, seed)
    expect after.milestones == before.milestones
    moved += expect_no_worse(before, after)
  }

  expect moved > 50
}

test "a deadline on a weekend is moved just when some line closes that day" {
  set_time_limit(120s)
  var moved = 0, left = 0
  for number in 0..2000 {
    (seed, today) = (u64(number), number % 20)
    var history = random_history(seed), rng = random.new(~seed)
    history.weekends.retain(each => each.first is not none)
    for _ in 0..3 {
      first = rng.below(40)
      history.weekends.push(Weekends { first, last: first + rng.below(15) })
    }

    for deadline in replayed(history, today, seed).deadlines {
      expect not history.is_closed(deadline.rank())
      left += Int(deadline.rank() % 7 is 2 | 3)
      if deadline.countdown.moved_from is some(day) {
        expect history.is_closed(day)
        moved += Int(day % 7 is 2 | 3)
      }
    }
  }

  expect moved > 30 and left > 30
}

// Random histories have few leaves, so these have more, which are often granted long afterward.
// Half have few exams, so that the student is left on probation and not out of attempts.
test "agrees with the model on leaves that were granted too late, whatever the order of the lines" {
  set_time_limit(120s)
  var named = 0, on_probation = 0
  for number in 0..1500 {
    (seed, today) = (u64(number), 40 + number % 40)
    var history = random_history(seed), rng = random.new(~seed)
    if number % 2 == 0 { history.exams.retain(_ => rng.below(8) == 0) }
    for _ in 0..4 {
      var leave = random_leave(edit rng)
      leave.stop.granted = rng.below(80)
      history.leaves.push(leave)
    }

    standing = replayed(history, today, seed)
    expected = modeled(history, today)
    expect summary(standing) == expected and standing.notes == replayed(history, today, ~seed).notes
    named += expected.late_leaves.size
    on_probation += Int(expected.is_on_probation and not expected.late_leaves.is_empty())
  }

  expect named > 200 and on_probation > 10
}
