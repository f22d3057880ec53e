// A slow model, which lives through each day of a history and ticks each clock by hand. It calls
// none of the library's code.
import ./histories {
  Deferral, Exam, Extension, History, Leave, Waiver, admitted, is_on_leave, part_counts,
}
import ./summaries { Summary }

// A deferral is a run of its own, which goes on beside the older ones of its timer and part.
data Run {
  timer: Int,
  part: Int,
  start: Int,
  deferral: Deferral?,
  days_left: Int,
  leaves: List<Leave>,  // These are the stops that apply to this run.
  extensions: List<Extension>,
  extended: Int = 0,
  closed_days: List<Int> = [],  // Those that the deadline has been moved off.
  missed: Int? = none,
}

data Model {
  history: History,
  today: Int,  // The date of the report.
  parts: List<List<Text>> = [["fail", "fail"], ["fail"], ["fail"]],
  attempts: List<Int> = [0, 0, 0],
  extra: List<Int> = [0, 0, 0],
  reached: List<Text> = [],
  runs: List<Run> = [],
  missed: List<(Int, Int)> = [],  // Each timer that has run out, and its deadline.
  used: List<Extension> = [],     // Those that have covered a day of a run that they apply to.
  // A timer, its missed deadline and the position of a leave that was granted too late for it.
  late_leaves: List<(Int, Int, Int)> = [],
  dismissed_on: Int? = none,
  dismissed_by: Int? = none,      // The timer, if it wasn't for want of attempts.
  lifted: List<(Int, Int)> = [],  // The day when each dismissal was lifted, and the date it had.
  // The last day that the runs have lived through, which lags during a dismissal.
  ticked: Int = -1,
  completed_on: Int? = none,
  petitions: List<(Int, Text, Text)> = [],  // The day and subject of each, and what it did.
}

fn Run.tick(edit self, history: History, day: Int) {
  timer = history.timers[@timer]
  if @deferral is some(deferral) and day <= deferral.day { return }
  if @missed is not none or is_on_leave(@leaves, day, timer.pauses) { return }
  is_extended = @extensions.any(each => each.timer == @timer and each.stop.has(day))
  if is_extended and @extended + @closed_days.size < timer.limit {
    @extended += 1
    return
  }

  if @days_left > 0 {
    @days_left -= 1
  } else if history.is_closed(day - 1) {
    @closed_days.push(day - 1)
  } else {
    @missed = day - 1
  }
}

fn Run.extensions_on(self, day: Int) -> List<Extension> {
  @extensions.filter(each => each.timer == @timer and each.stop.has(day))
}

// Returns the deadline of a run that has been ticked through `today`.
fn Run.due(self, history: History, today: Int) -> Int {
  var ahead = copy self, day = today
  loop {
    if ahead.missed is some(due) { return due }
    day += 1
    ahead.tick(history, day)
  }
}

fn Run.moved_from(self, history: History, today: Int) -> Int? {
  var ahead = copy self
  for day in today + 1..=@due(history, today) { ahead.tick(history, day) }
  ahead.closed_days.first()
}

// Starts a run, and takes in each day's grants up to `today` unless its deadline had gone by.
fn History.start_run(
  self,
  timer: Int,
  part: Int,
  start: Int,
  today: Int,
  deferral: Deferral? = none,
) -> Run {
  extensions = @extensions.filter(each => deferral is none or each.stop.first > start)
  var run = Run {
    timer,
    part,
    start,
    deferral,
    days_left: if deferral is some(each) { each.due - start } else { @timers[timer].days },
    leaves: @leaves.filter(each => each.stop.granted is none),
    extensions: extensions.filter(each => each.stop.granted is none),
  }

  stops = @leaves.map(each => each.stop) + extensions.map(each => each.stop)
  for day in Set.of(stops.filter_map(stop => stop.granted)).keys().sorted() {
    if day > today or day > run.due(self, start) { continue }
    run.leaves.append(@leaves.filter(each => each.stop.granted == day))
    run.extensions.append(extensions.filter(each => each.stop.granted == day))
  }

  run
}

// Returns the run that holds for each timer and part, of runs that have been ticked through `day`.
fn Model.holding(self, day: Int) -> List<Run> {
  var found = List<Run>()
  for run in @runs {
    if found.find_where(other => other.timer == run.timer and other.part == run.part) is some(at) {
      if run.due(@history, day) > found[at].due(@history, day) { found[at] = run }
    } else {
      found.push(run)
    }
  }

  found
}

fn Model.has_passed(self, of: Int) -> Bool { @parts[of].all(mark => mark is "pass" | "waived") }
fn Model.has_ended(self) -> Bool { @dismissed_on is not none or @completed_on is not none }

fn Model.may_sit(self, of: Int, day: Int) -> Bool {
  has_adviser = day <= @history.retires or day >= @history.replaced
  day >= admitted
    and not @has_ended()
    and @parts[of].has("fail")
    and [0, 1][..of].all(before => @has_passed(before))
    and (of != 2 or has_adviser)
}

fn Model.is_out_of_attempts(self, of: Int) -> Bool {
  @attempts[of] == @history.attempts + @extra[of] and @parts[of].has("fail")
}

// Starts and stops the clocks, and applies the limit on attempts.
fn Model.settle(edit self, day: Int) {
  for of in 0..3 {
    if @has_passed(of) { @reached.push_unique("m{of}") }
    if @is_out_of_attempts(of) and not @has_ended() { @dismissed_on = day }
  }

  if day >= admitted { @reached.push_unique("admission") }
  if @has_passed(0) and @has_passed(1) { @reached.push_unique("candidacy") }
  if [0, 1, 2].all(of => @has_passed(of)) and not @has_ended() { @completed_on = day }

  var runs = List<Run>()
  for at, timer in @history.timers {
    for part, mark in @parts[timer.of] {
      is_running = match timer.kind {
        :probation | :dismissal =>
          part == 0 and @reached.has(timer.from) and not @reached.has(timer.to)
        :conditions => mark == "conditional"
        :parts => mark is "pass" | "conditional" and not @has_passed(timer.of)
        :result => part == 0 and @has_passed(timer.of) and not @reached.has(timer.to)
      }

      if not is_running or @completed_on is not none { continue }
      going = @runs.filter(run => run.timer == at and run.part == part)
      runs.append(
        if going.is_empty() { [@history.start_run(at, part, day, @today)] } else { going }
      )
    }
  }

  @runs = runs
}

fn Model.expire(edit self, day: Int) {
  for run in @holding(day) {
    due = run.missed else {
      @used.append(run.extensions_on(day))
      continue
    }

    @missed.push_unique((run.timer, due))
    timer = @history.timers[run.timer]
    for at, leave in @history.leaves {
      if not (due < (leave.stop.granted else due) <= @today) { continue }
      for lived in run.start + 1..=due + 1 {
        if is_on_leave([leave], lived, timer.pauses) {
          @late_leaves.push_unique((run.timer, due, at))
        }
      }
    }

    match timer.kind {
      :probation => {}
      :dismissal => if @dismissed_on is none {
        @dismissed_on = day
        @dismissed_by = run.timer
      }
      :conditions | :parts => {
        @parts[timer.of][run.part] = "fail"
        if @is_out_of_attempts(timer.of) { @dismissed_on = day }
      }
      :result => {
        @parts[timer.of].fill("fail")
        @attempts[timer.of] = 0
        @extra[timer.of] = 0
      }
    }
  }

  @settle(day)
}

fn Model.tick_through(edit self, day: Int) {
  while @dismissed_on is none and @ticked < day {
    @ticked += 1
    for edit run in @runs { run.tick(@history, @ticked) }
    @expire(@ticked)
  }
}

// This is tried every day, and not just when there's a petition.
fn Model.lift(edit self, day: Int) {
  dismissed_on = @dismissed_on else return
  is_overdue =
    @holding(@ticked).any(run => @dismissed_by == run.timer and run.due(@history, @ticked) < day)
  if is_overdue or [0, 1, 2].any(of => @is_out_of_attempts(of)) { return }

  @lifted.push((day, dismissed_on))
  @dismissed_on = none
  @dismissed_by = none
  @expire(@ticked)
  @tick_through(day)
}

fn Model.live(edit self, day: Int) {
  @tick_through(day)
  for of in 0..3 {
    if @history.allowances.has((day, of)) { @allow(of, day) }
  }

  deferrals = @history.deferrals.filter(each => each.day == day).sorted_by(each => each.timer)
  first_deferral = @petitions.size
  for deferral in deferrals {
    did = @defer(deferral)
    @petitions.push((day, "c{deferral.timer}", "defer{did}"))
  }

  @lift(day)
  for of in 0..3 {
    for waiver in @history.waivers.filter(each => each.day == day and each.of == of) {
      @waive(waiver)
      @settle(day)
    }

    for exam in @history.exams.filter(each => each.day == day and each.of == of) {
      if exam.voided_on is some(voided_on) and voided_on <= @today { continue }
      if @may_sit(of, day) { @sit(exam) }
    }

    @settle(day)
    for part in 0..part_counts[of] {
      if @history.met.has((day, of, part))
          and @parts[of][part] == "conditional"
          and not @has_ended() {
        @parts[of][part] = "pass"
      }
    }

    @settle(day)
  }

  for at, deferral in deferrals {
    did = @defer(deferral)
    @petitions[first_deferral + at].2.add(did)
  }
}

fn Model.sit(edit self, exam: Exam) {
  var has_counted = false
  for part, mark in exam.marks {
    if mark != "" and @parts[exam.of][part] == "fail" {
      @parts[exam.of][part] = mark
      has_counted = true
    }
  }

  if has_counted { @attempts[exam.of] += 1 }
}

fn Model.waive(edit self, waiver: Waiver) {
  may_waive = waiver.day >= admitted
    and @dismissed_on is none
    and [0, 1][..waiver.of].all(before => @has_passed(before))

  var did = ""
  for part in 0..part_counts[waiver.of] {
    is_named = waiver.parts.is_empty() or waiver.parts.has(part)
    if may_waive and is_named and @parts[waiver.of][part] is "fail" | "conditional" {
      @parts[waiver.of][part] = "waived"
      did.add(" p{part}")
    }
  }

  @petitions.push((waiver.day, "m{waiver.of}", "waive{did}"))
}

fn Model.allow(edit self, of: Int, day: Int) {
  var did = ""
  if day >= admitted and not @has_passed(of) {
    @extra[of] += 1
    did = " {@history.attempts + @extra[of]}"
  }

  @petitions.push((day, "m{of}", "allow{did}"))
}

// Defers each run of the timer that doesn't have this deferral yet, and returns their names.
fn Model.defer(edit self, deferral: Deferral) -> Text {
  timer = @history.timers[deferral.timer]
  var names = ""
  for part in 0..2 {
    counts = @runs.filter(run => run.timer == deferral.timer and run.part == part)
    if counts.is_empty() or counts.any(run => run.deferral == deferral) { continue }
    @runs.push(@history.start_run(deferral.timer, part, deferral.day, @today, deferral))
    names.add(match timer.kind {
      :probation | :dismissal => " {timer.to}"
      :conditions | :parts if timer.of == 0 => " m0 p{part}"
      else => " m{timer.of}"
    })
  }

  names
}

// Returns the runs that a report lists.
fn Model.listed(self) -> List<Run> {
  if @has_ended() { [] } else { @holding(@today) }
}

fn Model.late_extensions(self) -> List<(Text, Int, Int, Text)> {
  var used = copy @used, late = List<(Text, Int, Int, Text)>()
  for run in @listed() {
    for day in @today + 1..=run.due(@history, @today) { used.append(run.extensions_on(day)) }
  }

  for (timer, due) in @missed {
    for extension in @history.extensions {
      stop = extension.stop
      if extension.timer != timer or used.has(extension) or not stop.is_on_file(@today) { continue }
      if stop.first >= due + 2 {
        late.push(("c{timer}", stop.first, due, "began"))
      } else if (stop.granted else due) > due {
        late.push(("c{timer}", stop.first, due, "granted"))
      }
    }
  }

  late.sorted()
}

pub fn modeled(history: History, today: Int) -> Summary {
  var model = Model { history, today }
  for day in 0..=today { model.live(day) }

  dues = model.listed().map(run => ("c{run.timer}", run.due(history, today)))

  var status = if model.reached.has("candidacy") { "lapsed" } else { "precandidate" }
  if model.has_passed(0) and model.has_passed(1) { status = "candidate" }
  if model.completed_on is some(day) { status = "complete {day}" }
  if model.dismissed_on is some(day) { status = "dismissed {day}" }
  if today < admitted { status = "applicant" }

  leaves = history.leaves.filter(each => each.stop.is_on_file(today))
  Summary {
    status,
    is_on_probation: dues.any(((_, due)) => due < today),
    parts: model.parts,
    attempts: model.attempts,
    limits: model.extra.map(extra => some(history.attempts + extra)),
    open: [0, 1, 2]
      .filter(of => model.may_sit(of, today) and not is_on_leave(leaves, today, [0, 1]))
      .filter(of => not history.exams.any(exam => exam.day == today and exam.of == of))
      .map(of => "m{of}"),
    dues: dues.sorted(),
    deferred: model.listed()
      .filter_map(run => run.deferral.map(each => ("c{each.timer}", each.day, each.due)))
      .sorted(),
    moved: model.listed()
      .filter_map(run => run.moved_from(history, today).map(day => ("c{run.timer}", day)))
      .sorted(),
    controlling: dues.map(((_, due)) => due).filter(due => due >= today).min(),
    late_extensions: model.late_extensions(),
    late_leaves: model.late_leaves
      .map(((timer, due, at)) => {
        (due + 1, "c{timer}", "k{history.leaves[at].kind}", history.leaves[at].stop.first, due)
      })
      .sorted(),
    petitions: model.petitions,
    lifted: model.lifted,
  }
}
