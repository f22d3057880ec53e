import ./helpers { day, plain_handbook }
import ./standing { Remark }

// Replays the events of a student who was admitted on 2020-09-01.
fn ana(events: [Str], on: Str, clocks: Str = "") -> Standing {
  rules = Handbook.read("{plain_handbook}\n{clocks}")
  text = "student Ana admitted 2020-09-01\n  {events.join("\n  ")}"
  standing_on(rules, records.read_students(text, rules)[0], day(on))
}

fn Standing.open_names(self) -> List<Text> { @open_milestones().map(milestone => milestone.name) }
fn Standing.attempts(self) -> List<Int> { @milestones.map(each => each.progress.attempts_used) }
fn Standing.remarks(self) -> List<Remark> { @notes.map(note => note.remark) }

const partial = "2021-05-01 exam qualifier statics=pass dynamics=fail"
const qualified = "2021-05-01 exam qualifier statics=pass dynamics=pass"
const proposed = "2022-05-01 exam proposal pass"

test "a student goes from admission through candidacy to the degree" {
  events = [
    "2024-05-01 exam defense pass",
    "2022-06-01 adviser ito",
    "2022-06-01 committee kim",
    proposed,
    qualified,
  ]

  steps = ["2020-08-31", "2020-09-01", "2021-05-01", "2022-05-01", "2022-06-01", "2024-05-01"].map(
    on => ana(events, on)
  )
  expect steps.map(step => step.status) == [
    :not_admitted,
    :precandidate,
    :precandidate,
    :candidate,
    :candidate,
    :complete(day("2024-05-01")),
  ]
  expect steps.map(step => step.open_names().join(" "))
    == ["", "qualifier", "proposal", "", "defense", ""]
}

test "a retake covers just the failed part, whatever else is marked" {
  after = ana([partial, "2021-09-01 exam qualifier statics=fail dynamics=pass"], "2021-09-01")
  expect after.milestones[0].progress.passed_on == day("2021-09-01")
  expect after.notes
    == [Note { day: day("2021-09-01"), subject: "qualifier statics", remark: :mark_ignored }]
}

test "a sitting of nothing that's owed uses no attempt" {
  after = ana([partial, "2021-09-01 exam qualifier statics=fail"], "2021-10-01")
  expect after.attempts() == [1, 0, 0] and after.remarks() == [:nothing_owed_was_sat]
}

test "failing the last attempt ends the studies, until that sitting is voided" {
  events = [
    partial,
    "2021-09-01 exam qualifier dynamics=fail",
    "2021-10-01 exam qualifier dynamics=pass",
    "2021-11-01 void qualifier 2021-09-01",
  ]

  before = ana(events, "2021-10-31")
  expect before.status == :dismissed(day("2021-09-01"), :out_of_attempts("qualifier"))
  expect before.open_names().is_empty() and before.remarks() == [:not_counted(:dismissed)]

  after = ana(events, "2021-11-01")
  expect after.status == :precandidate and after.open_names() == ["proposal"]
  expect after.attempts() == [2, 0, 0] and after.remarks() == [:voided(day("2021-11-01"))]
}

test "voiding a pass takes away what depended on it" {
  after = ana([qualified, proposed, "2022-06-01 void qualifier 2021-05-01"], "2022-06-01")
  expect after.status == :precandidate and after.attempts() == [0, 0, 0]
  expect after.remarks()[1] == :not_counted(:prerequisite("qualifier"))
}

test "an exam counts only if its committee met the requirements on that date" {
  // Rao retires on 2023-06-30, and the change of adviser comes a day after the second sitting.
  events = [qualified, proposed, "2022-06-01 adviser rao", "2022-06-01 committee kim"]
  expect ana(events + ["2023-06-30 exam defense pass"], "2024-01-01").status is :complete(_)

  late = ana(events + ["2023-07-01 exam defense pass", "2023-07-02 adviser ito"], "2024-01-01")
  expect late.status == :candidate and late.attempts() == [1, 1, 0]
  expect late.remarks() is [:not_counted(:committee(unmet))] and unmet.size == 2
  expect late.open_names() == ["defense"]
}

test "a conditional pass opens nothing until its condition is met" {
  events = [
    "2021-05-01 exam qualifier statics=pass dynamics=conditional",
    "2021-06-01 met qualifier statics",
    proposed,
    "2022-05-01 met qualifier dynamics",
  ]

  waiting = ana(events, "2022-04-30")
  expect waiting.open_names().is_empty() and waiting.milestones[0].obstacle == :awaiting_conditions
  expect waiting.remarks() == [:no_open_condition]
  expect ana(events, "2022-05-01").status == :candidate
}

test "nothing is offered on leave, but a sitting that's held anyway counts until it's voided" {
  leave = "2021-04-01..2021-05-01 leave medical"
  expect ana([qualified, leave], "2021-04-01").milestones[0].obstacle == :on_leave
  expect ana([qualified, leave], "2021-05-02").remarks() == [:sat_on_leave]
  expect ana([qualified, leave], "2021-05-02").open_names() == ["proposal"]

  failed = "2021-05-01 exam qualifier statics=fail"
  expect ana([failed, leave], "2021-05-02").attempts() == [1, 0, 0]
  expect ana([failed, leave, "2021-05-02 void qualifier 2021-05-01"], "2021-05-02").attempts()
    == [0, 0, 0]
}

test "nothing is attempted before admission or twice in a day" {
  expect ana(["2020-08-31 exam qualifier statics=pass"], "2021-01-01").remarks()
    == [:not_counted(:not_admitted)]
  expect ana([partial], "2021-05-01").milestones[0].obstacle == :already_sat_today
}

fn Standing.dues(self) -> Text {
  @deadlines.map(each => "{each.clock} {each.subject} {due_text(each)}").join(", ")
}

fn due_text(deadline: Deadline) -> Text {
  "{calendar.date(deadline.countdown.due else return "open")}"
}

const goals = """
  clock qualifying 12 months from admission to qualifier else probation
    pauses for medical personal
    extends by 30 days
  clock limit 5 years from admission to degree else dismissal
    pauses for medical
    extends freely
  clock research 2 years from candidacy to defense else probation
  """

test "each clock pauses and extends on its own terms" {
  events = [
    "2021-01-01..2021-01-10 leave medical",
    "2021-01-06..2021-01-25 leave personal",
    "2021-01-01..2021-03-31 extension qualifying limit",
  ]

  expect ana([], "2021-01-01", goals).dues()
    == "qualifying qualifier 2021-09-01, limit degree 2025-09-01"
  expect ana(events[..2], "2021-01-01", goals).dues()
    == "qualifying qualifier 2021-09-26, limit degree 2025-09-11"
  expect ana(events, "2021-01-01", goals).dues()
    == "qualifying qualifier 2021-10-26, limit degree 2025-11-30"
  expect ana(["2021-01-01.. leave personal"], "2021-01-01", goals).dues()
    == "limit degree 2025-09-01, qualifying qualifier open"
}

test "a goal's clock runs from its starting point until the goal is reached" {
  expect ana([], "2020-08-31", goals).dues() == ""
  expect ana([qualified, proposed], "2022-05-01", goals).dues()
    == "research defense 2024-05-01, limit degree 2025-09-01"
}

test "probation lasts until the goal is reached, and doesn't hide the next deadline" {
  events = ["2021-12-01 exam qualifier statics=pass dynamics=pass"]
  on_time = ana(events, "2021-09-01", goals)
  expect not on_time.is_on_probation() and on_time.controlling_deadline()?.clock == "qualifying"

  late = ana(events, "2021-09-02", goals)
  expect late.is_on_probation() and late.controlling_deadline()?.clock == "limit"
  expect late.open_names() == ["qualifier"]
  expect not ana(events, "2021-12-01", goals).is_on_probation()
}

test "an exam on the last day is in time, and a later one needs an extension" {
  ready = [qualified, proposed, "2022-06-01 adviser ito", "2022-06-01 committee kim"]
  done = ana(ready + ["2025-09-01 exam defense pass"], "2030-01-01", goals)
  expect done.status == :complete(day("2025-09-01")) and done.dues() == ""

  late = ready[..] + ["2025-09-02 exam defense pass"]
  expect ana(late, "2030-01-01", goals).status is :dismissed(on, :out_of_time(_))
    and on == day("2025-09-02")
  expect ana(late + ["2025-09-02.. extension limit"], "2030-01-01", goals).status is :complete(_)
  expect ana(late + ["2025-09-03.. extension limit"], "2030-01-01", goals).status
    is :dismissed(_, _)
  expect ana(late + ["2025-09-01 extension limit"], "2030-01-01", goals).status is :complete(_)
}

test "of two deadlines on the same day, the one that costs more controls" {
  clocks = """
    clock soft 1 year from admission to qualifier else probation
    clock hard 12 months from admission to qualifier else dismissal
    """

  expect ana([], "2021-01-01", clocks).controlling_deadline()?.clock == "hard"
}

test "deadlines on one day go from dismissal to probation, in whatever order they were declared" {
  var clocks = [
    "clock soft 30 days from qualifier to lab else probation",
    "clock fixes 30 days for conditions of lab",
    "clock fresh 30 days for parts of lab",
    "clock shelf 30 days for result of qualifier",
    "clock hard 30 days from qualifier to lab else dismissal",
  ]

  if each(false, true) { clocks.reverse() }
  events = [qualified, "2021-05-01 exam lab conditional"]
  after = ana(events, "2021-05-02", "milestone lab\n{clocks.join("\n")}")
  expect after.deadlines.map(each => each.clock) == ["hard", "shelf", "fresh", "fixes", "soft"]
  expect after.controlling_deadline()?.clock == "hard"
}

test "a dismissal keeps its first cause, and no condition is met after it" {
  clocks = """
    clock first 1 year from admission to qualifier else dismissal
    clock second 12 months from admission to degree else dismissal
    """

  events = [
    "2021-05-01 exam qualifier statics=pass dynamics=conditional",
    "2021-09-02 met qualifier dynamics",
  ]

  after = ana(events, "2021-09-02", clocks)
  expect after.status is :dismissed(_, :out_of_time(missed)) and missed.clock == "first"
  expect after.remarks() is [:expired(_), :expired(_), :not_counted(:dismissed)]
}

test "notes come in date order, whatever the order of the lines, and none is about a later day" {
  var events = [
    "2021-01-05 exam qualifier statics=fail",
    "2021-01-06 void qualifier 2021-01-05",
    "2021-02-01 met qualifier statics",
    "2021-02-01 met qualifier dynamics",
    "2021-04-01..2021-05-31 leave medical",
    partial,
  ]

  if each(false, true) { events.reverse() }
  expect ana(events, "2021-04-30").notes.map(note => "{calendar.date(note.day)} {note.subject}")
    == ["2021-01-05 qualifier", "2021-02-01 qualifier statics", "2021-02-01 qualifier dynamics"]
}

test "of two leaves the one that ends last is shown, and it comes before a committee's faults" {
  leaves = ["2022-06-01..2022-08-31 leave medical", "2022-06-15..2022-07-31 leave personal"]
  after = ana([qualified, proposed, leaves[0], leaves[1]], "2022-07-01")
  expect after.leave?.kind == "medical" and after.milestones[2].obstacle == :on_leave
}

test "a milestone waits for each of several prerequisites" {
  more = "milestone lab\nmilestone review\n  after lab qualifier"
  lab = "2021-05-01 exam lab pass"
  expect ana([qualified], "2021-06-01", more).milestones[4].obstacle == :prerequisite("lab")
  expect ana([lab], "2021-06-01", more).milestones[4].obstacle == :prerequisite("qualifier")
  expect ana([qualified, lab], "2021-06-01", more).open_names() == ["proposal", "review"]
}

test "a condition that isn't met in time makes its part owed again" {
  clock = "clock fixes 30 days for conditions of qualifier"
  sitting = "2021-05-01 exam qualifier statics=pass dynamics=conditional"
  expect ana([sitting], "2021-05-02", clock).dues() == "fixes qualifier dynamics 2021-05-31"
  expect ana([sitting, "2021-05-31 met qualifier dynamics"], "2022-01-01", clock).open_names()
    == ["proposal"]

  late = ana([sitting, "2021-06-01 met qualifier dynamics"], "2022-01-01", clock)
  expect late.milestones[0].progress.parts == [:passed(day("2021-05-01")), :owed]
  expect late.remarks() is [:expired(_), :no_open_condition] and late.attempts() == [1, 0, 0]

  last_attempt =
    ana([partial, "2021-06-01 exam qualifier dynamics=conditional"], "2022-01-01", clock)
  expect last_attempt.status == :dismissed(day("2021-07-02"), :out_of_attempts("qualifier"))
}

test "a passed part goes stale unless the milestone is finished in time" {
  clock = "clock fresh 6 months for parts of qualifier"
  expect ana([partial], "2021-11-01", clock).dues() == "fresh qualifier statics 2021-11-01"
  expect ana([partial], "2021-11-02", clock).milestones[0].progress.parts == [:owed, :owed]
  expect ana([partial, "2021-11-01 exam qualifier dynamics=pass"], "2030-01-01", clock).open_names()
    == ["proposal"]
}

test "a stale result lapses candidacy, and is sat again with all its attempts" {
  clock = "clock shelf 3 years for result of qualifier"
  events = [qualified, proposed, "2024-09-01 exam qualifier statics=pass dynamics=pass"]
  expect ana(events, "2024-05-01", clock).status == :candidate

  stale = ana(events, "2024-05-02", clock)
  expect stale.status == :candidacy_lapsed and stale.attempts() == [0, 1, 0]
  expect stale.milestones[2].obstacle == :prerequisite("qualifier")

  again = ana(events, "2024-09-01", clock)
  expect again.status == :candidate and again.dues() == "shelf qualifier 2027-09-01"
  expect ana([qualified, proposed], "2030-01-01", "{clock} until candidacy").status == :candidate
}

test "an extension that keeps a result good sets aside the pass that replaced it" {
  clock = "clock shelf 1 year for result of qualifier\n  extends freely"
  passes = [
    "2024-06-01 exam qualifier statics=pass dynamics=pass",
    "2025-06-20 exam qualifier statics=pass dynamics=pass",
  ]

  expect ana(passes, "2025-06-25", clock).dues() == "shelf qualifier 2026-06-20"

  after = ana(passes + ["2025-01-01..2025-01-30 extension shelf"], "2025-06-25", clock)
  expect after.dues() == "shelf qualifier 2025-07-01"
  expect after.attempts() == [1, 0, 0] and after.remarks() == [:not_counted(:already_passed)]
}

test "a result that an extension has kept good can't be sat again, whatever the marks" {
  clock = """
    clock shelf 1 year for result of qualifier
      extends freely
    """

  events = [qualified, "2022-01-01..2022-01-30 extension shelf"]
  resit = each(
    "2022-05-01 exam qualifier statics=pass dynamics=pass",
    "2022-05-02 exam qualifier statics=pass dynamics=pass",
    "2022-05-02 exam qualifier statics=pass dynamics=fail",
    "2022-05-02 exam qualifier statics=pass dynamics=conditional",
    "2022-05-02 exam qualifier statics=pass",
  )

  after = ana(events + [resit], "2022-05-20", clock)
  expect after.dues() == "shelf qualifier 2022-05-31"
  expect after.remarks() == [:not_counted(:already_passed)]
}

test "a retake leaves alone a part or a condition that a stop has kept good" {
  clocks = """
    milestone lab
      parts steel soil
      attempts 3
    clock fresh 30 days for parts of lab
      pauses for medical
    clock fixes 20 days for conditions of lab
      pauses for medical
    """

  (mark, dues, kept_dues) = each(
    ("pass", "fresh lab steel 2021-07-05", "fresh lab steel 2021-06-20"),
    (
      "conditional",
      "fixes lab steel 2021-06-25, fresh lab steel 2021-07-05",
      "fixes lab steel 2021-06-10, fresh lab steel 2021-06-20",
    ),
  )

  first = "2021-05-01 exam lab steel={mark} soil=fail"
  second = "2021-06-05 exam lab steel={mark} soil=fail"
  expect ana([first, second], "2021-06-06", clocks).dues() == dues

  after = ana([first, second, "2021-05-02..2021-05-21 leave medical"], "2021-06-06", clocks)
  expect after.dues() == kept_dues and after.attempts() == [0, 0, 0, 2]
}

test "sitting just a part that a leave has kept good costs no part and no attempt" {
  clock = "clock fresh 30 days for parts of qualifier\n  pauses for medical"
  leave = "2021-05-02..2021-05-21 leave medical"
  mark = each("pass", "conditional", "fail")
  after = ana([partial, leave, "2021-06-05 exam qualifier statics={mark}"], "2021-06-06", clock)
  expect after.milestones[0].progress.parts == [:passed(day("2021-05-01")), :owed]
  expect after.status == :precandidate and after.attempts() == [1, 0, 0]

  spent = [
    partial,
    leave,
    "2021-05-25 exam qualifier dynamics=conditional",
    "2021-06-05 exam qualifier statics=pass",
  ]

  expect ana(spent, "2021-06-06", clock).remarks() == [:not_counted(:awaiting_conditions)]
}

// These three show the exception to rule 2 in NOTES.md.
test "a stop that reaches back can finish a milestone sooner, and so start its clocks sooner" {
  clocks = """
    clock fixes 30 days for conditions of qualifier
      extends freely
    clock shelf 1 year for result of qualifier
    """

  events = [
    "2021-05-01 exam qualifier statics=pass dynamics=conditional",
    "2021-06-10 met qualifier dynamics",
    "2021-09-01 exam qualifier dynamics=pass",
  ]

  expect ana(events, "2021-10-01", clocks).dues() == "shelf qualifier 2022-09-01"

  after = ana(events + ["2021-05-10..2021-05-29 extension fixes"], "2021-10-01", clocks)
  expect after.dues() == "shelf qualifier 2022-06-10"
  expect after.remarks() == [:not_counted(:already_passed)]
}

test "a stop that reaches back sets aside a result that was passed again in pieces" {
  clock = "clock shelf 1 year for result of qualifier\n  extends freely"
  events = [
    qualified,
    "2022-05-10 exam qualifier statics=pass dynamics=fail",
    "2022-05-20 exam qualifier dynamics=pass",
  ]

  expect ana(events, "2022-05-25", clock).dues() == "shelf qualifier 2023-05-20"

  after = ana(events + ["2022-01-01..2022-01-30 extension shelf"], "2022-05-25", clock)
  expect after.dues() == "shelf qualifier 2022-05-31"
  expect after.remarks() == [:not_counted(:already_passed), :not_counted(:already_passed)]
}

test "a stop that reaches back can make a failed exam count, and so dismiss a student who had passed" {
  clock = "clock fixes 30 days for conditions of qualifier\n  pauses for medical"
  events = [
    "2021-05-01 exam qualifier statics=pass dynamics=conditional",
    "2021-06-10 met qualifier dynamics",
    "2021-07-01 exam proposal fail",
    "2021-09-01 exam qualifier dynamics=pass",
    "2022-01-10 exam proposal fail",
    proposed,
  ]

  expect ana(events, "2022-06-01", clock).status == :candidate
  expect ana(events + ["2021-05-10..2021-05-29 leave medical"], "2022-06-01", clock).status
    == :dismissed(day("2022-01-10"), :out_of_attempts("proposal"))
}

test "a waiver ends a condition and its clocks, and leaves a passed part to age" {
  clocks = """
    milestone lab
      parts steel soil wood
    clock fixes 30 days for conditions of lab
    clock fresh 60 days for parts of lab
    """

  events = ["2021-05-01 exam lab steel=pass soil=conditional", "2021-05-10 waive lab steel soil"]
  after = ana(events, "2021-06-15", clocks)
  expect after.milestones[3].progress.parts
    == [:passed(day("2021-05-01")), :waived(day("2021-05-10")), :owed]
  expect after.dues() == "fresh lab steel 2021-06-30" and after.attempts() == [0, 0, 0, 1]
}

test "a waiver comes after its prerequisites on that day, and just before its own sitting" {
  after =
    ana(["2021-05-01 exam proposal fail", "2021-05-01 waive proposal", qualified], "2021-05-01")
  expect after.status == :candidate and after.attempts() == [1, 0, 0]
  expect after.remarks() is [:petition(_, :waived(_)), :not_counted(:already_passed)]
}

test "a waived part is owed again when its milestone's result goes stale" {
  clock = "clock shelf 1 year for result of qualifier"
  events = [partial, "2021-06-01 waive qualifier dynamics"]
  expect ana(events, "2022-06-01", clock).dues() == "shelf qualifier 2022-06-01"
  expect ana(events, "2022-06-02", clock).milestones[0].progress.parts == [:owed, :owed]
}

test "a deferral ends with its run, and isn't passed on to the next" {
  clocks = """
    clock fixes 10 days for conditions of qualifier
    clock fresh 30 days for parts of qualifier
    """

  events = [
    "2021-05-01 exam qualifier statics=conditional",
    "2021-05-02 defer fresh to 2022-01-01",
    "2021-06-01 exam qualifier statics=pass dynamics=conditional",
  ]

  expect ana(events, "2021-05-02", clocks).dues().ends_with("fresh qualifier statics 2022-01-01")
  expect ana(events, "2021-06-01", clocks).dues().contains("fresh qualifier statics 2021-07-01")
}

fn Standing.liftings(self) -> List<Day> {
  @notes.filter(note => note.remark is :dismissal_lifted(_, _)).map(note => note.day)
}

test "a dismissal is lifted only when there's both time and an attempt" {
  clocks = """
    clock qualifying 12 months from admission to qualifier else dismissal
    clock fixes 30 days for conditions of qualifier
    """

  // The condition on the last attempt lapses on the day when the clock runs out.
  events = [
    partial,
    "2021-08-02 exam qualifier dynamics=conditional",
    "2021-10-01 defer qualifying to 2021-10-31",
    "2021-10-01 allow proposal",
    "2021-11-01 allow qualifier",
    "2021-12-01 defer qualifying to 2021-12-31",
  ]

  before = ana(events, "2021-11-30", clocks)
  expect before.status is :dismissed(on, :out_of_time(_)) and on == day("2021-09-02")
  expect before.liftings().is_empty()

  after = ana(events, "2021-12-01", clocks)
  expect after.open_names() == ["qualifier"] and after.liftings() == [day("2021-12-01")]
}

test "of two clocks that dismissed together, the one that isn't deferred dismisses again" {
  clocks = """
    clock first 1 year from admission to qualifier else dismissal
    clock second 12 months from admission to degree else dismissal
    """

  events = ["2021-10-01 defer first to 2022-01-01", "2021-11-01 defer second to 2022-01-01"]
  again = ana(events, "2021-10-01", clocks)
  expect again.status is :dismissed(on, :out_of_time(missed))
    and on == day("2021-09-02")
    and missed.clock == "second"
  expect again.remarks() is [:expired(_), :expired(_), :petition(_, _), :dismissal_lifted(_, _)]
  expect ana(events, "2021-11-01", clocks).status == :precandidate
}

test "a sitting counts on the day when a dismissal is lifted, but a condition met in it doesn't" {
  events = [
    "2021-05-01 exam qualifier statics=conditional dynamics=fail",
    "2021-06-01 exam qualifier dynamics=fail",
    "2021-06-15 met qualifier statics",
    "2021-07-01 exam qualifier dynamics=pass",
    "2021-07-01 allow qualifier",
  ]

  after = ana(events, "2021-07-01")
  expect after.milestones[0].progress.parts
    == [:conditional(day("2021-05-01")), :passed(day("2021-07-01"))]
  expect after.status == :precandidate and after.attempts() == [3, 0, 0]
}

test "a deferral reaches a run that a waiver or a met condition starts on its day" {
  clock = "clock shelf 1 year for result of qualifier"
  events = [
    "2021-05-01 exam qualifier statics=pass dynamics=conditional",
    each("2021-06-01 waive qualifier", "2021-06-01 met qualifier dynamics"),
    "2021-06-01 defer shelf to 2023-01-01",
  ]

  expect ana(events, "2022-12-01", clock).dues() == "shelf qualifier 2023-01-01"
}

test "a deferral misses a run that starts and ends on its day, but not an older one that ends then" {
  clock = "clock fixes 30 days for conditions of qualifier"
  events = ["2021-05-01 defer fixes to 2021-08-01", "2021-05-01 met qualifier statics"]
  exam = "exam qualifier statics=conditional"
  expect ana(events + ["2021-05-01 {exam}"], "2021-05-01", clock).remarks()
    is [:petition(_, :clock_not_running)]
  expect ana(events + ["2021-04-30 {exam}"], "2021-05-01", clock).remarks()
    is [:petition(_, :deferred(["qualifier statics"]))]
}

test "a deferral reaches a run that starts at the exam that dismisses" {
  clock = "clock fresh 30 days for parts of qualifier"
  events = [
    "2021-04-01 exam qualifier statics=fail",
    partial,
    "2021-05-01 defer fresh to 2021-12-01",
    "2021-09-01 allow qualifier",
  ]

  expect ana(events, "2021-08-31", clock).status is :dismissed(_, _)
  expect ana(events, "2021-09-01", clock).dues() == "fresh qualifier statics 2021-12-01"
}
