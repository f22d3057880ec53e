import ./helpers { day, plain_handbook }

// Replays the events of a student who was admitted on 2020-09-01.
fn ana(events: [Str], on: Str, clocks: Str = "") -> Standing {
  rules = Handbook.read("{plain_handbook}\n{clocks}")
  text = "student Ana admitted 2020-09-01\n  {events.join("\n  ")}"
  standing_on(rules, records.read_students(text, rules)[0], day(on))
}

fn Standing.open_names(self) -> List<Text> { @open_milestones().map(milestone => milestone.name) }
fn Standing.attempts(self) -> List<Int> { @milestones.map(each => each.progress.attempts_used) }
fn Standing.remarks(self) -> List<Remark> { @notes.map(note => note.remark) }

const partial = "2021-05-01 exam qualifier statics=pass dynamics=fail"
const qualified = "2021-05-01 exam qualifier statics=pass dynamics=pass"
const proposed = "2022-05-01 exam proposal pass"

test "a student goes from admission through candidacy to the degree" {
  events = [
    "2024-05-01 exam defense pass",
    "2022-06-01 adviser ito",
    "2022-06-01 committee kim",
    proposed,
    qualified,
  ]

  steps = ["2020-08-31", "2020-09-01", "2021-05-01", "2022-05-01", "2022-06-01", "2024-05-01"].map(
    on => ana(events, on)
  )
  expect steps.map(step => step.status) == [
    :not_admitted,
    :precandidate,
    :precandidate,
    :candidate,
    :candidate,
    :complete(day("2024-05-01")),
  ]
  expect steps.map(step => step.open_names().join(" "))
    == ["", "qualifier", "proposal", "", "defense", ""]
}

test "a retake covers just the failed part, whatever else is marked" {
  after = ana([partial, "2021-09-01 exam qualifier statics=fail dynamics=pass"], "2021-09-01")
  expect after.milestones[0].progress.passed_on == day("2021-09-01")
  expect after.notes
    == [Note { day: day("2021-09-01"), subject: "qualifier statics", remark: :mark_ignored }]
}

test "a sitting of nothing that's owed uses no attempt" {
  after = ana([partial, "2021-09-01 exam qualifier statics=fail"], "2021-10-01")
  expect after.attempts() == [1, 0, 0] and after.remarks() == [:nothing_owed_was_sat]
}

test "failing the last attempt ends the studies, until that sitting is voided" {
  events = [
    partial,
    "2021-09-01 exam qualifier dynamics=fail",
    "2021-10-01 exam qualifier dynamics=pass",
    "2021-11-01 void qualifier 2021-09-01",
  ]

  before = ana(events, "2021-10-31")
  expect before.status == :dismissed(day("2021-09-01"), :out_of_attempts("qualifier"))
  expect before.open_names().is_empty() and before.remarks() == [:not_counted(:dismissed)]

  after = ana(events, "2021-11-01")
  expect after.status == :precandidate and after.open_names() == ["proposal"]
  expect after.attempts() == [2, 0, 0] and after.remarks() == [:voided(day("2021-11-01"))]
}

test "voiding a pass takes away what depended on it" {
  after = ana([qualified, proposed, "2022-06-01 void qualifier 2021-05-01"], "2022-06-01")
  expect after.status == :precandidate and after.attempts() == [0, 0, 0]
  expect after.remarks()[1] == :not_counted(:prerequisite("qualifier"))
}

test "an exam counts only if its committee met the requirements on that date" {
  // Rao retires on 2023-06-30, and the change of adviser comes a day after the second sitting.
  events = [qualified, proposed, "2022-06-01 adviser rao", "2022-06-01 committee kim"]
  expect ana(events + ["2023-06-30 exam defense pass"], "2024-01-01").status is :complete(_)

  late = ana(events + ["2023-07-01 exam defense pass", "2023-07-02 adviser ito"], "2024-01-01")
  expect late.status == :candidate and late.attempts() == [1, 1, 0]
  expect late.remarks() is [:not_counted(:committee(unmet))] and unmet.size == 2
  expect late.open_names() == ["defense"]
}

test "a conditional pass opens nothing until its condition is met" {
  events = [
    "2021-05-01 exam qualifier statics=pass dynamics=conditional",
    "2021-06-01 met qualifier statics",
    proposed,
    "2022-05-01 met qualifier dynamics",
  ]

  waiting = ana(events, "2022-04-30")
  expect waiting.open_names().is_empty() and waiting.milestones[0].obstacle == :awaiting_conditions
  expect waiting.remarks() == [:no_open_condition]
  expect ana(events, "2022-05-01").status == :candidate
}

test "nothing is attempted on leave, before admission or twice in a day" {
  events = [qualified, "2021-04-01..2021-05-01 leave medical"]
  expect ana(events, "2021-04-01").milestones[0].obstacle == :on_leave
  expect ana(events, "2021-05-02").remarks() == [:not_counted(:on_leave)]
  expect ana(events, "2021-05-02").open_names() == ["qualifier"]
  expect ana(["2020-08-31 exam qualifier statics=pass"], "2021-01-01").remarks()
    == [:not_counted(:not_admitted)]
  expect ana([partial], "2021-05-01").milestones[0].obstacle == :already_sat_today
}
