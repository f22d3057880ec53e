// These tests run the real main on a simulated machine.
import server/scenarios { CommandResult, run_command, write_file }

const example_handbook: Str = embed "../example/handbook.txt"
const example_students: Str = embed "../example/students.txt"
const example_standing: Str = embed "../example/standing.txt"

fn with_tool(scene: fn()) {
  files = [("handbook", example_handbook), ("students", example_students)]
  scenarios.run(main, autostart: false, files: files.map(x => (x.0, x.1.bytes)), scene)
}

test "the example prints its standings" with scenarios {
  with_tool(() => {
    expect run_command("handbook students --on 2027-01-07")
      == CommandResult { stdout: example_standing }
  })
}

test "a mistake in the input names its file and line, and no standing is printed" with scenarios {
  with_tool(() => {
    write_file("typo", "student A admitted 2020-09-01\n  2021-01-01 adviser okafur\n")
    write_file("empty", "")
    expect run_command("handbook typo --on 2027-01-07") == CommandResult {
      exit_code: 1,
      stderr: "milestones: typo:2: okafur isn't listed as faculty\n",
    }

    expect run_command("empty students --on 2027-01-07") == CommandResult {
      exit_code: 1,
      stderr: "milestones: empty: a candidacy line has to name the milestones it takes\n",
    }
  })
}

test "a missing file or a bad date exits with 2" with scenarios {
  with_tool(() => {
    expect run_command("handbook x --on 2027-01-07")
      == CommandResult { exit_code: 2, stderr: "milestones: \"x\": no such file or folder\n" }
    expect run_command("handbook students --on 2027-02-30").exit_code == 2
  })
}

// A byte from the files' own alphabet is likelier to leave them readable, and so reach the replay.
test "damaged input is refused or replayed, and never crashes" (
  in_handbook: Bool,
  position: u16,
  source: u16?,
) {
  var damaged = copy (if in_handbook { example_handbook } else { example_students }).bytes
  at = Int(position) % damaged.size
  if source is some(from) {
    damaged[at] = damaged[Int(from) % damaged.size]
  } else {
    damaged.truncate(at)
  }

  text = damaged.utf8() else panic("the examples are ASCII")
  handbook = if in_handbook { text } else { example_handbook }
  students = if in_handbook { example_students } else { text }
  department = Department.read(handbook, students) catch _ { return }
  on = time.Date.parse(each("0000-01-01", "2027-01-07", "9999-12-31")) else panic("that's a date")
  for standing in department.standings(on) { expect milestones.text(standing).ends_with("\n") }
}

test "a leave that's granted over a passed exam brings no deadline closer" with scenarios {
  with_tool(() => {
    passed = """
      student A admitted 2024-08-26
        2026-05-11 exam qualifier mechanics=pass dynamics=pass design=pass
      """

    write_file("before", passed)
    write_file("after", "{passed}\n  2026-05-10..2026-05-20 leave medical")
    before = run_command("handbook before --on 2026-06-01").stdout
    after = run_command("handbook after --on 2026-06-01").stdout
    expect before.contains("Controlling deadline: 2027-08-26")
    expect after.contains("Controlling deadline: 2027-09-06")
    expect after.contains("2026-05-11  qualifier  sat during a leave, which doesn't cancel it")
  })
}

test "a student who's commented out doesn't give their record to the one above" with scenarios {
  with_tool(() => {
    write_file("head", example_students.replace("student Dara", "# student Dara"))
    expect run_command("handbook head --on 2027-01-07") == CommandResult {
      exit_code: 1,
      stderr: "milestones: head:17: this entry's student is commented out, on line 16\n",
    }

    lines = example_students.lines()
    write_file("whole", "{lines[..15].join("\n")}\n# {lines[15..].join("\n# ")}")
    expect run_command("handbook whole --on 2027-01-07")
      == CommandResult { stdout: example_standing.cut_text("\nDara").0 }

    void = "  2026-06-02 void"
    write_file("remark", example_students.replace(void, "# student asked for more time\n{void}"))
    expect run_command("handbook remark --on 2027-01-07")
      == CommandResult { stdout: example_standing }
  })
}

// With this and no stop, time-limit is due on 2026-08-25.
const qualified = "2021-05-10 exam qualifier mechanics=pass dynamics=pass design=pass"

fn report_from(admitted: Str, on: Str, entries: [Str], handbook: Str = example_handbook) -> Text {
  department = Department.read(handbook, "student A admitted {admitted}\n  {entries.join("\n  ")}")
  milestones.text(department.standings(time.Date.parse(on) else panic("that's a date"))[0])
}

// Returns the line of the first mistake in a student's entries, which begin on line 2.
fn mistaken_line(entries: [Str], handbook: Str = example_handbook) -> Int? {
  _ = report_from("2024-08-26", "2027-01-07", entries, handbook) catch e { return e.line }
  none
}

test "a petition that makes no sense is a mistake on its line" {
  expect mistaken_line(["2026-02-02 waive qualifier statics"]) == 2
  expect mistaken_line(["2026-02-02 defer thesis to 2026-06-01"]) == 2
  expect mistaken_line(["2026-02-02 defer qualifying to 2026-02-02"]) == 2

  allow = "2026-02-02 allow qualifier"
  expect mistaken_line([allow]) is none and mistaken_line([allow, allow]) == 3
  expect mistaken_line([allow], example_handbook.replace("design\n  attempts 2", "design")) == 2
}

// Reports under the example handbook with weekends closed. The 24 months of a student who was
// admitted on 2024-08-22 end on Saturday 2026-08-22.
fn weekends_on(on: Str, entries: [Str], admitted: Str = "2024-08-22", more: Str = "") -> Text {
  report_from(admitted, on, entries, "{example_handbook}closed weekends\n{more}")
}

const qualifying = "qualifying  qualifier due, or dismissal"

test "closing weekends moves three of the example's deadlines, however often it's said"
    with scenarios {
  expected = example_standing
    .replace("2028-01-09, in 367 days", "2028-01-10, in 368 days")
    .replace("2028-01-09  shelf-life", "2028-01-10  shelf-life")
    .replace("from 2023-01-09", "from 2023-01-09, moved from 2028-01-09 (closed)")
    .replace("2027-04-04, in 87 days", "2027-04-05, in 88 days")
    .replace("2027-04-04  revisions", "2027-04-05  revisions")
    .replace(
      "2026-11-16, plus 49 days of leave",
      "2026-11-16, plus 49 days of leave, moved from 2027-04-04 (closed)",
    )
    .replace("2029-05-13  shelf-life", "2029-05-14  shelf-life")
    .replace("from 2024-05-13", "from 2024-05-13, moved from 2029-05-13 (closed)")

  with_tool(() => {
    write_file("once", "{example_handbook}closed weekends\n")
    write_file("twice", "closed weekends\n{example_handbook}closed weekends\n")
    expect run_command("once students --on 2027-01-07") == CommandResult { stdout: expected }
    expect run_command("twice students --on 2027-01-07") == CommandResult { stdout: expected }
  })
}

test "a student whose time ends on a Saturday has until Monday" {
  expect weekends_on("2026-08-24", []).starts_with("""
    A: precandidate
      Controlling deadline: 2026-08-24, today (qualifying: qualifier due, or dismissal)
      May attempt now: qualifier (attempt 1 of 2)
    """)
  expect weekends_on("2026-08-23", []).contains("May attempt now: qualifier")
  expect report_from("2024-08-22", "2026-08-25", []).starts_with("A: dismissed on 2026-08-23")

  dismissed = weekends_on("2026-08-25", [])
  expect dismissed.starts_with("A: dismissed on 2026-08-25")
  expect dismissed.ends_with("(qualifying, from 2024-08-22, moved from 2026-08-22 (closed))\n")
}

test "a pass is in time on the moved deadline, or on a closed day before it" {
  day = each("2026-08-24", "2026-08-23")
  report =
    weekends_on("2026-08-25", ["{day} exam qualifier mechanics=pass dynamics=pass design=pass"])
  expect report.starts_with("A: precandidate\n")
  expect report.contains("qualifier  passed on {day}")
  expect report.contains("2031-08-25  shelf-life")
}

test "a deadline moves past a holiday, and past a weekend that follows it" {
  holiday = "closed 2026-12-24..2027-01-01"
  moved = "{qualifying}; from 2024-12-24, moved from 2026-12-24 (closed)\n"
  expect weekends_on("2026-12-01", [], "2024-12-24", holiday).contains("2027-01-04  {moved}")
  expect report_from("2024-12-24", "2026-12-01", [], "{example_handbook}{holiday}")
    .contains("2027-01-02  {moved}")
  expect weekends_on("2026-12-01", [], "2024-12-23", holiday)
    .contains("2026-12-23  {qualifying}; from 2024-12-23\n")
}

test "a leave is added before a deadline is moved" {
  expect weekends_on("2026-08-01", ["2025-03-03..2025-03-05 leave medical"])
    .contains("2026-08-25  {qualifying}; from 2024-08-22, plus 3 days of leave\n")
  expect weekends_on("2026-08-01", ["2025-03-03..2025-03-10 leave medical"]).contains(
    "2026-08-31  {qualifying}; from 2024-08-22, plus 8 days of leave, "
      + "moved from 2026-08-30 (closed)\n"
  )
}

test "of two deadlines that move to the same day, the one that dismisses controls" {
  exam = "2025-08-22 exam qualifier mechanics=pass dynamics=fail design=fail"
  report = weekends_on("2026-08-01", [exam], "2024-08-23")
  expect report.contains("Controlling deadline: 2026-08-24, in 23 days (qualifying")
  expect report.contains("2026-08-24  partial-pass")
  expect report_from("2024-08-23", "2026-08-01", [exam])
    .contains("Controlling deadline: 2026-08-22, in 21 days (partial-pass")
}

test "a deferral moves too, and the older count wins if they move to the same day" {
  expect weekends_on("2026-08-24", ["2026-08-03 defer qualifying to 2027-01-31"]).contains(
    "2027-02-01  {qualifying}; deferred on 2026-08-03 to 2027-01-31, "
      + "moved from 2027-01-31 (closed)\n"
  )
  expect weekends_on("2026-08-24", ["2026-08-03 defer qualifying to 2026-08-23"])
    .contains("2026-08-24  {qualifying}; from 2024-08-22, moved from 2026-08-22 (closed)\n")
}

test "a grant or a deferral is in time until the moved deadline" {
  leave = "2025-03-03..2025-03-07 leave medical granted"
  expect weekends_on("2026-08-25", ["{leave} 2026-08-24"]).contains("2026-08-27  qualifying")
  expect weekends_on("2026-08-25", ["{leave} 2026-08-25"]).starts_with("A: dismissed on 2026-08-25")

  exam = "2025-08-22 exam qualifier mechanics=pass"
  deferral = "defer partial-pass to 2026-10-01"
  expect weekends_on("2026-09-01", [exam, "2026-08-24 {deferral}"], "2025-01-06")
    .contains("2026-10-01  partial-pass")
  expect weekends_on("2026-09-01", [exam, "2026-08-25 {deferral}"], "2025-01-06")
    .contains("2026-08-25  qualifier mechanics  went stale")
}

test "a student isn't dismissed during a leave that begins by the day after a moved deadline" {
  first = each("2026-08-24", "2026-08-25")
  report = weekends_on("2026-08-25", ["{first}..2026-09-30 leave medical"])
  expect report.starts_with("A: precandidate, on medical leave\n")
  expect report.contains("2026-09-30  qualifying")
  expect weekends_on("2026-08-25", ["{first}.. leave medical"])
    .contains("from 2024-08-22, with no end in sight, moved from 2026-08-22 (closed)\n")
  expect weekends_on("2026-08-25", ["2026-08-26.. leave medical"]).starts_with("A: dismissed")
}

test "an extension is late only if it's too late for the moved deadline" {
  in_time = [qualified, "2026-08-25..2026-09-03 extension time-limit granted 2026-08-24"]
  expect weekends_on("2026-08-25", in_time, "2019-08-22")
    .contains("from 2019-08-22, plus 10 days of extension, moved from 2026-08-22 (closed)\n")

  late = [qualified, "2026-08-26..2026-09-03 extension time-limit"]
  expect weekends_on("2026-08-25", late, "2019-08-22")
    .contains("began too late for time-limit's deadline of 2026-08-24")
}

// Mechanics is good through Saturday 2026-08-22, and is passed again on the Monday.
const retaken_on_monday = [
  "2025-08-22 exam qualifier mechanics=pass dynamics=fail design=fail",
  "2026-08-24 exam qualifier mechanics=pass dynamics=pass design=conditional",
  "2026-09-10 met qualifier design",
]

test "weekends that are closed from a date on leave earlier deadlines and exams alone" {
  since = "closed weekends during 2026-09-01.."
  report = report_from("2025-01-10", "2027-01-08", retaken_on_monday, "{example_handbook}{since}")
  expect report.starts_with("A: precandidate\n")
  expect report.contains("qualifier  passed on 2026-09-10")
  expect report.contains(
    "2032-01-12  time-limit  degree due, or dismissal; "
      + "from 2025-01-10, moved from 2032-01-10 (closed)\n"
  )

  expect weekends_on("2027-01-08", retaken_on_monday, "2025-01-10", each("", since))
    .starts_with("A: dismissed on 2026-08-25")
}

test "a span of closed weekends can begin or end in the middle of one" {
  (dates, due, moved) = each(
    ("2026-08-22..", "2026-08-24", ", moved from 2026-08-22 (closed)"),
    ("2026-08-23..", "2026-08-22", ""),
    ("2026-01-01..2026-08-22", "2026-08-23", ", moved from 2026-08-22 (closed)"),
  )

  handbook = "{example_handbook}closed weekends during {dates}"
  expect report_from("2024-08-22", "2026-08-01", [], handbook)
    .contains("{due}  {qualifying}; from 2024-08-22{moved}\n")
}

test "a no-break space doesn't give a commented-out student's exams to the one above" {
  space = each("\u{a0}", "\u{202f}", "\u{3000}")
  records = """
    student Kim admitted 2025-08-25
    #{space}student Lee admitted 2025-08-25
      2026-01-12 exam qualifier design=fail
      2026-05-11 exam qualifier design=fail
    """

  expect Department.read(example_handbook, records) fails InputError {
    source: :records,
    line: 3,
    ..,
  }
}

// Returns the mistake in the example handbook once these words are changed.
fn mistake_after_changing(words: Str, to: Str) -> Text {
  _ = Department.read(example_handbook.replace(words, to), "") catch e {
    return "{e.line else 0}: {e.message}"
  }

  "accepted"
}

test "a requirement for a quality that nobody has is a mistake on its line" {
  expect mistake_after_changing("needs 4 members", to: "needs 4 faculty members")
    == "26: no appointment has the quality \"faculty\""
  expect mistake_after_changing("needs adviser\n  needs 3", to: "needs an adviser\n  needs 3")
    == "19: no appointment has the quality \"an\""
}

test "a comma in a quality is a mistake on its faculty line" {
  qualities = each("tenured, outside", "outside, tenured", "tenured,outside", "tenured , outside")
  expect mistake_after_changing("tenured outside", to: qualities)
    .starts_with("10: expected a quality with no comma in it")
}

test "a quality can be on a later line, or on an appointment that has ended" with scenarios {
  mehta = example_handbook.lines()[9]
  with_tool(() => {
    write_file("moved", example_handbook.replace(mehta, "") + mehta)
    expect run_command("moved students --on 2027-01-07")
      == CommandResult { stdout: example_standing }
  })

  expect mistake_after_changing("2015-01-05..", to: "2015-01-05..2020-01-01") == "accepted"
}

test "an extra attempt and a waiver make up for a new pass that was ignored" {
  remedy = ["2026-09-01 allow qualifier", "2026-09-01 waive qualifier mechanics"]
  report = weekends_on("2027-01-08", retaken_on_monday[..] + remedy, "2025-01-10")
  expect report.starts_with("A: precandidate\n")
  expect report.contains("qualifier  passed on 2026-09-10")
}
