// These tests run the real main on a simulated machine. The tests of each rule are with the
// library, in milestones/tests.
import server/scenarios { CommandResult, run_command, write_file }

const example_handbook: Str = embed "../example/handbook.txt"
const example_students: Str = embed "../example/students.txt"
const example_standing: Str = embed "../example/standing.txt"
const readme: Str = embed "../README.md"

fn with_tool(scene: fn()) {
  files = [("handbook", example_handbook), ("students", example_students)]
  scenarios.run(main, autostart: false, files: files.map(x => (x.0, x.1.bytes)), scene)
}

test "the example prints its standings" with scenarios {
  with_tool(() => {
    expect run_command("handbook students --on 2027-01-07")
      == CommandResult { stdout: example_standing }
  })
}

test "README.md's example runs as it's shown" with scenarios {
  // These are its handbook, its records and its report.
  texts = readme.split_text("```text\n").list()[1..].map(piece => piece.cut_text("```").0)
  command = "handbook.txt students.txt --on 2027-01-07"
  expect readme.contains("tmp/main {command}\n")
  with_tool(() => {
    write_file("handbook.txt", texts[0])
    write_file("students.txt", texts[1])
    expect run_command(command) == CommandResult { stdout: texts[2] }
  })
}

test "a mistake in the input names its file and line, and no standing is printed" with scenarios {
  with_tool(() => {
    write_file("typo", "student A admitted 2020-09-01\n  2021-01-01 adviser okafur\n")
    write_file("empty", "")
    expect run_command("handbook typo --on 2027-01-07") == CommandResult {
      exit_code: 1,
      stderr: "milestones: typo:2: okafur isn't listed as faculty\n",
    }

    expect run_command("empty students --on 2027-01-07") == CommandResult {
      exit_code: 1,
      stderr: "milestones: empty: a candidacy line has to name the milestones it takes\n",
    }
  })
}

test "a missing file or a bad date exits with 2" with scenarios {
  with_tool(() => {
    expect run_command("handbook x --on 2027-01-07")
      == CommandResult { exit_code: 2, stderr: "milestones: \"x\": no such file or folder\n" }
    expect run_command("handbook students --on 2027-02-30").exit_code == 2
  })
}

test "a leave that's granted over a passed exam brings no deadline closer" with scenarios {
  with_tool(() => {
    passed = """
      student A admitted 2024-08-26
        2026-05-11 exam qualifier mechanics=pass dynamics=pass design=pass
      """

    write_file("before", passed)
    write_file("after", "{passed}\n  2026-05-10..2026-05-20 leave medical")
    before = run_command("handbook before --on 2026-06-01").stdout
    after = run_command("handbook after --on 2026-06-01").stdout
    expect before.contains("Controlling deadline: 2027-08-26")
    expect after.contains("Controlling deadline: 2027-09-06")
    expect after.contains("2026-05-11  qualifier  sat during a leave, which doesn't cancel it")
  })
}

test "a student who's commented out doesn't give their record to the one above" with scenarios {
  with_tool(() => {
    write_file("head", example_students.replace("student Dara", "# student Dara"))
    expect run_command("handbook head --on 2027-01-07") == CommandResult {
      exit_code: 1,
      stderr: "milestones: head:17: this entry's student is commented out, on line 16\n",
    }

    lines = example_students.lines()
    write_file("whole", "{lines[..15].join("\n")}\n# {lines[15..].join("\n# ")}")
    expect run_command("handbook whole --on 2027-01-07")
      == CommandResult { stdout: example_standing.cut_text("\nDara").0 }

    void = "  2026-06-02 void"
    write_file("remark", example_students.replace(void, "# student asked for more time\n{void}"))
    expect run_command("handbook remark --on 2027-01-07")
      == CommandResult { stdout: example_standing }
  })
}

test "closing weekends moves three of the example's deadlines, however often it's said"
    with scenarios {
  expected = example_standing
    .replace("2028-01-09, in 367 days", "2028-01-10, in 368 days")
    .replace("2028-01-09  shelf-life", "2028-01-10  shelf-life")
    .replace("from 2023-01-09", "from 2023-01-09, moved from 2028-01-09 (closed)")
    .replace("2027-04-04, in 87 days", "2027-04-05, in 88 days")
    .replace("2027-04-04  revisions", "2027-04-05  revisions")
    .replace(
      "2026-11-16, plus 49 days of leave",
      "2026-11-16, plus 49 days of leave, moved from 2027-04-04 (closed)",
    )
    .replace("2029-05-13  shelf-life", "2029-05-14  shelf-life")
    .replace("from 2024-05-13", "from 2024-05-13, moved from 2029-05-13 (closed)")

  with_tool(() => {
    write_file("once", "{example_handbook}closed weekends\n")
    write_file("twice", "closed weekends\n{example_handbook}closed weekends\n")
    expect run_command("once students --on 2027-01-07") == CommandResult { stdout: expected }
    expect run_command("twice students --on 2027-01-07") == CommandResult { stdout: expected }
  })
}

test "a quality can be on a later line" with scenarios {
  mehta = example_handbook.lines()[9]
  with_tool(() => {
    write_file("moved", example_handbook.replace(mehta, "") + mehta)
    expect run_command("moved students --on 2027-01-07")
      == CommandResult { stdout: example_standing }
  })
}
