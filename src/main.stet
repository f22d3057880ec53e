// Reads the two files, and prints what the library makes of them.
import cli
import io
import milestones { Department, InputError }
import system
import time
import zone

// Prints each doctoral student's standing, controlling deadline and open milestones.
data Options {
  handbook: cli.File,  // the department's milestones, committee requirements and clocks
  records: cli.File,   // each student's exams, leaves, extensions, petitions and committee changes
  on: time.Date?,      // the date to report on, if not today
}

Options is cli.Cli {
  handbook as "HANDBOOK", records as "RECORDS", on as "--on DATE"
}

fn print_standings(options: Options) {
  on = options.on else zone.local(system.time_zone()).to_local(Clock.now()).date
  handbook = io.read_text(options.handbook.path())
  records = io.read_text(options.records.path())
  standings = Department.read(handbook, records).standings(on)

  io.with_stdout(add => {
    add("Standing on {on}\n")
    for standing in standings { add("\n{milestones.text(standing)}") }
  })
}

fn describe(mistake: InputError, options: Options) -> Text {
  file = match mistake.source {
    :handbook => options.handbook.text()
    :records => options.records.text()
  }

  line = if mistake.line is some(number) { ":{number}" } else { "" }
  "{file}{line}: {mistake.message}"
}

fn complain(exit_code: u8, message: Str) -> u8 {
  io.report(exit_code, "milestones: {system.unquoted_line(message)}")
}

fn main() -> u8 {
  options = cli.read<Options>("milestones") catch e { return cli.report(e) }
  print_standings(options) catch e {
    return match e {
      InputError(mistake) => complain(1, describe(mistake, options))
      io.Error(failure) => complain(2, "{failure}")
      zone.UnknownZone(failure) => complain(2, "{failure}")
    }
  }

  0
}
