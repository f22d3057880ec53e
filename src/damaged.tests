// Gives the library damaged copies of the example's files.
import milestones { Department }
import time

const example_handbook: Str = embed "../example/handbook.txt"
const example_students: Str = embed "../example/students.txt"

// A byte from the files' own alphabet is likelier to leave them readable, and so reach the replay.
test "damaged input is refused or replayed, and never crashes" (
  in_handbook: Bool,
  position: u16,
  source: u16?,
) {
  var damaged = copy (if in_handbook { example_handbook } else { example_students }).bytes
  at = Int(position) % damaged.size
  if source is some(from) {
    damaged[at] = damaged[Int(from) % damaged.size]
  } else {
    damaged.truncate(at)
  }

  text = damaged.utf8() else panic("the examples are ASCII")
  handbook = if in_handbook { text } else { example_handbook }
  students = if in_handbook { example_students } else { text }
  department = Department.read(handbook, students) catch _ { return }
  on = time.Date.parse(each("0000-01-01", "2027-01-07", "9999-12-31")) else panic("that's a date")
  for standing in department.standings(on) { expect milestones.text(standing).ends_with("\n") }
}
