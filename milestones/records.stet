// What has happened to each student, as the coordinator writes it. README.md describes the format.
// The order of a student's lines never matters, so two lines that contradict each other are
// refused.
import ./calendar { Day, Span }
import ./committee { Changes }
import ./handbook { ClockId, Handbook, Milestone, MilestoneId }
import ./lines { Block, Line, Mistake }
import ./progress { Mark }

pub data Student {
  name: Text,
  admitted: Day,
  changes: Changes = Changes {},
  time_off: TimeOff = TimeOff {},
  sittings: Map<(Day, MilestoneId), Sitting> = Map(),
  conditions_met: List<ConditionMet> = [],
  petitions: List<Petition> = [],
}

// Everything that can stop one of a student's clocks.
pub data TimeOff { leaves: List<Leave> = [], extensions: List<Extension> = [] }

// A leave or an extension with no date of grant has always been on file.
pub data Leave { kind: Text, during: Span, granted: Day? = none }
pub data Extension { clock: ClockId, during: Span, granted: Day? = none }

pub data ConditionMet { day: Day, milestone: MilestoneId, part: Size }

// A petition's day is the one when it was granted.
pub data Petition { day: Day, request: Request }

pub type Request =
  | waive(MilestoneId, parts: List<Text>)  // It names no parts if it's for all of them.
  | allow(MilestoneId)
  | defer(ClockId, due: Day)

// A student can't have two such petitions on one day.
fn Request.repeats(self, other: Request) -> Bool {
  match self {
    :waive(id, _) => other is :waive(same, _) and same == id
    :allow(_) => other == self
    :defer(clock, _) => other is :defer(same, _) and same == clock
  }
}

// There's a mark for each of the milestone's parts, which is none if that part wasn't sat.
pub data Sitting { marks: List<Mark?>, voided_on: Day? = none }

// Returns the day when the sitting was voided, unless that's still to come.
pub fn Sitting.voided_by(self, today: Day) -> Day? {
  if @voided_on is some(day) and day <= today { day } else { none }
}

// Leaves out the stops and the petitions that were granted after this day.
pub fn Student.on_file(self, day: Day) -> Student {
  Student { ..self, time_off: @time_off.on_file(day), petitions: @petitions_through(day) }
}

pub fn Student.petitions_through(self, day: Day) -> List<Petition> {
  @petitions.filter(petition => petition.day <= day)
}

pub fn TimeOff.on_file(self, day: Day) -> TimeOff {
  claim every leave: Leave {
    result.leaves.has(leave)
      == (@leaves.has(leave) and not (leave.granted is some(on) and on > day))
  }

  claim every extension: Extension {
    result.extensions.has(extension)
      == (@extensions.has(extension) and not (extension.granted is some(on) and on > day))
  }

  TimeOff {
    leaves: @leaves.filter(each => (each.granted else day) <= day),
    extensions: @extensions.filter(each => (each.granted else day) <= day),
  }
}

// Returns what can stop the count of a deferral that's granted on this day.
pub fn TimeOff.for_deferral(self, day: Day) -> TimeOff {
  claim result.leaves == @leaves
  claim every extension: Extension {
    result.extensions.has(extension)
      == (@extensions.has(extension) and extension.during.first > day)
  }

  TimeOff { leaves: @leaves, extensions: @extensions.filter(each => each.during.first > day) }
}

pub fn TimeOff.has_grant(self, after: Day, through: Day) -> Bool {
  @leaves.any(each => each.granted is some(day) and after < day <= through)
    or @extensions.any(each => each.granted is some(day) and after < day <= through)
}

// Returns the leave that covers this day. Of several, it's the one that ends last.
pub fn TimeOff.leave_on(self, day: Day) -> Leave? {
  @leaves
    .filter(leave => leave.during.has(day))
    .max_by(leave => (leave.during.last, leave.kind[..]))
}

pub fn read_students(text: Str, handbook: Handbook) -> List<Student> {
  var students = List<Student>(), names = Set<Text>()
  for block in lines.blocks(text) {
    (entries, stray) = cut_stray_entries(block)
    student = read_student(block.head, entries, handbook)
    if stray is some(mistake) { fail mistake }
    if names.has(student.name) {
      fail block.head.mistake("there's already a student called {student.name}")
    }

    names.add(student.name)
    students.push(student)
  }

  students
}

// An entry below a student line that's been commented out isn't this block's student's. Returns the
// entries that are, and the mistake for the first that isn't.
fn cut_stray_entries(block: Block) -> ([Line], Mistake?) {
  commented_out = block.comments.filter(reads_as_head)
  for at, entry in block.body {
    above = commented_out.partition_point(head => head.number < entry.number)
    owner = commented_out[..above].last() else continue
    mistake = entry.mistake("this entry's student is commented out, on line {owner.number}")
    return (block.body[..at], mistake)
  }

  (block.body, none)
}

fn read_student(head: Line, entries: [Line], handbook: Handbook) -> Student {
  var student = read_head(head)

  // Voids are read last, since each has to find its sitting.
  for line in entries.sorted_by(each => each.words is [_, "void", ..]) {
    student.add(line, handbook)
  }

  student
}

fn read_head(line: Line) -> Student {
  words = line.words
  if words is not ["student", _, _, _, ..] or words[words.size - 2] != "admitted" {
    fail line.mistake("expected student NAME admitted DATE, with the events indented below")
  }

  // Two such lines that ran together would otherwise be one student, with the second one's date.
  name = words[1..words.size - 2]
  if name.has("admitted") { fail line.mistake("this line says admitted twice") }

  Student { name: name.join(" "), admitted: line.day(words[words.size - 1]) }
}

fn reads_as_head(line: Line) -> Bool {
  _ = read_head(line) catch _ { return false }
  true
}

fn Student.add(edit self, line: Line, handbook: Handbook) {
  (words, granted) = cut_grant(line, handbook)
  match words {
    [date, "adviser", name] => {
      day = line.day(date)
      if @changes.advisers.has(day) { fail line.mistake("the adviser already changes that day") }
      @changes.advisers[day] = read_people(line, [name], handbook).first()
    }
    [date, "committee", _, ..] => {
      day = line.day(date)
      if @changes.members.has(day) { fail line.mistake("the committee already changes that day") }
      @changes.members[day] = read_people(line, line.words[2..], handbook)
    }
    [dates, "leave", kind] => {
      @time_off.leaves.push(Leave {
        during: line.span(dates),
        kind: handbook.leave_named(line, kind),
        granted,
      })
    }
    [dates, "extension", _, ..] => for name in words[2..] {
      @time_off.extensions.push(Extension {
        during: line.span(dates),
        clock: extended(line, name, handbook),
        granted,
      })
    }
    [date, "exam", name, _, ..] => {
      day = line.day(date)
      id = handbook.milestone_named(line, name)
      if @sittings.has((day, id)) { fail line.mistake("{name} already has a sitting that day") }
      @sittings[(day, id)] = Sitting { marks: read_marks(line, handbook.milestones[id]) }
    }
    [date, "void", name, sat_on] => {
      day = line.day(date)
      edit sitting = @sittings.get((line.day(sat_on), handbook.milestone_named(line, name)))
        else fail line.mistake("{name} has no sitting on {sat_on}")
      if day < line.day(sat_on) {
        fail line.mistake("a sitting can't be voided before it's held")
      }

      if sitting.voided_on is not none { fail line.mistake("that sitting is already voided") }
      sitting.voided_on = day
    }
    [date, "met", name] | [date, "met", name, _] => {
      day = line.day(date)
      id = handbook.milestone_named(line, name)
      part = part_named(line, line.words.get(3), handbook.milestones[id])
      @conditions_met.push(ConditionMet { day, milestone: id, part })
    }
    [date, "waive", name, ..] => {
      day = line.day(date)
      id = handbook.milestone_named(line, name)
      milestone = handbook.milestones[id]
      parts = words[3..].map(part => milestone.parts[part_named(line, part, milestone)])
      @add_petition(line, Petition { day, request: :waive(id, parts) })
    }
    [date, "allow", name] => {
      day = line.day(date)
      id = handbook.milestone_named(line, name)
      limit = handbook.milestones[id].attempt_limit
        else fail line.mistake("{name} has no limit on attempts")
      if @petitions.count(each => each.request == :allow(id)) >= Int.max_value() - limit {
        fail line.mistake("that's too many attempts to count, so give {name} no limit")
      }

      @add_petition(line, Petition { day, request: :allow(id) })
    }
    [date, "defer", name, "to", new_date] => {
      (day, clock, due) = (line.day(date), clock_named(line, name, handbook), line.day(new_date))
      if due <= day {
        fail line.mistake("a deferral's new date has to be after the day it's granted")
      }

      @add_petition(line, Petition { day, request: :defer(clock, due) })
    }
    else => fail line.mistake(
      "expected a date, and then adviser NAME, committee NAME..., leave KIND [granted DATE], "
        + "extension CLOCK... [granted DATE], exam MILESTONE MARK..., void MILESTONE DATE, "
        + "met MILESTONE [PART], waive MILESTONE [PART...], allow MILESTONE "
        + "or defer CLOCK to DATE"
    )
  }
}

fn Student.add_petition(edit self, line: Line, take petition: Petition) {
  if @petitions.any(
    other => other.day == petition.day and petition.request.repeats(other.request)
  ) {
    fail line.mistake("there's already a line to {line.words[1]} {line.words[2]} that day")
  }

  @petitions.push(petition)
}

// Takes `granted DATE` off the end of a leave or an extension, unless those words name clocks.
fn cut_grant(line: Line, handbook: Handbook) -> ([Str], Day?) {
  if line.words is [_, "leave" | "extension", ..]
      and line.words.last_items(2) is ["granted", date]
      and not handbook.clocks.any(clock => clock.name == date) {
    return (line.words[..line.words.size - 2], line.day(date))
  }

  (line.words, none)
}

fn read_people(line: Line, names: [Str], handbook: Handbook) -> List<Text> {
  if names is ["none"] { return [] }
  for name in names {
    if not handbook.faculty.has(name) { fail line.mistake("{name} isn't listed as faculty") }
  }

  line.names(names)
}

fn extended(line: Line, name: Str, handbook: Handbook) -> ClockId {
  clock = clock_named(line, name, handbook)
  if handbook.clocks[clock].extension_limit == 0 { fail line.mistake("{name} can't be extended") }
  clock
}

fn clock_named(line: Line, name: Str, handbook: Handbook) -> ClockId {
  at = handbook.clocks.find_where(clock => clock.name == name)
    else fail line.mistake("no clock called {name} has been declared")
  ClockId.at(handbook.clocks, at)
}

fn read_marks(line: Line, milestone: Milestone) -> List<Mark?> {
  var marks = List<Mark?>.filled(milestone.parts.size, none)
  for word in line.words[3..] {
    (before, after) = word.cut_last('=')
    at = part_named(line, if after is none { none } else { before }, milestone)
    if marks[at] is not none { fail line.mistake("{milestone.parts[at]} has two marks") }
    marks[at] = match (after else before) {
      "pass" => :passed
      "conditional" => :conditional
      "fail" => :failed
      else => fail line.mistake("expected pass, conditional or fail, but found {word}")
    }
  }

  marks
}

// The name can be left out only if there's one part. Otherwise a bare "pass" at a retake would pass
// parts that weren't sat, if they'd gone stale or an earlier sitting were voided.
fn part_named(line: Line, name: Str?, milestone: Milestone) -> Size {
  if name is some(part) {
    return milestone.parts.find_where(each => each == part)
      else fail line.mistake("{milestone.name} has no part called {part}")
  }

  if milestone.parts.size > 1 {
    fail line.mistake("say which part of {milestone.name}: {milestone.parts.join(", ")}")
  }

  0
}

pub spec fn adds_to(fewer: TimeOff, more: TimeOff) -> Bool {
  (every leave in fewer.leaves { more.leaves.has(leave) })
    and every extension in fewer.extensions { more.extensions.has(extension) }
}

internal proof fn file_changes_only_by_grants(time_off: TimeOff, from: Day, to: Day) {
  require from <= to, not time_off.has_grant(from, to)
  claim identical(time_off.on_file(from), time_off.on_file(to))

  filter_same(
    time_off.leaves,
    each => (each.granted else from) <= from,
    each => (each.granted else to) <= to,
  )
  filter_same(
    time_off.extensions,
    each => (each.granted else from) <= from,
    each => (each.granted else to) <= to,
  )
}
