// The department's rules, as its coordinator writes them. README.md describes the format.
import ./calendar { ClosedDays, Count, Length, Unit }
import ./committee { Appointment, Faculty, Requirement }
import ./lines { Block, Line, Mistake }
import ./progress { Progress }

pub type MilestoneId = index of Handbook.milestones
pub type ClockId = index of Handbook.clocks

pub type Handbook {
  pub readonly leave_kinds: List<Text> = [],
  pub readonly faculty: Faculty = Map(),
  pub readonly milestones: List<Milestone> = [],  // Each comes after its prerequisites.
  pub readonly candidacy: List<MilestoneId> = [],
  pub readonly clocks: List<ClockTerms> = [],
  pub readonly closed: ClosedDays = ClosedDays {},
}
  // A deadline's clock can be told by its name.
  claim every at, clock in @clocks {
    every other in 0..at { @clocks[other].name != clock.name }
  }

pub data Milestone {
  name: Text,
  parts: List<Text>,  // One that isn't divided has a single part, with the milestone's name.
  prerequisites: List<MilestoneId> = [],  // These include the prerequisites' own.
  attempt_limit: Count? = none,
  requirements: List<Requirement> = [],
}

// Returns the progress of a student who hasn't sat it.
pub fn Milestone.fresh(self) -> Progress { Progress.new(@parts.size, @attempt_limit) }

pub fn Milestone.part_title(self, at: Size) -> Text {
  if @parts.size == 1 { @name } else { "{@name} {@parts[at]}" }
}

pub data ClockTerms {
  name: Text,
  length: Length,
  purpose: Purpose,
  pauses_for: List<Text> = [],  // The kinds of leave that stop it.
  extension_limit: Size? = 0,   // The most days that extensions may add, or none for any number.
}

// What a clock times, which decides when it runs and what happens when it runs out.
pub type Purpose =
  | reach(from: Point, to: Point, penalty: Penalty)
  | conditions(MilestoneId)  // how long a student has to meet the condition on a part
  | parts(MilestoneId)  // how long a part stays good while the milestone is unfinished
  | result(of: MilestoneId, until: Point?)  // how long the passed milestone stays good

// A point in a student's studies.
pub type Point = admission | candidacy | degree | milestone(MilestoneId)

pub type Penalty = probation | dismissal

// What can't be checked until the whole handbook has been read, each with the line that it's on. A
// quality can be on any faculty line, and what the degree takes depends on the last milestone.
data Unchecked {
  requirements: List<(Requirement, read Line)> = [],
  purposes: List<(Purpose, read Line)> = [],
}

// A name has to be declared above the lines that use it, so prerequisites can't form a cycle.
pub fn Handbook.read(text: Str) -> Handbook {
  // No requirement asks for a quality that nobody has.
  claim if succeeds {
    every milestone in result.milestones {
      every requirement in milestone.requirements { requirement.has_known_quality(result.faculty) }
    }
  }

  blocks = lines.blocks(text)
  lines.refuse_repeats(blocks.map(block => block.head), ["leaves", "candidacy"])

  var handbook = Handbook {}, unchecked = Unchecked {}
  for block in blocks {
    invariant unchecked.has_requirements_of(handbook.milestones)

    handbook.add(block, edit unchecked)
  }

  if handbook.candidacy.is_empty() {
    fail Mistake { line: none, message: "a candidacy line has to name the milestones it takes" }
  }

  for (requirement, line) in unchecked.requirements {
    refuse_unknown_quality(requirement, line, handbook.faculty)
  }

  for (purpose, line) in unchecked.purposes {
    if handbook.never_runs(purpose) {
      fail line.mistake("this clock would never run, since its end is reached by its start")
    }
  }

  handbook
}

fn Handbook.add(edit self, block: Block, edit unchecked: Unchecked) {
  from block

  claim if succeeds and (old unchecked).has_requirements_of(old @milestones) {
    unchecked.has_requirements_of(@milestones)
  }

  line = block.head
  match line.words {
    ["milestone", name] => return @add_milestone(name, block, edit unchecked)
    ["clock", name, count, unit, _, ..] => {
      return @add_clock(name, read_length(line, count, unit), block, edit unchecked)
    }
    ["leaves", _, ..] => @leave_kinds = line.names(line.words[1..])
    ["faculty", name, dates, ..] => {
      if name == "none" { fail line.mistake("nobody can be called none") }
      appointment = Appointment { during: line.span(dates), qualities: read_qualities(line) }
      @faculty.get_or_insert(name, []).push(appointment)
    }
    ["candidacy", _, ..] => @candidacy = @with_prerequisites(line, line.words[1..])
    ["closed", "weekends"] => @closed.weekends.push(calendar.always)
    ["closed", "weekends", "during", dates] => @closed.weekends.push(line.span(dates))
    ["closed", "weekends", "during", ..] =>
      fail line.mistake("expected closed weekends during DATES")
    ["closed", dates] if not dates.ends_with("..") and calendar.read_span(dates) is some(span) => {
      @closed.spans.push(span)
    }
    ["closed", ..] => fail line.mistake(
      "expected closed weekends, closed DATE or closed FIRST..LAST, with its dates in order"
    )
    else => fail line.mistake(
      "expected leaves KIND..., faculty NAME DATES, milestone NAME or candidacy MILESTONE..."
    )
  }

  if block.body.first() is some(indented) {
    fail indented.mistake("a {line.words[0]} line can't have indented lines below it")
  }
}

const date_characters = ascii_set("0123456789-./")

// A piece of a date is refused, or an appointment would silently get the wrong end.
fn read_qualities(line: Line) -> List<Text> {
  words = line.words[3..]
  if words.first_where(word => word.trim_chars(date_characters).is_empty()) is some(word) {
    fail line.mistake(
      "expected a quality, but found {word} (write one DATES, with no spaces in it)"
    )
  }

  if words.first_where(word => word.has(',')) is some(word) {
    fail line.mistake("expected a quality with no comma in it, but found {word}")
  }

  line.names(words)
}

// No committee could meet such a requirement, so no exam would count.
fn refuse_unknown_quality(requirement: Requirement, line: Line, faculty: Faculty) {
  claim succeeds == requirement.has_known_quality(faculty)

  quality = requirement.quality else return
  if not faculty.any((_, appointments) => appointments.any(each => each.qualities.has(quality))) {
    fail line.mistake("no appointment has the quality \"{quality}\"")
  }
}

fn Handbook.add_milestone(edit self, name: Str, block: Block, edit unchecked: Unchecked) {
  from block

  claim if succeeds and (old unchecked).has_requirements_of(old @milestones) {
    unchecked.has_requirements_of(@milestones)
  }

  if @milestones.any(other => other.name == name) {
    fail block.head.mistake("there's already a milestone called {name}")
  }

  if fixed_point(name) is not none {
    fail block.head.mistake("a milestone can't be called {name}")
  }

  lines.refuse_repeats(block.body, ["parts", "after", "attempts"])
  var milestone = Milestone { name, parts: [name] }
  for line in block.body {
    invariant (old unchecked).requirements.is_prefix_of(unchecked.requirements)
    invariant unchecked.has_requirements_of([milestone])

    match line.words {
      ["parts", _, ..] => milestone.parts = line.names(line.words[1..])
      ["after", _, ..] => milestone.prerequisites = @with_prerequisites(line, line.words[1..])
      ["attempts", count] => milestone.attempt_limit = line.count(count)
      ["needs", _, ..] => {
        requirement = read_requirement(line)
        milestone.requirements.push(requirement)
        unchecked.requirements.push((requirement, line))
      }
      else => fail line.mistake("expected parts NAME..., after MILESTONE..., attempts N or needs")
    }
  }

  @milestones.push(milestone)
}

fn read_requirement(line: Line) -> Requirement {
  var words = line.words[1..], during = calendar.always
  if words.last_items(2) is ["during", dates] {
    during = line.span(dates)
    words = words[..words.size - 2]
  }

  match words {
    ["adviser"] => Requirement { who: :adviser, quality: none, during }
    [quality, "adviser"] if quality.to_int() is none => Requirement {
      who: :adviser,
      quality,
      during,
    }
    [count, "member" | "members"] => {
      Requirement { who: :members(line.count(count)), quality: none, during }
    }
    [count, quality, "member" | "members"] => {
      Requirement { who: :members(line.count(count)), quality, during }
    }
    else => fail line.mistake("expected needs [QUALITY] adviser, or needs N [QUALITY] members")
  }
}

fn Handbook.add_clock(
  edit self,
  name: Str,
  length: Length,
  block: Block,
  edit unchecked: Unchecked,
) {
  from block

  if @clocks.any(other => other.name == name) {
    fail block.head.mistake("there's already a clock called {name}")
  }

  lines.refuse_repeats(block.body, ["pauses", "extends"])
  var clock = ClockTerms { name, length, purpose: @read_purpose(block.head) }
  for line in block.body {
    match line.words {
      ["pauses", "for", _, ..] => {
        clock.pauses_for = line.words[2..].map(kind => @leave_named(line, kind))
      }
      ["extends", "freely"] => clock.extension_limit = none
      ["extends", "by", count, "day" | "days"] => {
        clock.extension_limit = Size.of(line.count(count))
          else fail line.mistake("that's too many days, so write extends freely")
      }
      else => fail line.mistake("expected pauses for KIND..., extends by N days or extends freely")
    }
  }

  unchecked.purposes.push((clock.purpose, block.head))
  @clocks.push(clock)
}

fn read_length(line: Line, count: Str, unit: Str) -> Length {
  found = Unit.all.first_where(each => each.name == unit or each.plural == unit)
    else fail line.mistake("expected days, months or years, but found {unit}")
  Length { count: line.count(count), unit: found }
}

fn Handbook.read_purpose(self, line: Line) -> Purpose {
  match line.words[4..] {
    ["from", from, "to", to, "else", word] => {
      penalty = Penalty.from_name(word)
        else fail line.mistake("expected probation or dismissal, but found {word}")
      :reach(@point_named(line, from), @point_named(line, to), penalty)
    }
    ["for", "conditions", "of", name] => :conditions(@milestone_named(line, name))
    ["for", "parts", "of", name] => :parts(@milestone_named(line, name))
    ["for", "result", "of", name] => :result(@milestone_named(line, name), none)
    ["for", "result", "of", name, "until", until] => {
      :result(@milestone_named(line, name), @point_named(line, until))
    }
    else => fail line.mistake(
      "expected from POINT to POINT else PENALTY, or for conditions, parts or result of MILESTONE"
    )
  }
}

// Such a clock would lose its deadline, with no sign of that in the report.
fn Handbook.never_runs(self, purpose: Purpose) -> Bool {
  match purpose {
    :reach(from, to, _) => @implies(from, to)
    :result(id, until) => @implies(:milestone(id), until else :degree)
    :conditions(_) | :parts(_) => false
  }
}

// Returns true if a student who has reached `point` has always reached `other` too.
fn Handbook.implies(self, point: Point, other: Point) -> Bool {
  passed = @milestones_behind(point)
  @milestones_behind(other).all(id => passed.has(id))
}

fn Handbook.milestones_behind(self, point: Point) -> List<MilestoneId> {
  match point {
    :admission => List<MilestoneId>()
    :candidacy => @candidacy
    :degree => List.filled_by(@milestones.size, at => MilestoneId.at(@milestones, at))
    :milestone(id) => @milestones[id].prerequisites + [id]
  }
}

fn Handbook.point_named(self, line: Line, name: Str) -> Point {
  if name == "candidacy" and @candidacy.is_empty() {
    fail line.mistake("the candidacy line has to come before this one")
  }

  fixed_point(name) else :milestone(@milestone_named(line, name))
}

pub fn Handbook.point_name(self, point: Point) -> Text {
  match point {
    :admission => "admission"
    :candidacy => "candidacy"
    :degree => "degree"
    :milestone(id) => @milestones[id].name
  }
}

fn fixed_point(name: Str) -> Point? {
  match name {
    "admission" => :admission
    "candidacy" => :candidacy
    "degree" => :degree
    else => none
  }
}

// Returns the named milestones and all that they depend on, in the handbook's order.
fn Handbook.with_prerequisites(self, line: Line, names: [Str]) -> List<MilestoneId> {
  var ids = Set<MilestoneId>()
  for name in names {
    id = @milestone_named(line, name)
    ids.add(id)
    ids.extend(@milestones[id].prerequisites)
  }

  ids.keys().sorted()
}

pub fn Handbook.milestone_named(self, line: Line, name: Str) -> MilestoneId {
  at = @milestones.find_where(milestone => milestone.name == name)
    else fail line.mistake("no milestone called {name} has been declared")
  MilestoneId.at(@milestones, at)
}

pub fn Handbook.leave_named(self, line: Line, kind: Str) -> Text {
  if not @leave_kinds.has(kind) {
    fail line.mistake("no leave called {kind} has been declared")
  }

  kind
}

spec fn Unchecked.has_requirements_of(self, milestones: [Milestone]) -> Bool {
  every milestone in milestones {
    every requirement in milestone.requirements {
      any (listed, _) in @requirements { listed == requirement }
    }
  }
}
