// The department's rules, as its coordinator writes them. README.md describes the format.
import ./calendar { Count }
import ./committee { Appointment, Faculty, Requirement }
import ./lines { Block, Line, Mistake }

pub type MilestoneId = index of Handbook.milestones

pub type Handbook {
  pub readonly leave_kinds: List<Text> = [],
  pub readonly faculty: Faculty = Map(),
  pub readonly milestones: List<Milestone> = [],  // Each comes after its prerequisites.
  pub readonly candidacy: List<MilestoneId> = [],
}

pub data Milestone {
  name: Text,
  parts: List<Text>,  // One that isn't divided has a single part, with the milestone's name.
  prerequisites: List<MilestoneId> = [],  // These include the prerequisites' own.
  attempt_limit: Count? = none,
  requirements: List<Requirement> = [],
}

// A name has to be declared above the lines that use it, so prerequisites can't form a cycle.
pub fn Handbook.read(text: Str) -> Handbook {
  blocks = lines.blocks(text)
  lines.refuse_repeats(blocks.map(block => block.head), ["leaves", "candidacy"])

  var handbook = Handbook {}
  for block in blocks { handbook.add(block) }
  if handbook.candidacy.is_empty() {
    fail Mistake { line: none, message: "a candidacy line has to name the milestones it takes" }
  }

  handbook
}

fn Handbook.add(edit self, block: Block) {
  line = block.head
  match line.words {
    ["milestone", name] => return @add_milestone(name, block)
    ["leaves", _, ..] => @leave_kinds = line.names(line.words[1..])
    ["faculty", name, dates, ..] => {
      if name == "none" { fail line.mistake("nobody can be called none") }
      appointment = Appointment { during: line.span(dates), qualities: line.names(line.words[3..]) }
      @faculty.get_or_insert(name, []).push(appointment)
    }
    ["candidacy", _, ..] => @candidacy = @with_prerequisites(line, line.words[1..])
    else => fail line.mistake(
      "expected leaves KIND..., faculty NAME DATES, milestone NAME or candidacy MILESTONE..."
    )
  }

  if block.body.first() is some(indented) {
    fail indented.mistake("a {line.words[0]} line can't have indented lines below it")
  }
}

fn Handbook.add_milestone(edit self, name: Str, block: Block) {
  if @milestones.any(other => other.name == name) {
    fail block.head.mistake("there's already a milestone called {name}")
  }

  lines.refuse_repeats(block.body, ["parts", "after", "attempts"])
  var milestone = Milestone { name, parts: [name] }
  for line in block.body {
    match line.words {
      ["parts", _, ..] => milestone.parts = line.names(line.words[1..])
      ["after", _, ..] => milestone.prerequisites = @with_prerequisites(line, line.words[1..])
      ["attempts", count] => milestone.attempt_limit = line.count(count)
      ["needs", _, ..] => milestone.requirements.push(read_requirement(line))
      else => fail line.mistake("expected parts NAME..., after MILESTONE..., attempts N or needs")
    }
  }

  @milestones.push(milestone)
}

fn read_requirement(line: Line) -> Requirement {
  var words = line.words[1..], during = calendar.always
  if words.last_items(2) is ["during", dates] {
    during = line.span(dates)
    words = words[..words.size - 2]
  }

  match words {
    ["adviser"] => Requirement { who: :adviser, quality: none, during }
    [quality, "adviser"] if quality.to_int() is none => Requirement {
      who: :adviser,
      quality,
      during,
    }
    [count, "member" | "members"] => {
      Requirement { who: :members(line.count(count)), quality: none, during }
    }
    [count, quality, "member" | "members"] => {
      Requirement { who: :members(line.count(count)), quality, during }
    }
    else => fail line.mistake("expected needs [QUALITY] adviser, or needs N [QUALITY] members")
  }
}

// Returns the named milestones and all that they depend on, in the handbook's order.
fn Handbook.with_prerequisites(self, line: Line, names: [Str]) -> List<MilestoneId> {
  var ids = Set<MilestoneId>()
  for name in names {
    id = @milestone_named(line, name)
    ids.add(id)
    ids.extend(@milestones[id].prerequisites)
  }

  ids.keys().sorted()
}

pub fn Handbook.milestone_named(self, line: Line, name: Str) -> MilestoneId {
  at = @milestones.find_where(milestone => milestone.name == name)
    else fail line.mistake("no milestone called {name} has been declared")
  MilestoneId.at(@milestones, at)
}
