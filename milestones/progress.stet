// One student's progress on one milestone: its parts, and the attempts that they took.
import ./calendar { Count, Day }

// What the examiners decided about one part.
pub type Mark = passed | conditional | failed

// A part that isn't owed has the day of the sitting or the waiver that earned it.
pub type Part = owed | conditional(Day) | passed(Day) | waived(Day)

pub fn Part.is_done(self) -> Bool { self is :passed(_) | :waived(_) }

pub spec fn Part.sat_on(self) -> Day? {
  if self is :conditional(day) | :passed(day) { day } else { none }
}

pub type Progress {
  pub readonly parts: List<Part>,
  pub readonly attempt_limit: Count?,  // This includes any extra attempts that were allowed.
  pub readonly attempts_used: Size = 0,
  pub readonly passed_on: Day? = none,
}
  claim if @attempt_limit is some(limit) { @attempts_used <= limit }
  // A milestone is passed just when all its parts are passed or waived, with no open condition.
  claim (@passed_on is not none) == @parts.all(part => part is :passed(_) | :waived(_))

internal fn Progress.new(part_count: Count, attempt_limit: Count?) -> Progress {
  claim result.attempts_used == 0 and result.attempt_limit == attempt_limit
  claim result.parts.size == part_count and result.parts.all(part => part is :owed)

  Progress { parts: List.filled(part_count, Part.owed), attempt_limit }
}

pub fn Progress.is_passed(self) -> Bool { @passed_on is not none }
pub fn Progress.owes_a_part(self) -> Bool { @parts.has(:owed) }
pub fn Progress.has_attempts_left(self) -> Bool { @attempt_limit != @attempts_used }

// Records a sitting that counts. It has a mark for each part, or none for a part that wasn't sat.
internal fn Progress.sit(edit self, marks: [Mark?], day: Day) {
  require marks.size == @parts.size
  proved require @owes_a_part() and @has_attempts_left()

  claim @attempts_used == old @attempts_used + 1 and @attempt_limit == old @attempt_limit
  claim @parts.size == old @parts.size
  claim @passed_on is none or @passed_on == day

  // A retake can't take away a part, or make an old one any fresher.
  claim every at, before in old @parts { before is :owed or @parts[at] == before }

  // An owed part is earned by its own mark, and by nothing else.
  claim every at, before in old @parts {
    if before is :owed {
      (@parts[at] == :passed(day)) == (marks[at] == :passed)
        and (@parts[at] == :conditional(day)) == (marks[at] == :conditional)
        and (@parts[at] is :owed) == (marks[at] is none or marks[at] == :failed)
    }
  }

  for at, mark in marks {
    if @parts[at] is :owed { @parts[at] = earned(mark, day) }
  }

  @attempts_used += 1
  @passed_on = passing_day(@parts, day)
}

internal fn earned(mark: Mark?, day: Day) -> Part {
  match mark {
    some(:passed) => :passed(day)
    some(:conditional) => :conditional(day)
    some(:failed) | none => :owed
  }
}

fn passing_day(parts: [Part], day: Day) -> Day? {
  if parts.all(part => part.is_done()) { day } else { none }
}

// Gives credit for a part without a sitting. Returns false if it's already passed or waived.
internal fn Progress.waive(edit self, at: Size, day: Day) -> Bool {
  require at < @parts.size

  claim result == (old @parts[at] is :owed | :conditional(_))
  claim if result {
    @parts == (old @parts).with_item_at(at, :waived(day))
  } else {
    self == old self
  }

  claim @attempts_used == old @attempts_used

  if @parts[at].is_done() { return false }
  @parts[at] = :waived(day)
  @passed_on = passing_day(@parts, day)
  true
}

// Raises the limit by one attempt, and returns the new limit.
internal fn Progress.allow_attempt(edit self) -> Count {
  claim old @attempt_limit is some(limit) and result == limit + 1 and @attempt_limit == result
  claim identical(self, Progress { ..old self, attempt_limit: @attempt_limit })

  raised = 1 + (@attempt_limit else panic("only a milestone with a limit is allowed an attempt"))
  @attempt_limit = raised
  raised
}

// Clears a part's condition. Returns false if it has none that's open.
internal fn Progress.meet_condition(edit self, at: Size, day: Day) -> Bool {
  require at < @parts.size

  claim result == (old @parts[at] is :conditional(_))
  claim result or self == old self
  claim @attempts_used == old @attempts_used

  :conditional(sat_on) = @parts[at] else return false
  @parts[at] = :passed(sat_on)
  @passed_on = passing_day(@parts, day)
  true
}

// Makes a part owed again, because it went stale or its condition lapsed.
internal fn Progress.lose(edit self, at: Size) {
  require at < @parts.size

  claim @parts == (old @parts).with_item_at(at, :owed) and @attempts_used == old @attempts_used

  @parts[at] = :owed
  @passed_on = none
}
