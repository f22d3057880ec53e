// Draws random histories, each of which is a handbook and one student's record as plain data.
import random

// Days count from 1970-01-01. The milestones are m0, m1 and m2, and each needs the one before.
// Only m0 has two parts. Candidacy takes m1, and m2 needs an adviser and two members.
pub const admitted = 3
pub const part_counts = [2, 1, 1]
const stages: List<List<Text>> = [["admission"], ["m0"], ["m1", "candidacy"], ["m2", "degree"]]
pub const marks: List<Text> = ["pass", "pass", "pass", "conditional", "fail"]

pub type Kind = probation | dismissal | conditions | parts | result

// A clock can pause for leave of kind 0, 1 or both. `to` is a goal's end, or a result's.
pub data Timer {
  kind: Kind,
  days: Int,
  of: Int,
  from: Text,
  to: Text,
  pauses: List<Int>,
  limit: Int,
}

pub data Exam { day: Int, of: Int, marks: List<Text>, voided_on: Int? }

pub data Stop { first: Int, last: Int, granted: Int? = none }
pub data Leave { kind: Int, stop: Stop }
pub data Extension { timer: Int, stop: Stop }

pub fn Stop.has(self, day: Int) -> Bool { @first <= day <= @last }
pub fn Stop.is_on_file(self, day: Int) -> Bool { (@granted else day) <= day }

pub fn is_on_leave(leaves: [Leave], day: Int, kinds: [Int]) -> Bool {
  leaves.any(leave => leave.stop.has(day) and kinds.has(leave.kind))
}

// The days whose weekends are closed. With no first day, it's written as just `closed weekends`.
pub data Weekends { first: Int? = none, last: Int? = none }

// A petition that's granted on `day`. A waiver with no parts is for all of them.
pub data Waiver { day: Int, of: Int, parts: List<Int> }
pub data Deferral { day: Int, timer: Int, due: Int }

pub data History {
  attempts: Int,
  retires: Int,   // The last day on which the adviser `ito` is appointed.
  replaced: Int,  // The day when `rao` takes over.
  timers: List<Timer> = [],
  leaves: List<Leave> = [],
  extensions: List<Extension> = [],
  exams: List<Exam> = [],
  met: List<(Int, Int, Int)> = [],  // The day, the milestone and the part.
  waivers: List<Waiver> = [],
  allowances: List<(Int, Int)> = [],  // The day and the milestone of each extra attempt.
  deferrals: List<Deferral> = [],
  weekends: List<Weekends> = [],
  holidays: List<(Int, Int)> = [],  // The first and the last day of each.
}

pub fn random_history(seed: u64) -> History {
  var rng = random.new(seed)
  var history = History {
    attempts: 1 + rng.below(3),
    retires: rng.below(90),
    replaced: 1 + rng.below(70),
  }

  for clock in 0..rng.below(6) {
    // A clock has to end at a later stage than it starts, or the handbook is refused.
    kind = Kind.all[rng.below(5)]
    of = rng.below(if kind is :result { 2 } else { 3 })
    start = if kind is :result { of + 1 } else { rng.below(3) }
    ends = stages[start + 1..].flatten()
    history.timers.push(Timer {
      kind,
      days: 1 + rng.below(30),
      of,
      from: stages[start][rng.below(stages[start].size)],
      to: ends[rng.below(ends.size)],
      pauses: [0, 1].filter(_ => rng.below(2) == 0),
      limit: 1 + rng.below(12),
    })

    for _ in 0..rng.below(3) {
      history.extensions.push(Extension { timer: clock, stop: random_stop(edit rng) })
    }
  }

  for _ in 0..rng.below(3) { history.leaves.push(random_leave(edit rng)) }
  for day in 0..60 {
    for of in 0..3 {
      for part in 0..part_counts[of] {
        if rng.below(10) == 0 { history.met.push((day, of, part)) }
      }

      if rng.below(6) > 0 { continue }
      var given = List.filled_by(part_counts[of], _ => marks[rng.below(5)])
      if of == 0 and rng.below(3) == 0 { given[rng.below(2)] = "" }
      voided_on = if rng.below(8) == 0 { some(day + rng.below(20)) } else { none }
      history.exams.push(Exam { day, of, marks: given, voided_on })
    }
  }

  for edit each in history.leaves { each.stop.granted = random_grant(edit rng, each.stop) }
  for edit each in history.extensions { each.stop.granted = random_grant(edit rng, each.stop) }
  for _ in 0..[0, 4, 12][rng.below(3)] {
    day = rng.below(70)
    history.add_petition(edit rng, day)
  }

  for _ in 0..[0, 0, 1, 5][rng.below(4)] { history.close_some_days(edit rng) }

  history
}

pub fn History.close_some_days(edit self, edit rng: random.Rng) {
  first = rng.below(70)
  match rng.below(8) {
    0 | 1 => @weekends.push(Weekends {})
    2 => @weekends.push(Weekends { first })
    3 => @weekends.push(Weekends { first, last: first + rng.below(30) })
    else => @holidays.push((first, first + rng.below(8)))
  }
}

// Day 2 is a Saturday.
pub fn History.is_closed(self, day: Int) -> Bool {
  closes_its_weekend = @weekends.any(each => (each.first else day) <= day <= (each.last else day))
  (closes_its_weekend and day % 7 is 2 | 3)
    or @holidays.any(((first, last)) => first <= day <= last)
}

// Adds a random petition, unless that day already has one like it.
pub fn History.add_petition(edit self, edit rng: random.Rng, day: Int) {
  of = rng.below(3)
  match rng.below(if @timers.is_empty() { 3 } else { 7 }) {
    0 => if not @waivers.any(other => other.day == day and other.of == of) {
      parts = [0, 1][..part_counts[of]].filter(_ => rng.below(2) == 0)
      @waivers.push(Waiver { day, of, parts })
    }
    1 | 2 => @allowances.push_unique((day, of))
    else => {
      timer = rng.below(@timers.size)
      if not @deferrals.any(other => other.day == day and other.timer == timer) {
        @deferrals.push(Deferral { day, timer, due: day + 1 + rng.below(30) })
      }
    }
  }
}

pub fn History.drop_petitions_after(edit self, day: Int) {
  @waivers.retain(waiver => waiver.day <= day)
  @allowances.retain(((granted, _)) => granted <= day)
  @deferrals.retain(deferral => deferral.day <= day)
}

fn random_grant(edit rng: random.Rng, stop: Stop) -> Int? {
  if rng.below(2) == 0 { none } else { stop.first - 10 + rng.below(40) }
}

fn random_stop(edit rng: random.Rng, granted: Int? = none) -> Stop {
  first = rng.below(50)
  Stop { first, last: first + rng.below(12), granted }
}

pub fn random_leave(edit rng: random.Rng, granted: Int? = none) -> Leave {
  Leave { kind: rng.below(2), stop: random_stop(edit rng, granted) }
}

// Returns the history with one more leave, or one more extension.
pub fn History.with_a_stop(self, seed: u64, granted: Int? = none) -> History {
  var more = copy self, rng = random.new(~seed)
  if @timers.is_empty() or rng.below(2) == 0 {
    more.leaves.push(random_leave(edit rng, granted))
  } else {
    timer = rng.below(@timers.size)
    more.extensions.push(Extension { timer, stop: random_stop(edit rng, granted) })
  }

  more
}

// The days that a test may report on.
pub type Today = Int where 0 <= it <= 80
