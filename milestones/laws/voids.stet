// What a void does to a student's whole record.
part of replay

// Striking the voided sittings out of a record changes nothing in the standing but its notes. The
// one exception is that a milestone can't be sat twice in a day, even if that sitting is voided.
pub proof fn voided_sittings_change_nothing(
  handbook: Handbook,
  student: Student,
  struck: Student,
  today: Day,
) {
  require identical(struck, Student { ..student, sittings: struck.sittings })
  require identical(
    struck.sittings.entry_list(),
    student.sittings.entry_list()
      .filter(entry => not (entry.value.voided_on is some(day) and day <= today)),
  )

  claim if standing_on(handbook, student, today) returns one
      and standing_on(handbook, struck, today) returns other {
    identical(one, Standing { ..other, notes: one.notes, milestones: one.milestones })
      and are_alike(one.milestones, other.milestones, student, today)
  }

  if standing_on(handbook, student, today) returns one
      and standing_on(handbook, struck, today) returns other {
    events_are_the_same(student, struck, today)
    start = Ledger.new(handbook, student.admitted, student.changes, today)
    prove identical(start, Ledger.new(handbook, struck.admitted, struck.changes, today))
    (with_voids, without) = (student.on_file(today), struck.on_file(today))
    prove identical(with_voids.time_off, without.time_off)
    end = replay(start, events_through(student, today), with_voids.time_off, today)
    prove identical(end, replay(start, events_through(struck, today), without.time_off, today))
    prove identical(one, standing_of(end.ledger, end.past, with_voids, today))
    prove identical(other, standing_of(end.ledger, end.past, without, today))
    prove identical(one.deadlines, other.deadlines)
    prove identical(one.status, other.status)
    prove every key: (Day, MilestoneId) {
      if struck.sittings.has(key) { student.sittings.has(key) }
    }

    sitting_today_only_closes(end.ledger, with_voids, without, today)
  }
}

proof fn events_are_the_same(student: Student, struck: Student, today: Day) {
  require identical(struck, Student { ..student, sittings: struck.sittings })
  require identical(
    struck.sittings.entry_list(),
    student.sittings.entry_list()
      .filter(entry => not (entry.value.voided_on is some(day) and day <= today)),
  )

  claim if events_through(student, today) returns one
      and events_through(struck, today) returns other {
    identical(one, other)
  }

  filter_all(struck.sittings.entry_list(), entry => entry.value.voided_by(today) is none)
  filter_same(
    student.sittings.entry_list(),
    entry => entry.value.voided_by(today) is none,
    entry => not (entry.value.voided_on is some(day) and day <= today),
  )

  if events_through(student, today) returns _ and events_through(struck, today) returns _ {
    prove identical(exam_events(student, today), exam_events(struck, today))
  }
}

proof fn sitting_today_only_closes(ledger: Ledger, student: Student, struck: Student, today: Day) {
  require identical(student.time_off, struck.time_off)
  require every key: (Day, MilestoneId) {
    if struck.sittings.has(key) { student.sittings.has(key) }
  }

  claim if milestone_standings(ledger, student, today) returns one
      and milestone_standings(ledger, struck, today) returns other {
    are_alike(one, other, student, today)
  }
}

spec fn are_alike(
  one: [MilestoneStanding],
  other: [MilestoneStanding],
  student: Student,
  today: Day,
) -> Bool {
  one.size == other.size and every id: MilestoneId {
    if one.get(Int(id)) is some(each) {
      each == other[Int(id)]
        or (each == MilestoneStanding { ..other[Int(id)], obstacle: :already_sat_today }
          and student.sittings.has((today, id)))
    }
  }
}
