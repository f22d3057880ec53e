// What petitions do to a student's whole record.
part of replay

// A report is the same, whatever petitions were granted after its date.
pub proof fn a_later_petition_changes_nothing(
  handbook: Handbook,
  student: Student,
  more: Student,
  today: Day,
) {
  require identical(more, Student { ..student, petitions: more.petitions })
  require identical(
    student.petitions.filter(petition => petition.day <= today),
    more.petitions.filter(petition => petition.day <= today),
  )

  claim if standing_on(handbook, student, today) returns before
      and standing_on(handbook, more, today) returns after {
    identical(before, after)
  }

  if standing_on(handbook, student, today) returns _
      and standing_on(handbook, more, today) returns _ {
    prove identical(student.on_file(today), more.on_file(today))
    prove identical(exam_events(student, today), exam_events(more, today))
    prove identical(events_through(student, today), events_through(more, today))
  }
}

// Whatever stops there are, a run is due no sooner for having more deferrals, and never before the
// date that any of them gives.
pub proof fn a_deferral_never_hurts(run: Run, ledger: Ledger, more: Ledger, time_off: TimeOff) {
  require identical(more.handbook, ledger.handbook), Int(run.clock) < ledger.handbook.clocks.size
  require ledger.deferrals.is_prefix_of(more.deferrals)

  claim if deadline_of(run, ledger, time_off) returns before
      and deadline_of(run, more, time_off) returns after {
    is_postponed(before, after) and every each in more.deferrals {
      each.key != run.key() or (after.countdown.due else calendar.last_day) >= each.deferral.due
    }
  }
}

proof fn parts_are_on_record(ledger: Ledger, events: [Event], student: Student, today: Day) {
  require comes_from(ledger, events), identical(ledger.changes, student.changes)
  require every event in events { is_on_record(event, student, today) }

  claim every id: MilestoneId {
    if ledger.progress.get(id) is some(each) {
      every at, part in each.parts {
        if part.sat_on() is some(day) { was_passed(ledger.handbook, student, id, at, day, today) }
      }
    }
  }

  claim every id, each in ledger.progress.items {
    every at, part in each.parts {
      if part is :waived(day) {
        day <= today and was_waived(ledger.handbook, student, id, at, day)
      }
    }
  }
}
