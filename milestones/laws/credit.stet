// Why each part that a student has earned comes from a proper exam or a waiver in their record.
part of replay

proof fn parts_are_on_record(ledger: Ledger, events: [Event], student: Student, today: Day) {
  require comes_from(ledger, events), identical(ledger.changes, student.changes)
  require every event in events { is_on_record(event, student, today) }

  claim every id: MilestoneId {
    if ledger.progress.get(id) is some(each) {
      every at, part in each.parts {
        if part.sat_on() is some(day) { was_passed(ledger.handbook, student, id, at, day, today) }
      }
    }
  }

  claim every id, each in ledger.progress.items {
    every at, part in each.parts {
      if part is :waived(day) {
        day <= today and was_waived(ledger.handbook, student, id, at, day)
      }
    }
  }
}
