// What petitions do to a student's whole record.
part of replay

// A report is the same, whatever petitions were granted after its date.
pub proof fn a_later_petition_changes_nothing(
  handbook: Handbook,
  student: Student,
  more: Student,
  today: Day,
) {
  require identical(more, Student { ..student, petitions: more.petitions })
  require identical(
    student.petitions.filter(petition => petition.day <= today),
    more.petitions.filter(petition => petition.day <= today),
  )

  claim if standing_on(handbook, student, today) returns before
      and standing_on(handbook, more, today) returns after {
    identical(before, after)
  }

  if standing_on(handbook, student, today) returns _
      and standing_on(handbook, more, today) returns _ {
    prove identical(student.on_file(today), more.on_file(today))
    prove identical(exam_events(student, today), exam_events(more, today))
    prove identical(events_through(student, today), events_through(more, today))
  }
}
