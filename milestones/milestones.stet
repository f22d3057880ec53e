// Replays doctoral students' exams, leaves and committee changes into their candidacy standing.
//
//     department = milestones.Department.read(handbook_text, records_text)
//     for standing in department.standings(today) { Console.print(milestones.text(standing)) }
//
// README.md describes the two texts. A Standing counts days as `time.Date.day_number` does.

pub module

import time
import ./calendar
import ./committee
import ./deadlines
import ./handbook { Handbook }
import ./progress
import ./records { Student }
import ./replay
import ./report
import ./standing
import ./stops

pub type Count = calendar.Count

// A standing, and the types that it's made of.
pub type Standing = standing.Standing
pub type Status = standing.Status
pub type Cause = standing.Cause
pub type Leave = records.Leave
pub type Span = calendar.Span
pub type MilestoneStanding = standing.MilestoneStanding
pub type MilestoneId = handbook.MilestoneId
pub type Progress = progress.Progress
pub type Part = progress.Part
pub type Obstacle = standing.Obstacle
pub type Requirement = committee.Requirement
pub type Who = committee.Who
pub type Deadline = deadlines.Deadline
pub type Deferral = deadlines.Deferral
pub type ClockId = handbook.ClockId
pub type Stake = deadlines.Stake
pub type Penalty = handbook.Penalty
pub type Countdown = stops.Countdown
pub type Note = standing.Note
pub type Remark = standing.Remark
pub type Lateness = standing.Lateness
pub type Request = records.Request
pub type Outcome = standing.Outcome

// The records refer to the handbook that they were read with, so the two are kept together.
pub type Department { handbook: Handbook, students: List<Student> }

pub type Source = handbook | records

// The first mistake in the input. It has no line number if it's about something that's missing.
pub data InputError { source: Source, line: Int?, message: Text }

pub fn Department.read(handbook_text: Str, records_text: Str) -> Department fails InputError {
  rules = Handbook.read(handbook_text) catch e {
    fail InputError { source: :handbook, line: e.line, message: e.message }
  }

  students = records.read_students(records_text, rules) catch e {
    fail InputError { source: :records, line: e.line, message: e.message }
  }

  Department { handbook: rules, students }
}

// Returns each student's standing on a date, in the order of the records. Later exams, voids,
// petitions, committee changes and grants are left out, but a stop that's on file and still to come
// moves deadlines.
pub fn Department.standings(self, on: time.Date) -> List<Standing> {
  @students.map(student => replay.standing_on(@handbook, student, on.day_number()))
}

// Returns the lines that the command prints for one student.
pub fn text(of: Standing) -> Text { report.text(of) }
