// Writes a history as the two texts that the library reads.
import random
import time
import ./histories { History, Stop, admitted }

pub fn date(day: Int) -> time.Date { time.Date.from_day_number(day) }

pub fn handbook(history: History) -> Text {
  var text = """
    leaves k0 k1
    faculty ito {date(0)}..{date(history.retires)}
    faculty rao {date(0)}..
    faculty kim {date(0)}..
    milestone m0
      parts p0 p1
      attempts {history.attempts}
    milestone m1
      parts p0
      after m0
      attempts {history.attempts}
    milestone m2
      parts p0
      after m1
      attempts {history.attempts}
      needs adviser
      needs 2 members
    candidacy m1
    """

  for each in history.weekends {
    text.add("\nclosed weekends")
    if each.first is some(day) { text.add(" during {date(day)}..") }
    if each.last is some(day) { text.add("{date(day)}") }
  }

  for (first, last) in history.holidays { text.add("\nclosed {date(first)}..{date(last)}") }

  for at, timer in history.timers {
    purpose = match timer.kind {
      :probation | :dismissal => "from {timer.from} to {timer.to} else {timer.kind.name}"
      :conditions | :parts => "for {timer.kind.name} of m{timer.of}"
      :result => "for result of m{timer.of} until {timer.to}"
    }

    text.add("\nclock c{at} {timer.days} days {purpose}\n extends by {timer.limit} days")
    if not timer.pauses.is_empty() {
      text.add("\n pauses for {timer.pauses.map(kind => "k{kind}").join(" ")}")
    }
  }

  text
}

fn stop_line(stop: Stop, what: Str) -> Text {
  grant = if stop.granted is some(day) { " granted {date(day)}" } else { "" }
  "{date(stop.first)}..{date(stop.last)} {what}{grant}"
}

// The lines are shuffled, since their order shouldn't matter.
pub fn records(history: History, seed: u64) -> Text {
  var lines: List<Text> = [
    "{date(0)} adviser ito",
    "{date(0)} committee kim",
    "{date(history.replaced)} adviser rao",
  ]
  for each in history.leaves { lines.push(stop_line(each.stop, "leave k{each.kind}")) }
  for each in history.extensions { lines.push(stop_line(each.stop, "extension c{each.timer}")) }
  for (day, of, part) in history.met { lines.push("{date(day)} met m{of} p{part}") }
  for (day, of) in history.allowances { lines.push("{date(day)} allow m{of}") }
  for each in history.deferrals {
    lines.push("{date(each.day)} defer c{each.timer} to {date(each.due)}")
  }

  for waiver in history.waivers {
    parts = waiver.parts.map(part => " p{part}").join("")
    lines.push("{date(waiver.day)} waive m{waiver.of}{parts}")
  }

  for exam in history.exams {
    var line = "{date(exam.day)} exam m{exam.of}"
    for part, mark in exam.marks {
      if mark != "" { line.add(" p{part}={mark}") }
    }

    lines.push(line)
    if exam.voided_on is some(day) { lines.push("{date(day)} void m{exam.of} {date(exam.day)}") }
  }

  var rng = random.new(seed)
  rng.shuffle(edit lines)
  "student A admitted {date(admitted)}\n {lines.join("\n ")}"
}
