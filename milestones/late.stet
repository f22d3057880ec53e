// Finds the stops that came too late, which would otherwise leave no sign in a report.
import ./calendar { Day, Span, last_day }
import ./deadlines { Deadline }
import ./handbook { Handbook }
import ./records { Extension, Leave, TimeOff }
import ./standing { Lateness, Note }

// The clocks that were running or overdue until this day, when an event or an expiry may have ended
// some of them.
pub data Stretch { deadlines: List<Deadline>, until: Day }

// Each clock that has run out and its deadline, with the day that it was counted from.
type Missed = Map<(Text, Day), Day>

// Returns a note for each deadline that a leave or an unused extension was too late for, dated the
// day when the clock ran out. The `current` runs have days that are still to come.
pub fn notes(
  handbook: Handbook,
  time_off: TimeOff,
  past: [Stretch],
  current: [Deadline],
) -> List<Note> {
  missed = missed_deadlines(past)
  if missed.is_empty() { return [] }

  var found = List<Note>()
  for extension in time_off.extensions.sorted_by(each => (each.clock, each.during.first)) {
    clock = handbook.clocks[extension.clock].name
    if covers_a_day(extension, clock, current, last_day)
        or past.any(stretch => covers_a_day(extension, clock, stretch.deadlines, stretch.until)) {
      continue
    }

    for (name, due), _ in missed {
      if name == clock and lateness(extension.during, extension.granted, due) is some(how) {
        remark = standing.Remark.late_extension(extension.during.first, due, how)
        found.push(Note { day: due + 1, subject: clock, remark })
      }
    }
  }

  found + leave_notes(handbook, time_off.leaves, missed)
}

// Unlike an extension, a leave is named even if it moved another deadline.
fn leave_notes(handbook: Handbook, leaves: [Leave], missed: Missed) -> List<Note> {
  var found = List<Note>()
  for (clock, due), counted_from in missed {
    late = leaves.filter(leave => {
      lateness(leave.during, leave.granted, due) == :granted
        and leave.during.last > counted_from
        and handbook.clocks.any(terms => terms.name == clock and terms.pauses_for.has(leave.kind))
    })

    for leave in late.sorted_by(each => (each.during.first, each.kind[..])) {
      remark = standing.Remark.late_leave(leave.kind, leave.during.first, due)
      found.push(Note { day: due + 1, subject: clock, remark })
    }
  }

  found
}

// Parts that ran out together share one entry, which is from the earliest of their days.
fn missed_deadlines(past: [Stretch]) -> Missed {
  var missed = Missed()
  for stretch in past {
    for each in stretch.deadlines {
      if each.countdown.due is some(due) and due < stretch.until {
        counted_from = each.deferral?.on else each.started
        edit earliest = missed.get_or_insert((each.clock, due), counted_from)
        earliest = min(earliest, counted_from)
      }
    }
  }

  missed
}

// Returns true if the extension applies to one of these runs, and covers a day of it up to `until`.
fn covers_a_day(extension: Extension, clock: Str, runs: [Deadline], until: Day) -> Bool {
  runs.any(run => {
    first = max(extension.during.first, run.started + 1)
    run.clock == clock
      and not (run.deferral is some(deferral) and extension.during.first <= deferral.on)
      and lateness(extension.during, extension.granted, run.countdown.due else last_day) is none
      and first <= min(extension.during.last, min(run.rank(), until))
  })
}

fn lateness(during: Span, granted: Day?, due: Day) -> Lateness? {
  if during.first > due + 1 { return :began }
  if granted is some(day) and day > due { :granted } else { none }
}
