// Finds the stops that came too late, which would otherwise leave no sign in a report.
import ./calendar { Day, Span, last_day }
import ./deadlines { Deadline }
import ./handbook { Handbook }
import ./records { Extension, Leave, TimeOff }
import ./standing { Lateness, Note, Remark }

// The clocks that were running or overdue until this day, when an event or an expiry may have ended
// some of them.
pub data Stretch { deadlines: List<Deadline>, until: Day }

// A deadline that a clock ran out on. The count that held began on the day after `counted_from`.
data Missed { clock: Str, due: Day, counted_from: Day }

fn Missed.note(self, take remark: Remark) -> Note {
  Note { day: @due + 1, subject: @clock, remark }
}

// Returns a note for each deadline that a leave or an unused extension was too late for, dated the
// day when the clock ran out. The `current` runs have days that are still to come.
pub fn notes(
  handbook: Handbook,
  time_off: TimeOff,
  past: [Stretch],
  current: [Deadline],
) -> List<Note> {
  missed = missed_deadlines(past)
  if missed.is_empty() { return [] }

  unused = time_off.extensions.filter(each => not is_used(each, handbook, past, current))
  extension_notes(handbook, unused, missed) + leave_notes(handbook, time_off.leaves, missed)
}

fn extension_notes(handbook: Handbook, extensions: [Extension], missed: [Missed]) -> List<Note> {
  var found = List<Note>()
  for extension in extensions.sorted_by(each => (each.clock, each.during.first)) {
    clock = handbook.clocks[extension.clock].name
    for deadline in missed {
      if deadline.clock != clock { continue }
      how = lateness(extension.during, extension.granted, deadline.due) else continue
      found.push(deadline.note(:late_extension(extension.during.first, deadline.due, how)))
    }
  }

  found
}

// Unlike an extension, a leave is named even if it moved another deadline.
fn leave_notes(handbook: Handbook, leaves: [Leave], missed: [Missed]) -> List<Note> {
  var found = List<Note>()
  for deadline in missed {
    late = leaves.filter(leave => {
      lateness(leave.during, leave.granted, deadline.due) == :granted
        and leave.during.last > deadline.counted_from
        and handbook.clocks.any(
          terms => terms.name == deadline.clock and terms.pauses_for.has(leave.kind)
        )
    })

    for leave in late.sorted_by(each => (each.during.first, each.kind[..])) {
      found.push(deadline.note(:late_leave(leave.kind, leave.during.first, deadline.due)))
    }
  }

  found
}

// Parts that ran out together share one entry, which is counted from the earliest of their days.
fn missed_deadlines(past: [Stretch]) -> List<Missed> {
  var found = Map<(Str, Day), Missed>()
  for stretch in past {
    for each in stretch.deadlines {
      if each.countdown.due is some(due) and due < stretch.until {
        counted_from = each.deferral?.on else each.started
        edit missed =
          found.get_or_insert((each.clock, due), Missed { clock: each.clock, due, counted_from })
        missed.counted_from = min(missed.counted_from, counted_from)
      }
    }
  }

  found.values()
}

fn is_used(extension: Extension, handbook: Handbook, past: [Stretch], current: [Deadline]) -> Bool {
  clock = handbook.clocks[extension.clock].name
  covers_a_day(extension, clock, current, last_day)
    or past.any(stretch => covers_a_day(extension, clock, stretch.deadlines, stretch.until))
}

// Returns true if the extension applies to one of these runs, and covers a day of it up to `until`.
fn covers_a_day(extension: Extension, clock: Str, runs: [Deadline], until: Day) -> Bool {
  runs.any(run => {
    first = max(extension.during.first, run.started + 1)
    run.clock == clock
      and not (run.deferral is some(deferral) and extension.during.first <= deferral.on)
      and lateness(extension.during, extension.granted, run.countdown.due else last_day) is none
      and first <= min(extension.during.last, min(run.rank(), until))
  })
}

fn lateness(during: Span, granted: Day?, due: Day) -> Lateness? {
  if during.first > due + 1 { return :began }
  if granted is some(day) and day > due { :granted } else { none }
}
