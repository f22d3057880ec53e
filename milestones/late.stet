// Finds the extensions that came too late, which would otherwise leave no sign in a report.
import ./calendar { Day, last_day }
import ./deadlines { Deadline }
import ./handbook { Handbook }
import ./records { Extension }
import ./standing { Lateness, Note }

// The clocks that were running or overdue until this day, when an event or an expiry may have ended
// some of them.
pub data Stretch { deadlines: List<Deadline>, until: Day }

// Returns a note for each deadline that an unused extension was too late for, dated the day when
// the clock ran out. The `current` runs have days that are still to come.
pub fn notes(
  handbook: Handbook,
  extensions: [Extension],
  past: [Stretch],
  current: [Deadline],
) -> List<Note> {
  missed = missed_deadlines(past)
  if missed.is_empty() { return [] }

  var found = List<Note>()
  for extension in extensions.sorted_by(each => (each.clock, each.during.first)) {
    clock = handbook.clocks[extension.clock].name
    if covers_a_day(extension, clock, current, last_day)
        or past.any(stretch => covers_a_day(extension, clock, stretch.deadlines, stretch.until)) {
      continue
    }

    for (name, due) in missed {
      if name == clock and lateness(extension, due) is some(how) {
        remark = standing.Remark.late_extension(extension.during.first, due, how)
        found.push(Note { day: due + 1, subject: clock, remark })
      }
    }
  }

  found
}

// Returns each clock that has run out, with its deadline. Parts that ran out together share one.
fn missed_deadlines(past: [Stretch]) -> Set<(Text, Day)> {
  var missed = Set<(Text, Day)>()
  for stretch in past {
    for each in stretch.deadlines {
      if each.countdown.due is some(due) and due < stretch.until { missed.add((each.clock, due)) }
    }
  }

  missed
}

// Returns true if the extension applies to one of these runs, and covers a day of it up to `until`.
fn covers_a_day(extension: Extension, clock: Str, runs: [Deadline], until: Day) -> Bool {
  runs.any(run => {
    first = max(extension.during.first, run.started + 1)
    run.clock == clock
      and not (run.deferral is some(deferral) and extension.during.first <= deferral.on)
      and lateness(extension, run.countdown.due else last_day) is none
      and first <= min(extension.during.last, min(run.rank(), until))
  })
}

fn lateness(extension: Extension, due: Day) -> Lateness? {
  if extension.during.first > due + 1 { return :began }
  if extension.granted is some(day) and day > due { :granted } else { none }
}
