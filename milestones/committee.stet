// Who was on a student's committee on a date, and whether that met a milestone's requirements.
import ./calendar { Count, Day, Span }

// A time on the faculty. The coordinator makes up the qualities, such as tenured or outside.
pub data Appointment { during: Span, qualities: List<Text> }

pub type Faculty = Map<Text, List<Appointment>>

pub type Who = adviser | members(Count)

// Asks for an adviser, or for some number of members, at each exam in the span.
pub data Requirement { who: Who, quality: Text?, during: Span = calendar.always }

// The adviser is a member too, whether or not `members` says so.
pub data Committee { adviser: Text?, members: List<Text> }

// Each change holds from the start of its day until the next change.
pub data Changes { advisers: Map<Day, Text?> = Map(), members: Map<Day, List<Text>> = Map() }

pub fn Changes.committee_on(self, day: Day) -> Committee {
  // The committee is the one from the last change up to that day, so later changes don't affect it.
  claim every changed, name in @advisers {
    if is_last_change(@advisers.keys(), changed, day) { result.adviser == name }
  }

  claim every changed, names in @members {
    if is_last_change(@members.keys(), changed, day) { result.members == names }
  }

  claim if @advisers.keys().all(changed => changed > day) { result.adviser is none }
  claim if @members.keys().all(changed => changed > day) { result.members.is_empty() }

  Committee {
    adviser: if latest(@advisers.keys(), day) is some(changed) { @advisers[changed] } else { none },
    members: if latest(@members.keys(), day) is some(changed) { @members[changed] } else { [] },
  }
}

// Returns the last of the days that isn't after `day`.
fn latest(days: [Day], day: Day) -> Day? {
  claim if result is some(found) { days.has(found) and found <= day }
  claim every other in days {
    if other <= day { result is some(found) and other <= found }
  }

  days.filter(each => each <= day).max()
}

// Returns the requirements that the committee didn't meet on that day.
pub fn Committee.unmet(
  self,
  requirements: [Requirement],
  faculty: Faculty,
  day: Day,
) -> List<Requirement> {
  claim result.is_empty() == @meets_all(requirements, faculty, day)
  claim every each in result { requirements.has(each) }

  requirements.filter(each => each.during.has(day) and not @meets(each, faculty, day))
}

fn Committee.meets(self, requirement: Requirement, faculty: Faculty, day: Day) -> Bool {
  match requirement.who {
    :adviser => @adviser is some(name) and qualifies(faculty, name, requirement.quality, day)
    :members(count) => {
      // Going through the faculty counts each person once, however often they're listed.
      seated = faculty.keys().count(name => {
        @seats(name) and qualifies(faculty, name, requirement.quality, day)
      })

      seated >= count
    }
  }
}

fn Committee.seats(self, name: Text) -> Bool { @adviser == name or @members.has(name) }

fn qualifies(faculty: Faculty, name: Text, quality: Text?, day: Day) -> Bool {
  appointments = faculty.get(name) else return false
  appointments.any(appointment => {
    appointment.during.has(day) and appointment.qualities.has(quality else return true)
  })
}

spec fn is_last_change(days: [Day], changed: Day, day: Day) -> Bool {
  changed <= day and every other in days { other <= changed or day < other }
}

// What the claims mean by a committee that met the requirements on a date.
pub spec fn Committee.meets_all(
  self,
  requirements: [Requirement],
  faculty: Faculty,
  day: Day,
) -> Bool {
  every requirement in requirements {
    if requirement.during.first <= day <= requirement.during.last {
      match requirement.who {
        :adviser =>
          @adviser is some(name) and was_appointed(faculty, name, requirement.quality, day)
        :members(count) => count <= faculty.keys().count(name => {
          (@adviser == name or @members.has(name))
            and was_appointed(faculty, name, requirement.quality, day)
        })
      }
    }
  }
}

spec fn was_appointed(faculty: Faculty, name: Text, quality: Text?, day: Day) -> Bool {
  faculty.get(name) is some(appointments) and any appointment in appointments {
    appointment.during.first <= day <= appointment.during.last
      and if quality is some(wanted) { appointment.qualities.has(wanted) } else { true }
  }
}

// It asks for no quality, or for one that some appointment has, whatever its dates.
internal spec fn Requirement.has_known_quality(self, faculty: Faculty) -> Bool {
  wanted = @quality else return true
  any _, appointments in faculty {
    any appointment in appointments { appointment.qualities.has(wanted) }
  }
}
