// What a petition changes and what it leaves alone, on random histories.
import milestones { Standing }
import random
import ./histories { Deferral, History, random_history }
import ./model { modeled }
import ./summaries { petition_in, replayed, summary, timer_of }

// Returns what was said of each exam or condition before that day that didn't count in full.
fn uncounted_before(standing: Standing, day: Int) -> List<milestones.Note> {
  standing.notes.filter(note => {
    note.day < day
      and note.remark is :not_counted(_)
        | :nothing_owed_was_sat
        | :mark_ignored
        | :no_open_condition
  })
}

test "a petition changes no earlier report, and never whether an earlier exam counted" {
  set_time_limit(120s)
  var changed = 0, lifted = 0
  for number in 0..2000 {
    (seed, granted) = (u64(number), number % 60)
    history = random_history(seed)
    var more = copy history, rng = random.new(~seed)
    for _ in 0..3 { more.add_petition(edit rng, granted) }
    expect replayed(more, granted - 1, seed) == replayed(history, granted - 1, seed)

    today = granted + rng.below(30)
    (before, after) = (replayed(history, today, seed), replayed(more, today, seed))
    expect uncounted_before(after, granted) == uncounted_before(before, granted)
    changed += Int(after.status != before.status)
    lifted += Int(summary(after).lifted != summary(before).lifted)
  }

  expect changed > 100 and lifted > 100
}

test "a petition that doesn't count changes nothing but its own note" {
  set_time_limit(120s)
  var kinds = Set<Text>()
  for number in 0..2000 {
    (seed, granted) = (u64(number), number % 60)
    history = random_history(seed)
    var more = copy history, rng = random.new(~seed)
    more.add_petition(edit rng, granted)

    today = granted + rng.below(30)
    (before, after) = (replayed(history, today, seed), replayed(more, today, seed))
    [note] = after.notes.filter(
      each => petition_in(each) is not none and not before.notes.has(each)
    ) else continue
    some((_, _, did)) = petition_in(note) else continue
    if did.has(' ') { continue }

    expect before == Standing { ..after, notes: after.notes.filter(each => each != note) }
    kinds.add(did)
  }

  expect kinds.size == 3
}

// Random deferrals seldom meet the start of a run, so these are granted at exams and waivers.
test "a deferral reaches every run of its clock that's going at the end of its date" {
  set_time_limit(120s)
  var started_that_day = 0
  for number in 0..1500 {
    seed = u64(number)
    var history = History { ..random_history(seed), deferrals: [] }, rng = random.new(~seed)
    days = Set.of(history.exams.map(each => each.day) + history.waivers.map(each => each.day))
    for day in days {
      for timer in 0..history.timers.size {
        due = day + 1 + rng.below(30)
        if rng.below(4) == 0 { history.deferrals.push(Deferral { day, timer, due }) }
      }
    }

    today = rng.below(50)
    standing = replayed(history, today, seed)
    for deadline in standing.deadlines {
      for deferral in history.deferrals.filter(each => each.timer == timer_of(deadline)) {
        if deadline.started <= deferral.day <= today { expect deadline.rank() >= deferral.due }
        started_that_day += Int(deadline.started == deferral.day)
      }
    }

    expect summary(standing) == modeled(history, today)
  }

  expect started_that_day > 50
}
