// When a stop, a closed day or a deferral brings no deadline closer, on random histories.
import milestones { Standing }
import random
import ./histories { Deferral, History, random_history }
import ./summaries { Summary, replayed, summary }

// The notes that only point out a stop are no part of what happened.
fn happened_by(standing: Standing, day: Int) -> List<milestones.Note> {
  standing.notes.filter(
    note => note.day <= day
      and note.remark is not :sat_on_leave | :late_extension(_, _, _) | :late_leave(_, _, _)
  )
}

test "a grant changes nothing that happened before it, and on its day brings no deadline closer" {
  set_time_limit(120s)
  var moved = 0
  for number in 0..1000 {
    (seed, granted) = (u64(number), number % 50)
    history = random_history(seed)
    more = history.with_a_stop(seed, granted)
    expect replayed(more, granted - 1, seed) == replayed(history, granted - 1, seed)
    expect happened_by(replayed(more, 80, seed), granted)
      == happened_by(replayed(history, 80, seed), granted)

    (before, after) = (replayed(history, granted, seed), replayed(more, granted, seed))
    (was, now) = (summary(before), summary(after))
    expect now == Summary {
      ..was,
      open: now.open,
      dues: now.dues,
      deferred: now.deferred,
      moved: now.moved,
      controlling: now.controlling,
      late_extensions: now.late_extensions,
      late_leaves: now.late_leaves,
    }

    expect (now.controlling else granted) >= (was.controlling else granted)
    expect now.dues.size == was.dues.size
    for at, (clock, due) in was.dues { expect now.dues[at].0 == clock and now.dues[at].1 >= due }
    if now.dues != was.dues { moved += 1 }
  }

  expect moved > 25
}

fn has_expiry(standing: Standing) -> Bool { standing.notes.any(note => note.remark is :expired(_)) }

// Checks that the results and the runs are the same, and that none is due sooner. Returns how many
// of the deadlines differ.
fn expect_no_worse(before: Standing, after: Standing) -> Int {
  expect after.status == before.status
  expect after.milestones.map(each => each.progress) == before.milestones.map(each => each.progress)
  expect after.deadlines.size == before.deadlines.size

  var moved = 0
  for later in after.deadlines {
    sooner = same_run(before, later)
    expect sooner is some(each) and each.rank() <= later.rank()
    if sooner != later { moved += 1 }
  }

  moved
}

fn same_run(standing: Standing, deadline: milestones.Deadline) -> milestones.Deadline? {
  standing.deadlines.first_where(
    each => each.clock == deadline.clock and each.stake == deadline.stake
  )
}

test "if nothing has run out, one more stop changes no result and brings no deadline closer" {
  set_time_limit(120s)
  var moved = 0
  for number in 0..2000 {
    (seed, today) = (u64(number), number % 50)
    history = random_history(seed)
    before = replayed(history, today, seed)
    if has_expiry(before) { continue }

    moved += expect_no_worse(before, replayed(history.with_a_stop(seed), today, seed))
  }

  expect moved > 50
}

test "if nothing has run out, closing more days changes no result and brings no deadline closer" {
  set_time_limit(120s)
  var moved = 0
  for number in 0..4000 {
    (seed, today) = (u64(number), number % 50)
    history = random_history(seed)
    before = replayed(history, today, seed)
    if has_expiry(before) { continue }

    var more = copy history, rng = random.new(~seed)
    more.close_some_days(edit rng)
    after = replayed(more, today, seed)
    expect after.milestones == before.milestones
    moved += expect_no_worse(before, after)
  }

  expect moved > 50
}

test "on its day, a deferral brings no deadline closer" {
  set_time_limit(120s)
  var moved = 0
  for number in 0..2000 {
    (seed, today) = (u64(number), number % 40)
    history = random_history(seed)
    var rng = random.new(~seed)
    deferral = Deferral { day: today, timer: rng.below(5), due: today + 1 + rng.below(30) }
    if deferral.timer >= history.timers.size or history.deferrals.any(each => each.day == today) {
      continue
    }

    before = replayed(history, today, seed)
    after = replayed(History { ..history, deferrals: history.deferrals + [deferral] }, today, seed)
    for sooner in before.deadlines {
      later = same_run(after, sooner)
      expect later is some(each) and each.rank() >= sooner.rank()
      if later != sooner { moved += 1 }
    }
  }

  expect moved > 50
}
