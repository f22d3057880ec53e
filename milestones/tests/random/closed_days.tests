// Where a deadline may fall when days are closed, on random histories.
import milestones
import random
import ./histories { Extension, History, Leave, Stop, Weekends, is_on_leave, random_history }
import ./model { modeled }
import ./summaries { replayed, summary, timer_of }

// Random stops seldom meet a move, so these begin around one.
fn History.stop_around(edit self, edit rng: random.Rng, deadline: milestones.Deadline) {
  from = deadline.countdown.moved_from else return
  first = from + 1 + rng.below(deadline.rank() - from + 2)
  stop = Stop { first, last: first + rng.below(12) }
  kind = rng.below(2)
  if rng.below(2) == 0 {
    @leaves.push(Leave { kind, stop })
  } else {
    @extensions.push(Extension { timer: timer_of(deadline), stop })
  }
}

test "no deadline falls on a closed day, and no clock runs out during a leave that it pauses for" {
  set_time_limit(120s)
  var moved = 0, moved_into_a_stop = 0
  for number in 0..4000 {
    (seed, today) = (u64(number), number % 50)
    var history = random_history(seed), rng = random.new(~seed)
    for _ in 0..4 { history.close_some_days(edit rng) }
    for deadline in replayed(history, today, seed).deadlines {
      history.stop_around(edit rng, deadline)
    }

    standing = replayed(history, today, seed)
    expect summary(standing) == modeled(history, today)

    expired = standing.notes.filter_map(note => if note.remark is :expired(each) {
      some(each)
    } else {
      none
    })

    for deadline in standing.deadlines + expired {
      due = deadline.rank()
      timer = history.timers[timer_of(deadline)]
      leaves = history.leaves.filter(each => each.stop.is_on_file(min(due, today)))
      expect not history.is_closed(due) and not is_on_leave(leaves, due + 1, timer.pauses)
      if deadline.countdown.moved_from is not none {
        moved += 1
        moved_into_a_stop += Int(is_on_leave(leaves, due, timer.pauses))
      }
    }
  }

  expect moved > 500 and moved_into_a_stop > 10
}

test "a deadline on a weekend is moved just when some line closes that day" {
  set_time_limit(120s)
  var moved = 0, left = 0
  for number in 0..2000 {
    (seed, today) = (u64(number), number % 20)
    var history = random_history(seed), rng = random.new(~seed)
    history.weekends.retain(each => each.first is not none)
    for _ in 0..3 {
      first = rng.below(40)
      history.weekends.push(Weekends { first, last: first + rng.below(15) })
    }

    for deadline in replayed(history, today, seed).deadlines {
      expect not history.is_closed(deadline.rank())
      left += Int(deadline.rank() % 7 is 2 | 3)
      if deadline.countdown.moved_from is some(day) {
        expect history.is_closed(day)
        moved += Int(day % 7 is 2 | 3)
      }
    }
  }

  expect moved > 30 and left > 30
}
