// Counts down a clock that starts on day 0, and allows 100 days.
fn hundred_days(leaves: [(Int, Int)], extensions: [(Int, Int)], limit: Size? = none) -> Countdown {
  Stops {
    leaves: leaves.map(((first, last)) => Span { first, last }),
    extensions: extensions.map(((first, last)) => Span { first, last }),
    extension_limit: limit,
  }.count_down(0, 100)
}

expect hundred_days([], []) == Countdown { due: 100 }

test "overlapping leaves and extensions stop a clock only once" {
  expect hundred_days([(11, 30), (21, 40), (11, 30)], []) == Countdown { due: 130, leave_days: 30 }
  expect hundred_days([], [(21, 40), (11, 30)]) == Countdown { due: 130, extension_days: 30 }
  expect hundred_days([(11, 30)], [(21, 40)])
    == Countdown { due: 130, leave_days: 20, extension_days: 10 }
}

test "only the days after the start can stop a clock" {
  expect hundred_days([(-50, 0)], []) == Countdown { due: 100 }
  expect hundred_days([(-50, 5)], []) == Countdown { due: 105, leave_days: 5 }
}

test "a stop has to begin by the day after the deadline, as other stops have moved it" {
  expect hundred_days([(102, 110)], []).due == 100
  expect hundred_days([(101, 110)], []).due == 110
  expect hundred_days([(100, 109)], []).due == 110
  expect hundred_days([(105, 114)], [(1, 5)]).due == 115
}

test "a deadline moves through the stopped days that follow it, as far as a gap or the limit" {
  expect hundred_days([(111, 120), (132, 140)], [(121, 130), (101, 110)])
    == Countdown { due: 130, leave_days: 10, extension_days: 20 }
  expect hundred_days([(111, 120)], [(101, 110)], 9)
    == Countdown { due: 109, extension_days: 9, refused_days: 1 }
  expect hundred_days([(111, 120)], [(101, 110)], 10)
    == Countdown { due: 120, leave_days: 10, extension_days: 10 }
}

test "extensions stop at their limit, and days of leave don't use it up" {
  expect hundred_days([], [(1, 50)], 30)
    == Countdown { due: 130, extension_days: 30, refused_days: 20 }
  expect hundred_days([(1, 20)], [(1, 50)], 30)
    == Countdown { due: 150, leave_days: 20, extension_days: 30 }
}

test "a stop with no end leaves no deadline, unless it has a limit" {
  expect hundred_days([(50, last_day)], []).due is none
  expect hundred_days([], [(50, last_day)], 30).due == 130
  expect hundred_days([(100, last_day - 1)], []).due == last_day
  expect hundred_days([(101, last_day)], []).due is none
  expect hundred_days([], [(101, last_day)]).due is none
  expect hundred_days([], [(101, last_day)], 30).due == 130
}

type Small = Int where 0 <= it <= 40

test "agrees with counting one day at a time" (
  leaves: List<(Small, Small)>,
  extensions: List<(Small, Small)>,
  limit: Small?,
) {
  leave_spans = leaves.map(((at, days)) => (4 * at - 10, 4 * at - 10 + days))
  extension_spans = extensions.map(((at, days)) => (4 * at - 10, 4 * at - 10 + days))

  var expected = Countdown { due: none }, today = 0, ticks = 0
  while ticks <= 100 {
    today += 1
    if leave_spans.any(((first, last)) => first <= today <= last) {
      expected.leave_days += 1
    } else if not extension_spans.any(((first, last)) => first <= today <= last) {
      ticks += 1
    } else if limit is some(most) and expected.extension_days == most {
      expected.refused_days += 1
      ticks += 1
    } else {
      expected.extension_days += 1
    }
  }

  expected.due = today - 1
  expect hundred_days(leave_spans, extension_spans, limit) == expected
}
