// Counts down a clock that starts on day 0, and allows 100 days.
fn hundred_days(
  leaves: [(Int, Int)],
  extensions: [(Int, Int)],
  limit: Size? = none,
  closed: ClosedDays = ClosedDays {},
) -> Countdown {
  Stops {
    leaves: spans(leaves),
    extensions: spans(extensions),
    extension_limit: limit,
  }.count_to_open_day(0, 100, closed)
}

fn spans(pairs: [(Int, Int)]) -> List<Span> { pairs.map(((first, last)) => Span { first, last }) }

expect hundred_days([], []) == Countdown { due: 100 }

test "overlapping leaves and extensions stop a clock only once" {
  expect hundred_days([(11, 30), (21, 40), (11, 30)], []) == Countdown { due: 130, leave_days: 30 }
  expect hundred_days([], [(21, 40), (11, 30)]) == Countdown { due: 130, extension_days: 30 }
  expect hundred_days([(11, 30)], [(21, 40)])
    == Countdown { due: 130, leave_days: 20, extension_days: 10 }
}

test "only the days after the start can stop a clock" {
  expect hundred_days([(-50, 0)], []) == Countdown { due: 100 }
  expect hundred_days([(-50, 5)], []) == Countdown { due: 105, leave_days: 5 }
}

test "a stop has to begin by the day after the deadline, as other stops have moved it" {
  expect hundred_days([(102, 110)], []).due == 100
  expect hundred_days([(101, 110)], []).due == 110
  expect hundred_days([(100, 109)], []).due == 110
  expect hundred_days([(105, 114)], [(1, 5)]).due == 115
}

test "a deadline moves through the stopped days that follow it, as far as a gap or the limit" {
  expect hundred_days([(111, 120), (132, 140)], [(121, 130), (101, 110)])
    == Countdown { due: 130, leave_days: 10, extension_days: 20 }
  expect hundred_days([(111, 120)], [(101, 110)], 9)
    == Countdown { due: 109, extension_days: 9, refused_days: 1 }
  expect hundred_days([(111, 120)], [(101, 110)], 10)
    == Countdown { due: 120, leave_days: 10, extension_days: 10 }
}

test "extensions stop at their limit, and days of leave don't use it up" {
  expect hundred_days([], [(1, 50)], 30)
    == Countdown { due: 130, extension_days: 30, refused_days: 20 }
  expect hundred_days([(1, 20)], [(1, 50)], 30)
    == Countdown { due: 150, leave_days: 20, extension_days: 30 }
}

test "a stop with no end leaves no deadline, unless it has a limit" {
  expect hundred_days([(50, last_day)], []).due is none
  expect hundred_days([], [(50, last_day)], 30).due == 130
  expect hundred_days([(100, last_day - 1)], []).due == last_day
  expect hundred_days([(101, last_day)], []).due is none
  expect hundred_days([], [(101, last_day)]).due is none
  expect hundred_days([], [(101, last_day)], 30).due == 130
}

type Small = Int where 0 <= it <= 40

test "agrees with counting one day at a time" (
  leaves: List<(Small, Small)>,
  extensions: List<(Small, Small)>,
  limit: Small?,
) {
  leave_spans = leaves.map(((at, days)) => (4 * at - 10, 4 * at - 10 + days))
  extension_spans = extensions.map(((at, days)) => (4 * at - 10, 4 * at - 10 + days))

  var expected = Countdown { due: none }, today = 0, ticks = 0
  while ticks <= 100 {
    today += 1
    if leave_spans.any(((first, last)) => first <= today <= last) {
      expected.leave_days += 1
    } else if not extension_spans.any(((first, last)) => first <= today <= last) {
      ticks += 1
    } else if limit is some(most) and expected.extension_days == most {
      expected.refused_days += 1
      ticks += 1
    } else {
      expected.extension_days += 1
    }
  }

  expected.due = today - 1
  expect hundred_days(leave_spans, extension_spans, limit) == expected
}

// Day 100 is a Saturday.
const weekends = ClosedDays { weekends: [calendar.always] }

test "a deadline moves off a closed day once its stops have been counted" {
  expect hundred_days([], [], closed: weekends) == Countdown { due: 102, moved_from: 100 }
  expect hundred_days([(1, 3)], [], closed: weekends) == Countdown { due: 103, leave_days: 3 }
  expect hundred_days([], [(1, 50)], 8, weekends)
    == Countdown { due: 109, extension_days: 8, refused_days: 42, moved_from: 108 }

  holidays = ClosedDays {
    weekends: [calendar.always],
    spans: spans([(109, 109), (103, 106), (102, 104)]),
  }

  expect hundred_days([], [], closed: holidays) == Countdown { due: 110, moved_from: 100 }
}

test "a moved deadline goes on through the stopped days that follow it, and may move again" {
  expect hundred_days([(104, 110)], [], closed: weekends).due == 102
  expect hundred_days([(102, 102)], [], closed: weekends).due == 102
  expect hundred_days([(102, 105)], [], closed: weekends).due == 105
  expect hundred_days([(103, 107)], [(110, 111)], closed: weekends)
    == Countdown { due: 111, leave_days: 5, extension_days: 2, moved_from: 100 }
}

test "the days of a move use up the limit, so an earlier extension brings no deadline closer" {
  expect hundred_days([], [(103, 150)], 10, weekends)
    == Countdown { due: 110, extension_days: 8, refused_days: 1, moved_from: 100 }
  expect hundred_days([], [(1, each(1..=10)), (103, 150)], 10, weekends).due == 110
}

test "a deadline that's moved past the calendar's end has no date" {
  expect hundred_days([], [], closed: ClosedDays { spans: spans([(100, last_day - 1)]) }).due
    == last_day
  expect hundred_days([], [], closed: ClosedDays { spans: spans([(100, last_day)]) })
    == Countdown { due: none, moved_from: 100 }
  expect hundred_days([(103, last_day)], [], closed: weekends).due is none
  expect hundred_days([], [(103, last_day)], closed: weekends).due is none
}

type Few = Int where 0 <= it <= 5

// These are short and near the deadline, so that moves and stops often meet.
fn near_the_end(pairs: [(Small, Few)]) -> List<(Int, Int)> {
  pairs.first_items(4).map(((at, days)) => (95 + at / 2, 95 + at / 2 + days))
}

test "agrees with moving one day at a time" (
  leaves: List<(Small, Few)>,
  extensions: List<(Small, Few)>,
  holidays: List<(Small, Few)>,
  limit: Few?,
) {
  (off, extended, shut) = (near_the_end(leaves), near_the_end(extensions), near_the_end(holidays))
  closes_weekends = each(true, false)
  closed = ClosedDays {
    weekends: if closes_weekends { [calendar.always] } else { [] },
    spans: spans(shut),
  }

  var expected = Countdown { due: none }, today = 0, ticks = 0, moved = 0
  while expected.due is none {
    was_closed = (closes_weekends and today % 7 is 2 | 3) or shut.any(x => x.0 <= today <= x.1)
    today += 1
    is_extended = extended.any(x => x.0 <= today <= x.1)
    if off.any(x => x.0 <= today <= x.1) {
      expected.leave_days += 1
    } else if is_extended and (limit else 1000) > expected.extension_days + moved {
      expected.extension_days += 1
    } else {
      expected.refused_days += Int(is_extended)
      if ticks < 100 {
        ticks += 1
      } else if was_closed {
        moved += 1
        expected.moved_from = expected.moved_from else (today - 1)
      } else {
        expected.due = today - 1
      }
    }
  }

  expect hundred_days(off, extended, limit, closed) == expected
}
