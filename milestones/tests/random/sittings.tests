// Which sittings count, on random histories.
import ./histories { Exam, History, Today, marks, part_counts, random_history }
import ./summaries { replayed, summary }

test "a sitting counts just when its milestone was said to be open, or only a leave was in the way" (
  seed: u64,
  today: Today,
) {
  var history = random_history(seed)
  history.exams.retain(exam => exam.day < today)
  history.met.retain(((day, _, _)) => day < today)
  before = replayed(history, today, seed)

  of = each(0..3)
  history.exams.push(Exam {
    day: today,
    of,
    marks: List.filled(part_counts[of], "pass"),
    voided_on: none,
  })

  after = replayed(history, today, seed)
  used = after.milestones[of].progress.attempts_used - before.milestones[of].progress.attempts_used
  if before.milestones[of].obstacle == :on_leave {
    lacks_adviser = of == 2 and history.retires < today < history.replaced
    expect used == Int(not lacks_adviser)
  } else {
    expect used == Int(summary(before).open.has("m{of}"))
  }
}

test "a sitting of an open milestone counts, whatever else happens on that day" {
  set_time_limit(120s)
  var tried = 0
  for number in 0..1000 {
    (seed, today) = (u64(number), number % 50)
    history = random_history(seed)
    before = replayed(history, today, seed)
    for of, milestone in before.milestones {
      if milestone.obstacle is not none { continue }
      given = List.filled(part_counts[of], marks[number % 5])
      exam = Exam { day: today, of, marks: given, voided_on: none }
      after = replayed(History { ..history, exams: history.exams + [exam] }, today, seed)
      expect after.milestones[of].progress.attempts_used == milestone.progress.attempts_used + 1
      tried += 1
    }
  }

  expect tried > 200
}

test "a voided sitting is as if it had never been held" (seed: u64) {
  history = random_history(seed)
  unvoided = History { ..history, exams: history.exams.filter(exam => exam.voided_on is none) }
  expect summary(replayed(history, 80, seed)) == summary(replayed(unvoided, 80, seed))
}
