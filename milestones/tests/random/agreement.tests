// Compares the library with the model. The two share only the text of a random history.
import milestones
import random
import ./histories { Today, random_history, random_leave }
import ./model { modeled }
import ./summaries { replayed, summary }

test "agrees with the model on any history" (seed: u64, today: Today) {
  history = random_history(seed)
  expect summary(replayed(history, today, seed)) == modeled(history, today)
}

test "agrees with the model on histories that reach every status" {
  set_time_limit(120s)
  var seen = Set<Text>()
  for number in 0..2000 {
    history = random_history(u64(number))
    expected = modeled(history, number % 80)
    standing = replayed(history, number % 80, u64(number))
    expect summary(standing) == expected
    seen.add(expected.status.cut(' ').0)
    if expected.is_on_probation { seen.add("probation") }
    seen.extend(expected.late_extensions.map(((_, _, _, fault)) => "{fault} too late"))
  }

  expect seen == Set.of([
    "applicant",
    "precandidate",
    "candidate",
    "lapsed",
    "complete",
    "dismissed",
    "probation",
    "began too late",
    "granted too late",
  ])
}

test "the controlling deadline warns of dismissal just when missing it would bring one" {
  set_time_limit(120s)
  var causes = Set<Text>()
  for number in 0..2000 {
    (seed, today) = (u64(number), number % 50)
    var history = random_history(seed)
    history.exams.retain(exam => exam.day <= today and (exam.voided_on else today) <= today)
    history.met.retain(((day, _, _)) => day <= today)
    history.drop_petitions_after(today)
    history.leaves.retain(each => each.stop.is_on_file(today))
    history.extensions.retain(each => each.stop.is_on_file(today))
    standing = replayed(history, today, seed)
    deadline = standing.controlling_deadline() else continue

    is_dismissed = modeled(history, deadline.rank() + 1).status.starts_with("dismissed")
    expect milestones.text(standing).lines()[1].contains("dismissal") == is_dismissed
    if is_dismissed {
      causes.add(match deadline.stake {
        :goal(_) => "goal"
        :condition(_, _) => "condition"
        :part(_, _) => "part"
        :result(_) => "result"
      })
    }
  }

  expect causes == Set.of(["goal", "condition", "part"])
}

// Random petitions seldom lift a dismissal, so these come in bunches, for dismissed students.
test "agrees with the model on dismissals that are lifted, even more than once" {
  set_time_limit(120s)
  var lifted = 0, lifted_twice = 0, dismissed_at_once = 0
  for number in 0..3000 {
    seed = u64(number)
    var history = random_history(seed), rng = random.new(~seed), day = 0
    for _ in 0..3 {
      :dismissed(dismissed_on, _) = replayed(history, 80, seed).status else break
      day = max(day, dismissed_on) + rng.below(25)
      for _ in 0..6 { history.add_petition(edit rng, day) }
      for today in [day, day + rng.below(30)] {
        standing = replayed(history, today, seed)
        expected = modeled(history, today)
        expect summary(standing) == expected
        lifted += Int(expected.lifted.size >= 1)
        lifted_twice += Int(expected.lifted.size >= 2)
        if standing.status is :dismissed(on, _) and expected.lifted.any(each => each.0 > on) {
          dismissed_at_once += 1
        }
      }
    }
  }

  expect lifted > 500 and lifted_twice > 100 and dismissed_at_once > 100
}

// Random histories have few leaves, so these have more, which are often granted long afterward.
// Half have few exams, so that the student is left on probation and not out of attempts.
test "agrees with the model on leaves that were granted too late, whatever the order of the lines" {
  set_time_limit(120s)
  var named = 0, on_probation = 0
  for number in 0..1500 {
    (seed, today) = (u64(number), 40 + number % 40)
    var history = random_history(seed), rng = random.new(~seed)
    if number % 2 == 0 { history.exams.retain(_ => rng.below(8) == 0) }
    for _ in 0..4 {
      var leave = random_leave(edit rng)
      leave.stop.granted = rng.below(80)
      history.leaves.push(leave)
    }

    standing = replayed(history, today, seed)
    expected = modeled(history, today)
    expect summary(standing) == expected and standing.notes == replayed(history, today, ~seed).notes
    named += expected.late_leaves.size
    on_probation += Int(expected.is_on_probation and not expected.late_leaves.is_empty())
  }

  expect named > 200 and on_probation > 10
}
