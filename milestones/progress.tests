test "a retake covers just the parts that are owed" {
  var progress = Progress.new(3, 3)
  progress.sit([:passed, :failed, :conditional], 10)
  expect progress.parts == [:passed(10), :owed, :conditional(10)]

  progress.sit([:failed, :passed, :passed], 20)
  expect progress.parts == [:passed(10), :passed(20), :conditional(10)]
  expect progress.attempts_used == 2
}

test "a part that wasn't sat is still owed" {
  var progress = Progress.new(2, 1)
  progress.sit([:passed, none], 10)
  expect progress.owes_a_part() and not progress.has_attempts_left()
}

test "a milestone is passed on the day when its last condition is met" {
  var progress = Progress.new(2, none)
  progress.sit([:conditional, :conditional], 10)
  expect not progress.owes_a_part() and not progress.is_passed()
  expect progress.meet_condition(0, 15) and not progress.is_passed()
  expect not progress.meet_condition(0, 16)
  expect progress.meet_condition(1, 17) and progress.passed_on == 17
}

test "a lost part gives no attempt back, and has no condition to meet" {
  var progress = Progress.new(1, 2)
  progress.sit([:conditional], 10)
  progress.lose(0)
  expect progress.parts == [:owed] and progress.attempts_used == 1
  expect not progress.meet_condition(0, 20)
}
