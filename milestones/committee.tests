fn appointed(first: Day, last: Day, qualities: List<Text> = []) -> Appointment {
  Appointment { during: Span { first, last }, qualities }
}

// Ito gets tenure on day 50, and Rao retires after day 70.
fn is_met(committee: Committee, requirement: Requirement, day: Day) -> Bool {
  var faculty = Faculty()
  faculty["ito"] = [appointed(0, 100), appointed(50, 100, ["tenured"])]
  faculty["rao"] = [appointed(0, 70, ["tenured", "outside"])]
  faculty["kim"] = [appointed(0, 100)]
  committee.unmet([requirement], faculty, day).is_empty()
}

test "a change holds from its own day until the next one, in whatever order they came" {
  var changes = Changes {}
  changes.advisers[30] = none
  changes.advisers[10] = "ito"
  changes.members[20] = ["kim"]
  changes.members[10] = ["rao", "kim"]
  expect changes.committee_on(9) == Committee { adviser: none, members: [] }
  expect changes.committee_on(10) == Committee { adviser: "ito", members: ["rao", "kim"] }
  expect changes.committee_on(29) == Committee { adviser: "ito", members: ["kim"] }
  expect changes.committee_on(30) == Committee { adviser: none, members: ["kim"] }
}

test "the adviser is a member, and nobody is counted twice" {
  three = Requirement { who: :members(3), quality: none }
  expect is_met(Committee { adviser: "ito", members: ["rao", "kim"] }, three, 60)
  expect not is_met(Committee { adviser: "ito", members: ["ito", "kim", "kim"] }, three, 60)
}

test "a member counts by the appointment held on that date" {
  committee = Committee { adviser: none, members: ["ito", "rao"] }
  two_tenured = Requirement { who: :members(2), quality: "tenured" }
  expect [49, 50, 70, 71].map(day => is_met(committee, two_tenured, day))
    == [false, true, true, false]
}

test "an adviser has to be appointed, and may need a quality" {
  any_adviser = Requirement { who: :adviser, quality: none }
  expect is_met(Committee { adviser: "rao", members: [] }, any_adviser, 70)
  expect not is_met(Committee { adviser: "rao", members: [] }, any_adviser, 71)
  expect not is_met(Committee { adviser: none, members: ["rao"] }, any_adviser, 70)

  tenured = Requirement { who: :adviser, quality: "tenured" }
  expect not is_met(Committee { adviser: "kim", members: ["rao"] }, tenured, 60)
}

test "a requirement applies only while it's in force" {
  outside = Requirement {
    who: :members(1),
    quality: "outside",
    during: Span { first: 20, last: 30 },
  }

  committee = Committee { adviser: "kim", members: [] }
  expect [19, 20, 30, 31].map(day => is_met(committee, outside, day)) == [true, false, false, true]
}
