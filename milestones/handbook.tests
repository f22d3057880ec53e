import ./helpers { span }

const sample = """
  leaves medical personal
  faculty ito 2010-01-01..
  faculty ito 2016-07-01.. tenured licensed
  faculty rao 2010-01-01.. outside
  milestone qualifier
    parts statics dynamics
    attempts 2
    needs 3 members
    needs 1 outside member during 2024-09-01..
  milestone proposal
    after qualifier
    needs adviser
  milestone defense
    after proposal
    needs tenured adviser
  candidacy proposal
  """

// Returns the mistake in the sample when these lines are added, counting lines from the first one.
fn mistake_after(extra: Str) -> Text {
  helpers.mistake_in("{sample}\n{extra}", skipped: sample.lines().size)
}

test "a milestone has its parts, attempts and requirements" {
  [qualifier, proposal, defense] = Handbook.read(sample).milestones else panic("there are three")
  expect qualifier.parts == ["statics", "dynamics"] and qualifier.attempt_limit == 2
  expect qualifier.requirements == [
    Requirement { who: :members(3), quality: none },
    Requirement { who: :members(1), quality: "outside", during: span("2024-09-01..") },
  ]

  expect proposal.parts == ["proposal"] and proposal.attempt_limit is none
  expect proposal.requirements == [Requirement { who: :adviser, quality: none }]
  expect defense.requirements == [Requirement { who: :adviser, quality: "tenured" }]
}

test "prerequisites and candidacy include what their milestones depend on" {
  handbook = Handbook.read(sample)
  expect handbook.milestones[2].prerequisites.map(id => Int(id)) == [0, 1]
  expect handbook.candidacy.map(id => Int(id)) == [0, 1]
}

test "a person can have several appointments" {
  expect Handbook.read(sample).faculty["ito"] == [
    Appointment { during: span("2010-01-01.."), qualities: [] },
    Appointment { during: span("2016-07-01.."), qualities: ["tenured", "licensed"] },
  ]
}

test "a mistake is reported with its line" {
  expect mistake_after("milestone defense") == "1: there's already a milestone called defense"
  expect mistake_after("milestone x\n after x") == "2: no milestone called x has been declared"
  expect mistake_after("milestone x\n parts a a") == "2: a is listed twice"
  expect mistake_after("milestone x\n attempts 1\n attempts 2")
    == "3: there's already a line for attempts"
  expect mistake_after("milestone x\n attempts 0")
    == "2: expected a whole number from 1 up, but found 0"
  expect mistake_after("milestone x\n needs 2 adviser").starts_with("2: expected needs")
  expect mistake_after("milestone x\n tries 2").starts_with("2: expected parts")
  expect mistake_after("candidacy defense") == "1: there's already a line for candidacy"
  expect mistake_after("faculty none 2020-01-01..") == "1: nobody can be called none"
  expect mistake_after("faculty kim 2020-02-30..").starts_with("1: expected dates in order")
  expect mistake_after("faculty kim 2020-01-01..\n tenured")
    == "2: a faculty line can't have indented lines below it"
  expect mistake_after("attempts 2").starts_with("1: expected leaves")
}

test "a stray space doesn't turn the end of an appointment into a quality" {
  expect mistake_after("faculty kim 2001-08-15.. 2026-06-30 tenured")
    == "1: expected a quality, but found 2026-06-30 (write one DATES, with no spaces in it)"
}

expect Handbook.read("milestone x") fails Mistake { line: none, .. }

fn clock_from(text: Str) -> ClockTerms { Handbook.read("{sample}\n{text}").clocks[0] }

test "a clock has its own length, pauses and limit on extensions" {
  head = "clock limit 7 years from admission to degree else dismissal"
  plain = ClockTerms {
    name: "limit",
    length: Length { count: 7, unit: :year },
    purpose: :reach(:admission, :degree, :dismissal),
    pauses_for: [],
    extension_limit: 0,
  }

  expect clock_from(head) == plain
  expect clock_from("{head}\n extends freely") == ClockTerms { ..plain, extension_limit: none }
  expect clock_from("{head}\n pauses for medical\n extends by 90 days")
    == ClockTerms { ..plain, pauses_for: ["medical"], extension_limit: 90 }
}

test "a clock can time a goal, a condition, a part or a result" {
  proposal = MilestoneId.at(Handbook.read(sample).milestones, 1)
  expect clock_from("clock c 1 day from proposal to degree else probation").purpose
    == :reach(:milestone(proposal), :degree, :probation)
  expect clock_from("clock c 1 day for conditions of proposal").purpose == :conditions(proposal)
  expect clock_from("clock c 1 day for parts of proposal").purpose == :parts(proposal)
  expect clock_from("clock c 1 day for result of proposal").purpose == :result(proposal, none)
  expect clock_from("clock c 1 day for result of proposal until degree").purpose
    == :result(proposal, :degree)
}

test "a mistake in a clock is reported with its line" {
  head = "clock c 6 months for parts of qualifier"
  expect mistake_after("{head}\n{head}") == "2: there's already a clock called c"
  expect mistake_after("{head}\n pauses for jury") == "2: no leave called jury has been declared"
  expect mistake_after("{head}\n extends by 2 months").starts_with("2: expected pauses")
  expect mistake_after("{head}\n extends by {Int.max_value()} days")
    .starts_with("2: that's too many")
  expect mistake_after(head.replace("months", "terms"))
    == "1: expected days, months or years, but found terms"
  expect mistake_after(head.replace("parts", "all")).starts_with("1: expected from POINT")
  expect mistake_after("clock c 1 day from admission to degree else fine")
    == "1: expected probation or dismissal, but found fine"
  expect mistake_after("milestone degree") == "1: a milestone can't be called degree"
}

test "a clock that could never run is refused" {
  purpose = each(
    "from qualifier to admission else dismissal",
    "from defense to qualifier else dismissal",
    "from proposal to candidacy else dismissal",
    "from candidacy to proposal else dismissal",
    "from degree to degree else dismissal",
    "for result of defense until candidacy",
  )

  expect mistake_after("clock c 1 year {purpose}").starts_with("1: this clock would never run")
  expect Handbook.read(
    "milestone x\nclock c 1 day from admission to candidacy else probation"
  ) fails Mistake { line: 2, .. }
}

test "a clock from the last milestone to the degree is refused, unless another milestone follows" {
  clock = "clock deposit 6 months from defense to degree else dismissal"
  expect mistake_after(clock).starts_with("1: this clock would never run")
  expect mistake_after("{clock}\nmilestone thesis\n after defense") == "accepted"
}

test "closed lines can come anywhere, and can repeat and overlap" {
  text = """
    closed 2026-12-24..2026-12-29
    closed weekends
    {sample}
    closed 2026-12-22
    closed weekends
    closed 2026-12-29..2026-12-30
    """

  closed = Handbook.read(text).closed
  open = [18, 19, 20, 21, 22, 23, 24, 25, 26, 27, 28, 29, 30, 31].filter(
    number => not closed.has(helpers.day("2026-12-{number}"))
  )
  expect open == [18, 21, 23, 31]
}

test "a closed line takes just weekends, or dates that have an end" {
  line = each(
    "closed",
    "closed fridays",
    "closed 2026-12-24..",
    "closed 2026-12-24..2026-12-23",
    "closed weekends 2026-12-25",
    "closed 2026-12-24 2026-12-25",
  )

  expect mistake_after(line).starts_with("1: expected closed weekends, closed DATE or")
}

expect mistake_after("closed 2026-12-24..9999-12-31") == "accepted"

expect mistake_after("closed weekends\n 2026-12-25")
  == "2: a closed line can't have indented lines below it"

test "lines for weekends can repeat, and each closes just those within its dates" {
  text = """
    closed weekends during 2026-12-27..
    {sample}
    closed weekends during 2026-12-05
    closed weekends during 2026-12-13..2026-12-19
    closed weekends during 2026-12-14..2026-12-19
    """

  closed = Handbook.read(text).closed
  expect List
      .filled_by(31, at => at + 1)
      .filter(number => closed.has(helpers.day("2026-11-30") + number))
    == [5, 13, 19, 27]
}

test "closed weekends during takes one span, with its dates in order" {
  expect mistake_after("closed weekends during {each("", "2026-09-01.. 2026-12-31")}")
    == "1: expected closed weekends during DATES"
  expect mistake_after("closed weekends during 2026-09-01..2026-08-01")
    .starts_with("1: expected dates in order")
}

test "a requirement is accepted just when some faculty line has its quality" {
  (above, below) = (each("", "a", "b a"), each("", "b", "c b"))
  quality = each("a", "b", "c", "A", "ito")
  needs = each("{quality} adviser", "2 {quality} members during 2030-01-01..")
  text = """
    faculty ito 2000-01-01..2001-01-01 {above}
    milestone x
    milestone y
      attempts 2
      needs adviser
      needs {needs}
    candidacy x
    faculty {each("ito", "kim")} 2090-01-01.. {below}
    """

  if "{above} {below}".words().has(quality) {
    expect Handbook.read(text).milestones[1].requirements[1].quality == quality
  } else {
    expect Handbook.read(text) fails Mistake { line: 6, .. }
  }
}
