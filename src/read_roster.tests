import ./helpers { mistakes_in, shifts_in }

test "a volunteer's lines are gathered, whatever the name's case and spacing" {
  schedule = read_roster("""
    # The night crew

    Zoë  Park: every Friday, 10pm to 6am  # since May
    Ben: every day, noon to 1pm
      ZOË PARK : every Sunday, all day
    """)
  expect schedule.volunteers.map(v => "{v.name} {v.phrases.size}") == ["Zoë Park 2", "Ben 1"]
}

test "an empty file has no volunteers" { expect read_roster("").volunteers.is_empty() }

test "every other Friday, ten at night to six in the morning, except over the holidays" {
  file = """
    the holidays = every December 24 through January 1, 2027-01-16
    Ana: every other Friday starting 2026-12-04, 10pm to 6am, except the Holidays
    """
  expect shifts_in(file, "2026-12-14", "2027-01-31") == [
    "Fri 2026-12-18 22:00 to Sat 2026-12-19 06:00",
    "Sat 2027-01-02 00:00 to 06:00",
    "Fri 2027-01-15 22:00 to 24:00",
    "Fri 2027-01-29 22:00 to Sat 2027-01-30 06:00",
  ]
}

test "named days can be offered, and can be built from each other without growing" {
  var file = "the d0=2027-01-08\n"
  for n in 1..=100 { file.add("the d{n} = the d{n - 1}, the d{n - 1}\n") }
  expect shifts_in("{file}Ana: the d100, 9am to noon", "2027-01-01", "2027-01-31")
    == ["Fri 2027-01-08 09:00 to 12:00"]
}

test "a name is defined once, above its uses" {
  expect mistakes_in("Ana: every day, all day, except the fair\nthe fair = 2027-01-08")
    .starts_with("1 [fair] expected `first` to `fifth`, `last`, or a name that a line above")
  expect mistakes_in("the fair = the fair").starts_with("1 [fair] expected `first`")
  expect mistakes_in("the fair = 2027-01-08\nthe Fair = 2027-01-09")
    == "2 [Fair] this name is already defined"
}

test "malformed definitions are refused" {
  expect mistakes_in("fair = 2027-01-08").starts_with("1 [fair] a definition begins like")
  expect mistakes_in("the book fair = 2027-01-08").starts_with("1 [book] expected a name of one")
  expect mistakes_in("the , = 2027-01-08").starts_with("1 [,] expected a name of one")
  expect mistakes_in("the \u{200b} = 2027-01-08").starts_with("1 [\u{200b}] expected a name of one")
  expect mistakes_in("the last = 2027-01-08").starts_with("1 [last] this word counts weekdays")
  expect mistakes_in("the fair = 2027-01-08 2027-01-09")
    .starts_with("1 [2027-01-09] expected a comma")
}

test "time away is taken from all of that volunteer's lines, and from nobody else's" {
  file = """
    Ana: every Friday, 10pm to 6am
    Ben: every Monday, 9am to noon
    ana: away 2027-01-09 through 2027-01-11
    Ana: away every Monday from 10am to 11am
    Ben: away 2027-01-08
    Ana: every Monday, 9am to noon
    """
  expect shifts_in(file, "2027-01-04", "2027-01-11") == [
    "Mon 2027-01-04 09:00 to 10:00",
    "Mon 2027-01-04 11:00 to 12:00",
    "Fri 2027-01-08 22:00 to 24:00",
  ]
}

test "doubtful time away is refused" {
  offer = "Ana Lee: every day, all day\n"
  expect mistakes_in("{offer}  Anna Lee : away 2027-01-09")
    == "2 [Anna Lee] no line above gives hours for this name"
  expect mistakes_in("{offer}Ana Lee: away Friday").starts_with("2 [Friday] this could be one week")
  expect mistakes_in("{offer}Ana Lee: away 2027-01-09, 2027-01-10")
    == "2 [,] expected the end of the line, but found `,`"
}
