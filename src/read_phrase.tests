import server/scenarios
import ./command { expect_printed, expect_refused_at, one_week }
import ./helpers { refusal, shifts_in }

test "a phrase needs its hours, and nothing after them is ignored" {
  expect refusal("every Friday") == "[] expected a comma and the hours, but the line ends"
  expect refusal("every Monday, Friday, all day").starts_with("[Friday] join weekdays with `and`")
  expect refusal("every Friday, all day maybe").starts_with("[maybe] expected ")
}

fn friday_night(exclusions: Str) -> List<Text> {
  shifts_in("Ana: every Friday, 10pm to 6am, except {exclusions}", "2027-01-04", "2027-01-10")
}

test "excluding Saturday ends Friday's overnight shift at midnight" {
  expect friday_night(each("Saturday", "every Saturday", "2027-01-09"))
    == ["Fri 2027-01-08 22:00 to 24:00"]
}

test "excluding Friday leaves the hours after midnight" {
  expect friday_night("Friday") == ["Sat 2027-01-09 00:00 to 06:00"]
  expect friday_night("Friday and Saturday").is_empty()
}

test "excluding an hour in the middle splits a shift in two" {
  expect friday_night(each("2am to 3am", "Saturday from 2am to 3am", "2027-01-09 from 2am to 3am"))
    == ["Fri 2027-01-08 22:00 to Sat 2027-01-09 02:00", "Sat 2027-01-09 03:00 to 06:00"]
}

test "an exclusion can be overnight too" {
  expect friday_night("Friday from 11pm to 1am")
    == ["Fri 2027-01-08 22:00 to 23:00", "Sat 2027-01-09 01:00 to 06:00"]
  expect friday_night("Thursday from 11pm to 10:30pm")
    == ["Fri 2027-01-08 22:30 to Sat 2027-01-09 06:00"]
}

test "exclusions add up, and one that only touches a shift takes nothing" {
  expect friday_night("11pm to 2am, except 1am to 4am, except 6am to 10pm")
    == ["Fri 2027-01-08 22:00 to 23:00", "Sat 2027-01-09 04:00 to 06:00"]
}

test "an exclusion belongs to its own line" {
  file = "Ana: every Friday, 10pm to 6am, except Saturday\nAna: every Saturday, noon to 2pm"
  expect shifts_in(file, "2027-01-09", "2027-01-09") == ["Sat 2027-01-09 12:00 to 14:00"]
}

test "an exclusion's hours are tied to its days by `from`" {
  expect refusal("every day, all day, except Saturday, 2am to 3am")
    == "[2am] expected `except`, but found `2am`"
  expect refusal("every day, all day, except Saturday 2am to 3am")
    == "[2am] expected `from` before the hours, but found `2am`"
  expect refusal("every day, all day except Saturday").starts_with("[except] expected `, except`")
  expect refusal("every day, all day, except").starts_with("[] expected days")
}

test "excluded hours may begin at noon, but not at midnight" {
  expect friday_night("noon to 11pm") == ["Fri 2027-01-08 23:00 to Sat 2027-01-09 06:00"]
  expect refusal("every day, all day, except midnight to 6am")
    .starts_with("[midnight] hours that begin at midnight")
}

test "excluded hours that are joined by a dash aren't taken for a date" {
  expect refusal("every day, all day, except 2am-3am").starts_with("[2am-3am] expected a time")
}

test "a range of nights is refused with both of its meanings" {
  days = each("Fri through Sun", "2027-01-08 through 2027-01-08", "every Dec 24 through Jan 1")
  hours = each("6pm to 9am", "6pm to 12:01am", "8am to 8am next day")
  expect refusal("every day, all day, except {days} from {hours}")
    == "[through] with hours that go past midnight, this could be each night or one stretch: "
      + "for each night, use `and` or named days; for one stretch, "
      + "exclude the first evening, the whole days and the last morning separately"
}

test "a range may have hours that stop at midnight" {
  hours = each(
    "6pm to midnight",
    "18:00 to 24:00",
    "18:00 to 00:00",
    "00:00 to 00:00 next day",
    "all day",
  )
  expect refusal("every day, all day, except Fri through Sun from {hours}") == ""
}

test "one stretch can be excluded as the error says" {
  file = "Ana: every day, 8am to 8pm, except 2027-01-08 from 6pm to midnight, except 2027-01-09, "
    + "except 2027-01-10 from 00:00 to 9am"
  expect shifts_in(file, "2027-01-08", "2027-01-10")
    == ["Fri 2027-01-08 08:00 to 18:00", "Sun 2027-01-10 09:00 to 20:00"]
}

test "days that are named `through` aren't a range" {
  file =
    "the through = 2027-01-08\nAna: every Fri, 10pm to 6am, except the through from 11pm to 6am"
  expect shifts_in(file, "2027-01-08", "2027-01-10") == ["Fri 2027-01-08 22:00 to 23:00"]
}

test "an exclusion can't end with a first or last date" {
  (exclusion, word) = each(
    ("Saturday starting 2027-01-02", "starting"),
    ("Saturday ENDING 2027-01-31", "ENDING"),
    ("Saturday starting 2027-01-02 ending 2027-01-31", "starting"),
    ("every other Saturday starting 2027-01-02 ending 2027-01-31", "ending"),
    ("2027-01-09 ending 2027-01-31", "ending"),
    ("2am to 3am starting 2027-01-02", "starting"),
  )
  expect refusal("every Friday, 10pm to 6am, except {exclusion}{each("", ", except Monday")}")
    == "[{word}] this could limit the line or the exclusion: to limit the line, put it after the "
      + "line's own days; to limit the exclusion, use named days"
}

test "an exclusion's dates are its own if hours follow them" {
  expect friday_night("Saturday ending 2027-01-09 from all day")
    == ["Fri 2027-01-08 22:00 to 24:00"]
  expect friday_night("Saturday starting 2027-01-10 from 2am to 3am")
    == ["Fri 2027-01-08 22:00 to Sat 2027-01-09 06:00"]
}

test "a stray word beside an exclusion's last date is the mistake" {
  exclusion = each("Saturday only ending 2027-01-31", "Saturday ending 2027-01-31 only")
  expect refusal("every day, all day, except {exclusion}").starts_with("[only] expected `, except`")
}

test "a weekend away isn't taken for three nights" with scenarios {
  crew = """
    need 1: every Saturday, 9am to 5pm
    Ana: every Saturday, 9am to 5pm
    Ana: away 2027-01-08 through 2027-01-10 from 6pm to 9am
    """
  expect_refused_at("3:22", crew)
}

test "hours repeat over a range that's named or offered, or if they end by midnight"
    with scenarios {
  crew = """
    the visit = 2027-01-08 through 2027-01-09
    Ana: every Friday through Sunday, 8am to 8pm
    Ana: away the visit from 6pm to 9am
    Ben: 2027-01-05 through 2027-01-06, 10pm to 6am
    Ben: away 2027-01-04 through 2027-01-05 from 6pm to midnight
    """
  listed = """
    Ana
      Fri 2027-01-08 08:00 to 18:00
      Sat 2027-01-09 09:00 to 18:00
      Sun 2027-01-10 09:00 to 20:00

    Ben
      Wed 2027-01-06 00:00 to 06:00
      Wed 2027-01-06 22:00 to Thu 2027-01-07 06:00
    """
  expect_printed(crew, one_week, listed)
}

test "a line's last date isn't taken as its exclusion's" with scenarios {
  expect_refused_at("1:49", "Ana: every Friday, 10pm to 6am, except Saturday ending 2026-12-31\n")
}
