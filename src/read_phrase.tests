import ./helpers { refusal, shifts_in }

test "a phrase needs its hours, and nothing after them is ignored" {
  expect refusal("every Friday") == "[] expected a comma and the hours, but the line ends"
  expect refusal("every Monday, Friday, all day").starts_with("[Friday] join weekdays with `and`")
  expect refusal("every Friday, all day maybe").starts_with("[maybe] expected ")
}

pub fn friday_night(exclusions: Str) -> List<Text> {
  shifts_in("Ana: every Friday, 10pm to 6am, except {exclusions}", "2027-01-04", "2027-01-10")
}

test "excluding Saturday ends Friday's overnight shift at midnight" {
  expect friday_night(each("Saturday", "every Saturday", "2027-01-09"))
    == ["Fri 2027-01-08 22:00 to 24:00"]
}

test "excluding Friday leaves the hours after midnight" {
  expect friday_night("Friday") == ["Sat 2027-01-09 00:00 to 06:00"]
  expect friday_night("Friday and Saturday").is_empty()
}

test "excluding an hour in the middle splits a shift in two" {
  expect friday_night(each("2am to 3am", "Saturday from 2am to 3am", "2027-01-09 from 2am to 3am"))
    == ["Fri 2027-01-08 22:00 to Sat 2027-01-09 02:00", "Sat 2027-01-09 03:00 to 06:00"]
}

test "an exclusion can be overnight too" {
  expect friday_night("Friday from 11pm to 1am")
    == ["Fri 2027-01-08 22:00 to 23:00", "Sat 2027-01-09 01:00 to 06:00"]
  expect friday_night("Thursday from 11pm to 10:30pm")
    == ["Fri 2027-01-08 22:30 to Sat 2027-01-09 06:00"]
}

test "exclusions add up, and one that only touches a shift takes nothing" {
  expect friday_night("11pm to 2am, except 1am to 4am, except 6am to 10pm")
    == ["Fri 2027-01-08 22:00 to 23:00", "Sat 2027-01-09 04:00 to 06:00"]
}

test "an exclusion belongs to its own line" {
  file = "Ana: every Friday, 10pm to 6am, except Saturday\nAna: every Saturday, noon to 2pm"
  expect shifts_in(file, "2027-01-09", "2027-01-09") == ["Sat 2027-01-09 12:00 to 14:00"]
}

test "an exclusion's hours are tied to its days by `from`" {
  expect refusal("every day, all day, except Saturday, 2am to 3am")
    == "[2am] expected `except`, but found `2am`"
  expect refusal("every day, all day, except Saturday 2am to 3am")
    == "[2am] expected `from` before the hours, but found `2am`"
  expect refusal("every day, all day except Saturday").starts_with("[except] expected `, except`")
  expect refusal("every day, all day, except").starts_with("[] expected days")
}

test "excluded hours may begin at noon, but not at midnight" {
  expect friday_night("noon to 11pm") == ["Fri 2027-01-08 23:00 to Sat 2027-01-09 06:00"]
  expect refusal("every day, all day, except midnight to 6am")
    .starts_with("[midnight] hours that begin at midnight")
}

test "excluded hours that are joined by a dash aren't taken for a date" {
  expect refusal("every day, all day, except 2am-3am").starts_with("[2am-3am] expected a time")
}
