import ./helpers { mistakes_in, refusal }

test "the small hours of a shift can't be excluded by the day that it begins" {
  exclusion = each(
    "Friday from 2am to 3am",
    "2027-01-08 from 5am to 9am",
    "the last Friday of each month from 00:00 to 01:00",
  )
  expect refusal("every Friday, 10pm to 6am, except {exclusion}") == "[{exclusion}] {advice}"
}

test "an exclusion that has one reading is accepted, even if it removes nothing" {
  exclusion = each(
    "Friday",
    "Thursday",
    "2am to 3am",
    "Friday from 6am to 7am",
    "Monday from 2am to 3am",
    "Friday and Saturday from 2am to 3am",
    "2027-01-08 through 2027-01-09 from 2am to 3am",
  )
  expect refusal("every Friday, 10pm to 6am, except {exclusion}") == ""
}

test "time away is checked against the lines above it" {
  friday = "Ana: every Friday, 10pm to 6am\n"
  away = "Ana: away 2027-01-08 from 2am to 3am"
  expect mistakes_in("{friday}{away}") == "2 [2027-01-08 from 2am to 3am] {advice}"
  expect mistakes_in("{friday}Ana: every Thursday, 10pm to 6am\n{away}") == ""
}
