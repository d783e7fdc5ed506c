import server/scenarios
import ./command { expect_printed }
import ./helpers { refusal, shifts_in }

fn weekdays_of(text: Str) -> Text {
  var words = Words(text), wording = Wording {}
  read_weekdays(edit words, edit wording).map(day => day.short_name).join(" ")
}

test "weekdays are listed, or run through the week" {
  expect weekdays_of("Monday and WED") == "Mon Wed"
  expect weekdays_of("Friday through Monday and Wednesday") == "Fri Sat Sun Mon Wed"
}

test "doubtful weekdays are refused" {
  expect refusal("Friday, all day").starts_with("[Friday] this could be one week or every week")
  expect refusal("every Mon through Mon, all day")
    == "[Mon] this could be one day or the whole week"
  expect refusal("every Tue and Mon through Wed, all day")
    == "[Mon through Wed] this repeats a weekday"
}

// Returns the dates that some days come to, separated by spaces.
fn dates_of(days: Str, first: Str, last: Str) -> Text {
  shifts_in("Ana: {days}, all day", first, last).map(shift => Text(shift[4..14])).join(" ")
}

test "dates and ranges of them include both ends" {
  expect dates_of("2027-01-08 and 2026-12-31 through 2027-01-02", "2026-01-01", "2028-01-01")
    == "2026-12-31 2027-01-01 2027-01-02 2027-01-08"
}

test "`starting` and `ending` include their dates" {
  expect dates_of("every Friday starting 2027-01-08 ending 2027-01-22", "2026-01-01", "2028-01-01")
    == "2027-01-08 2027-01-15 2027-01-22"
  expect dates_of("every day ending 2027-01-02", "2027-01-01", "2027-02-01")
    == "2027-01-01 2027-01-02"
}

// Each form includes 2027-02-15, and days both before and after it.
test "`starting` and `ending` limit each repeating form, alone or together" {
  days = each(
    "every Monday",
    "the first and third Monday of each month",
    "every February 1 and February 15",
    "every December 24 through February 1 and February 15",
    "every day",
  )
  all_dates = dates_of(days, "2026-01-01", "2028-12-31")
  (before, some(after)) = all_dates.cut_text("2027-02-15") else panic("the 15th is missing")
  expect before.contains("2027-02-01") and after.contains("2028-")

  expect dates_of("{days} starting 2027-02-15", "2026-01-01", "2028-12-31") == "2027-02-15{after}"
  expect dates_of("{days} ending 2027-02-15", "2026-01-01", "2028-12-31") == "{before}2027-02-15"
  expect dates_of("{days} starting 2027-02-15 ending 2027-02-15", "2026-01-01", "2028-12-31")
    == "2027-02-15"
}

test "`starting` and `ending` needn't be days of the pattern" {
  bounds = "starting 2027-01-27 ending 2028-12-30"
  expect dates_of("the last Tuesday of each month {bounds}", "2026-01-01", "2027-03-31")
    == "2027-02-23 2027-03-30"
  expect dates_of("every Dec 30 through Jan 1 {bounds}", "2026-01-01", "2030-01-01")
    == "2027-12-30 2027-12-31 2028-01-01 2028-12-30"
}

test "a shift that begins on the ending date runs to its end" {
  expect shifts_in("Ana: every Friday ending 2027-01-08, 10pm to 6am", "2027-01-09", "2027-02-01")
    == ["Fri 2027-01-08 22:00 to Sat 2027-01-09 06:00"]
}

test "wrong dates are refused" {
  expect refusal("2027-02-29, all day") == "[2027-02-29] there's no such date"
  expect refusal("1/8/2027, all day").starts_with("[1/8/2027] expected a date as YYYY-MM-DD")
  expect refusal("2027-01-08 through 2027-01-07, all day")
    == "[2027-01-07] this is before the first date, 2027-01-08"
  expect refusal("every day starting 2027-01-08 ending 2027-01-07, all day")
    == "[2027-01-07] this is before the first date, 2027-01-08"
  expect refusal("every day, all day, starting 2027-01-08")
    .starts_with("[starting] this goes straight")
  expect refusal("every day, all day, ending 2027-01-08").starts_with("[ending] this goes straight")
}

// 2026 has 53 ISO weeks, so counting odd and even week numbers would slip here.
test "alternate weeks keep their rhythm across New Year's" {
  expect dates_of("every other Friday starting 2026-12-04", "2026-01-01", "2027-01-31")
    == "2026-12-04 2026-12-18 2027-01-01 2027-01-15 2027-01-29"
}

test "alternate weeks are the same wherever the span begins" {
  first = each("2027-01-02", "2027-01-08", "2027-01-09", "2027-01-15")
  expect dates_of("every other Friday starting 2016-12-16", first, "2027-01-31")
    == "2027-01-15 2027-01-29"
}

test "alternate weeks run from the first weekday named" {
  days = "every other Sunday and Monday starting 2027-01-03 ending 2027-01-17"
  expect dates_of(days, "2026-12-01", "2027-03-01") == "2027-01-03 2027-01-04 2027-01-17"
}

test "alternate weeks need a starting date, on their first weekday" {
  expect refusal("every other Friday, all day").starts_with("[,] expected `starting` and a date")
  expect refusal("every other Saturday and Sunday starting 2027-01-10, all day")
    == "[2027-01-10] this is a Sunday, but alternate weeks start on the first weekday named, "
      + "which is Saturday"
}

test "the last weekday of long, short and leap months" {
  last_tuesday = "the last Tuesday of each month"
  expect dates_of(last_tuesday, "2026-12-01", "2027-04-30")
    == "2026-12-29 2027-01-26 2027-02-23 2027-03-30 2027-04-27"
  expect dates_of(last_tuesday, "2028-02-01", "2028-02-29") == "2028-02-29"
  expect dates_of("the last Monday of each month", "2100-02-01", "2100-03-01") == "2100-02-22"
}

test "counted weekdays of the month" {
  expect dates_of("the first and third Monday of each month", "2027-02-01", "2027-03-07")
    == "2027-02-01 2027-02-15 2027-03-01"
  expect dates_of("the second and fourth Sunday of each month", "2027-02-01", "2027-02-28")
    == "2027-02-14 2027-02-28"
}

test "a month without a fifth Friday is passed over" {
  expect dates_of("the fifth Friday of each month", "2027-01-01", "2027-06-30")
    == "2027-01-29 2027-04-30"
}

test "doubtful days of the month are refused" {
  expect refusal("every second Friday, all day").starts_with("[second] this could count weeks")
  expect refusal("last Tuesday of each month, all day") == "[last] write `the` before this"
  expect refusal("the last Tuesday, all day") == "[,] expected `of each month`, but found `,`"
  expect refusal("the last and last Tuesday of each month, all day")
    == "[last] this repeats a week of the month"
  expect refusal("the first and sixth Tuesday of each month, all day")
    .starts_with("[sixth] expected `first` to `fifth`, or `last`")
}

test "yearly dates come round each year, and may run across New Year's" {
  expect dates_of("every July 4 and Dec 31 through Jan 1", "2027-01-01", "2028-07-04")
    == "2027-01-01 2027-07-04 2027-12-31 2028-01-01 2028-07-04"
}

test "February 29 comes only in leap years" {
  expect dates_of("every February 29", "2027-01-01", "2029-12-31") == "2028-02-29"
  expect dates_of("every February 28 through February 29", "2027-01-01", "2028-12-31")
    == "2027-02-28 2028-02-28 2028-02-29"
}

test "doubtful yearly dates are refused" {
  expect refusal("December 24, all day").starts_with("[December] this could be one year or every")
  expect refusal("every April 31, all day") == "[April 31] there's no such date"
  expect refusal("every April 1st, all day").starts_with("[1st] expected a day of the month")
  expect refusal("every May 1 through May 1, all day")
    == "[May 1 through May 1] this could be one day or the whole year"
}

test "each month is read by its name, or its first three letters" {
  names = "January February March April May June July August September October November December"
  for index, name in names.words().list() {
    expect dates_of("every {name} 15 and {name[..3]} 16", "2027-01-01", "2027-12-31")
      == "2027-{(index + 1).zero_pad(2)}-15 2027-{(index + 1).zero_pad(2)}-16"
  }
}

test "every count in a long list is kept" {
  days = "the first and second and fourth and last Friday of each month"
  expect dates_of(days, "2027-01-01", "2027-01-31") == "2027-01-01 2027-01-08 2027-01-22 2027-01-29"
}

test "a repeat is refused wherever it is in a list" {
  weekday = each("Mon", "Wed", "Fri")
  expect refusal("every Mon and Wed and Fri and {weekday}, all day")
    == "[{weekday}] this repeats a weekday"

  count = each("first", "third", "last")
  expect refusal("the first and third and last and {count} Friday of each month, all day")
    == "[{count}] this repeats a week of the month"
}

test "alternate weeks can't start on any other weekday, even one that's named" {
  days = each("Monday", "Monday and Thursday", "Monday through Sunday")
  date = "2027-01-{each(5..11).zero_pad(2)}"
  expect refusal("every other {days} starting {date}, all day").starts_with("[{date}] this is a ")
}

test "last and fifth weekdays and February 29 are listed in a leap year" with scenarios {
  crew = """
    Ben: the last Tuesday of each month, 6pm to 9pm
    Chi: the fifth Friday of each month, 22:00 to 06:00
    Dev: every Feb 29, all day
    """
  listed = """
    Ben
      Tue 2028-01-25 18:00 to 21:00
      Tue 2028-02-29 18:00 to 21:00
      Tue 2028-03-28 18:00 to 21:00

    Chi
      Fri 2027-12-31 22:00 to Sat 2028-01-01 06:00
      Fri 2028-03-31 22:00 to Sat 2028-04-01 06:00

    Dev
      Tue 2028-02-29 00:00 to 24:00
    """
  expect_printed(crew, "--from 2028-01-01 --to 2028-03-31", listed)
}

test "alternate weekends may end partway through one" with scenarios {
  crew = "Ana: every other Saturday and Sunday starting 2026-12-12 ending 2027-01-09, 10pm to 6am\n"
  listed = """
    Ana
      Sat 2026-12-26 22:00 to Sun 2026-12-27 06:00
      Sun 2026-12-27 22:00 to Mon 2026-12-28 06:00
      Sat 2027-01-09 22:00 to Sun 2027-01-10 06:00
    """
  expect_printed(crew, "--from 2026-12-27 --to 2027-01-31", listed)
}
