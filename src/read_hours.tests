import ./helpers { describe }

fn hours_of(text: Str) -> (Int, Int) {
  var words = Words(text)
  hours = read_hours(edit words)
  expect words.is_at("")
  (hours.start, hours.end)
}

// Describes the mistake in some hours. It's empty if they're accepted.
fn hours_refusal(text: Str) -> Text {
  _ = hours_of(text) catch Mistake(mistake) { return describe(mistake, text) }
  ""
}

test "hours within a day" {
  expect hours_of("9am to 1:30PM") == (540, 810)
  expect hours_of("09:00 to 13:30") == (540, 810)
  expect hours_of("12:30am to 12:30pm") == (30, 750)
  expect hours_of("noon to midnight") == (720, 1440)
  expect hours_of("00:00 to 6am") == (0, 360)
  expect hours_of("09:00 to noon") == (540, 720)
  expect hours_of(each("all day", "00:00 to 24:00", "00:00 to 00:00 next day")) == (0, 1440)
}

test "an end that's before the start is on the next day" {
  expect hours_of(each("10pm to 6am", "22:00 to 06:00", "10pm to 6am next day")) == (1320, 1800)
  expect hours_of("22:00 to 00:00") == (1320, 1440)
  expect hours_of("8am to 8am next day") == (480, 1920)
}

test "both clocks agree on every minute" {
  for minute in 1..minutes_per_day {
    if minute == 720 { continue }
    past = (minute % 60).zero_pad(2)
    twelve_hour = "{(minute / 60 + 11) % 12 + 1}:{past}{if minute < 720 { "am" } else { "pm" }}"
    expect hours_of("{twelve_hour} to midnight") == (minute, 1440)
    expect hours_of("{(minute / 60).zero_pad(2)}:{past} to 24:00") == (minute, 1440)
  }
}

test "ambiguous hours are refused" {
  expect hours_refusal("10 to 6am").starts_with("[10] `10` could be morning or evening")
  expect hours_refusal("09:00 to 5:00").starts_with("[5:00] `5:00` could be morning or evening")
  expect hours_refusal("10:30 to 11pm").starts_with("[10:30] `10:30` could be morning or evening")
  expect hours_refusal("9am to 12:30").starts_with("[12:30] `12:30` could be morning or evening")
  expect hours_refusal("9am to 12pm")
    == "[12pm] `12pm` is read both ways: write `noon` or `midnight`"
  expect hours_refusal("12:00am to 6am").starts_with("[12:00am] `12:00am` is read both ways")
  expect hours_refusal("midnight to 6am").starts_with("[midnight] hours that begin at midnight")
  expect hours_refusal("24:00 to 06:00").starts_with("[24:00] hours that begin at midnight")
  expect hours_refusal("8am to 08:00am").starts_with("[08:00am] this could be no time or 24 hours")
}

test "a time that may be in the evening is refused beside `noon` or `midnight`" {
  hours = each("10:30 to midnight", "noon to 10:30")
  expect hours_refusal(hours).starts_with("[10:30] `10:30` could be morning or evening")
}

test "malformed hours are refused" {
  expect hours_refusal("13pm to 6am") == "[13pm] with am or pm, hours run from 1 to 12"
  expect hours_refusal("0am to 6am") == "[0am] with am or pm, hours run from 1 to 12"
  expect hours_refusal("9:60am to noon") == "[9:60am] minutes run from 00 to 59"
  expect hours_refusal("22:00 to 24:01") == "[24:01] times run from 00:00 to 24:00"
  expect hours_refusal("22 to 06:00") == "[22] write this time as `22:00`"
  expect hours_refusal("9:5am to noon").starts_with("[9:5am] expected a time")
  expect hours_refusal("9am-5pm").starts_with("[9am-5pm] expected a time")
  expect hours_refusal("9am until 5pm") == "[until] expected `to`, but found `until`"
  expect hours_refusal("9am") == "[] expected `to`, but the line ends"
  expect hours_refusal("9am to 5pm next day")
    .starts_with("[5pm next day] that's more than 24 hours")
}

// A way to write a time. `could_take_pm` is true of one like 10:30, which has no am or pm itself.
data Spelling { text: Text, minute: Int, has_am_pm: Bool = false, could_take_pm: Bool = false }

fn spellings() -> List<Spelling> {
  var all: List<Spelling> = [
    Spelling { text: "noon", minute: 720 },
    Spelling { text: "midnight", minute: 1440 },
    Spelling { text: "24:00", minute: 1440 },
  ]
  for hour in 0..24 {
    for past in [0, 1, 59] {
      minute = hour * 60 + past
      text = "{hour.zero_pad(2)}:{past.zero_pad(2)}"
      all.push(Spelling { text, minute, could_take_pm: 1 <= hour <= 12 })
      if minute % 720 == 0 { continue }

      figures = "{(hour + 11) % 12 + 1}{if past == 0 { "" } else { text[2..] }}"
      all.push(Spelling {
        text: figures + if hour < 12 { "am" } else { "pm" },
        minute,
        has_am_pm: true,
      })
    }
  }

  all
}

// How long README.md says that the hours last, or none if it refuses them.
fn expected_length(start: Spelling, end: Spelling, is_next_day: Bool) -> Int? {
  if start.minute == 1440 { return none }
  if (start.could_take_pm and end.has_am_pm) or (end.could_take_pm and start.has_am_pm) {
    return none
  }

  length = end.minute
    - start.minute
    + if is_next_day or end.minute < start.minute { 1440 } else { 0 }
  is_in_words = [start, end].any(time => time.text is "noon" | "midnight")
  if is_in_words and (start.could_take_pm or end.could_take_pm) {
    if length > 720 and not is_next_day { return none }
  }

  if 1 <= length <= 1440 { length } else { none }
}

test "any two times, on either clock, are read as README.md says or refused" {
  next_day = each("", " next day")
  times = spellings()
  for start in times {
    for end in times {
      text = "{start.text} to {end.text}{next_day}"
      if expected_length(start, end, is_next_day: next_day != "") is some(length) {
        expect hours_of(text) == (start.minute, start.minute + length)
      } else {
        expect hours_refusal(text) != ""
      }
    }
  }
}

fn accepted_length(start: Str, end: Str) -> Int? {
  (from, until) = hours_of("{start} to {end}") catch Mistake(_) { return none }
  until - from
}

// Whatever the rules for refusing are, a forgotten am or pm mustn't put me down for more hours than
// I meant. Only a pair that's all in HH:MM is known to be on the 24-hour clock.
test "leaving the am or pm off one time never makes the hours longer" {
  time = "{each(1..=12).zero_pad(2)}:{each("00", "01", "59")}"
  meant = time + each("am", "pm")
  for other in spellings().filter(it => not it.text.bytes.all(c => c == ':' or c.is_digit())) {
    for (read, wanted) in [
      (accepted_length(time, other.text), accepted_length(meant, other.text)),
      (accepted_length(other.text, time), accepted_length(other.text, meant)),
    ] {
      if (read, wanted) is (some(length), some(most)) { expect length <= most }
    }
  }
}

test "an hour of one digit needs am or pm" {
  time = "{each(0..10)}:30"
  expect hours_refusal("{time} to midnight").starts_with("[{time}] ")
  expect hours_refusal("00:15 to {time}").starts_with("[{time}] ")
}

test "a bare hour is never read as a time" {
  hour = each(0..25)
  bare = hour.zero_pad(each(1, 2))
  expect hours_refusal("{bare} to midnight").starts_with("[{bare}] ")
  expect hours_refusal("00:30 to {bare}").starts_with("[{bare}] ")
}
