import server/scenarios
import ./command { expect_printed, expect_refused_at, one_week }
import ./drawn { Time }
import ./drawn_file {
  Definitions, File, as_exclusion, as_time_off, is_range_of_nights, loose_bound,
}
import ./helpers { find_mistakes, mistakes_in, refusal, shifts_in }
import ./read_phrase { friday_night }

test "a range of nights is refused with both of its meanings" {
  days = each("Fri through Sun", "2027-01-08 through 2027-01-08", "every Dec 24 through Jan 1")
  hours = each("6pm to 9am", "6pm to 12:01am", "8am to 8am next day")
  expect refusal("every day, all day, except {days} from {hours}")
    == "[through] with hours that go past midnight, this could be each night or one stretch: "
      + "for each night, use `and` or named days; for one stretch, "
      + "exclude the first evening, the whole days and the last morning separately"
}

test "a range may have hours that stop at midnight" {
  hours = each(
    "6pm to midnight",
    "18:00 to 24:00",
    "18:00 to 00:00",
    "00:00 to 00:00 next day",
    "all day",
  )
  expect refusal("every day, all day, except Fri through Sun from {hours}") == ""
}

test "one stretch can be excluded as the error says" {
  file = "Ana: every day, 8am to 8pm, except 2027-01-08 from 6pm to midnight, except 2027-01-09, "
    + "except 2027-01-10 from 00:00 to 9am"
  expect shifts_in(file, "2027-01-08", "2027-01-10")
    == ["Fri 2027-01-08 08:00 to 18:00", "Sun 2027-01-10 09:00 to 20:00"]
}

test "days that are named `through` aren't a range" {
  file =
    "the through = 2027-01-08\nAna: every Fri, 10pm to 6am, except the through from 11pm to 6am"
  expect shifts_in(file, "2027-01-08", "2027-01-10") == ["Fri 2027-01-08 22:00 to 23:00"]
}

test "an exclusion can't end with a first or last date" {
  (exclusion, word) = each(
    ("Saturday starting 2027-01-02", "starting"),
    ("Saturday ENDING 2027-01-31", "ENDING"),
    ("Saturday starting 2027-01-02 ending 2027-01-31", "starting"),
    ("every other Saturday starting 2027-01-02 ending 2027-01-31", "ending"),
    ("2027-01-09 ending 2027-01-31", "ending"),
    ("2am to 3am starting 2027-01-02", "starting"),
  )
  expect refusal("every Friday, 10pm to 6am, except {exclusion}{each("", ", except Monday")}")
    == "[{word}] this could limit the line or the exclusion: to limit the line, put it after the "
      + "line's own days; to limit the exclusion, use named days"
}

test "an exclusion's dates are its own if hours follow them" {
  expect friday_night("Saturday ending 2027-01-09 from all day")
    == ["Fri 2027-01-08 22:00 to 24:00"]
  expect friday_night("Saturday starting 2027-01-10 from 2am to 3am")
    == ["Fri 2027-01-08 22:00 to Sat 2027-01-09 06:00"]
}

test "a stray word beside an exclusion's last date is the mistake" {
  exclusion = each("Saturday only ending 2027-01-31", "Saturday ending 2027-01-31 only")
  expect refusal("every day, all day, except {exclusion}").starts_with("[only] expected `, except`")
}

test "a weekend away isn't taken for three nights" with scenarios {
  crew = """
    need 1: every Saturday, 9am to 5pm
    Ana: every Saturday, 9am to 5pm
    Ana: away 2027-01-08 through 2027-01-10 from 6pm to 9am
    """
  expect_refused_at("3:22", crew)
}

test "hours repeat over a range that's named or offered, or if they end by midnight"
    with scenarios {
  crew = """
    the visit = 2027-01-08 through 2027-01-09
    Ana: every Friday through Sunday, 8am to 8pm
    Ana: away the visit from 6pm to 9am
    Ben: 2027-01-05 through 2027-01-06, 10pm to 6am
    Ben: away 2027-01-04 through 2027-01-05 from 6pm to midnight
    """
  listed = """
    Ana
      Fri 2027-01-08 08:00 to 18:00
      Sat 2027-01-09 09:00 to 18:00
      Sun 2027-01-10 09:00 to 20:00

    Ben
      Wed 2027-01-06 00:00 to 06:00
      Wed 2027-01-06 22:00 to Thu 2027-01-07 06:00
    """
  expect_printed(crew, one_week, listed)
}

test "a line's last date isn't taken as its exclusion's" with scenarios {
  expect_refused_at("1:49", "Ana: every Friday, 10pm to 6am, except Saturday ending 2026-12-31\n")
}

// What may stand before and after an exclusion. The other days on the line have words that the
// exclusion mustn't be blamed for.
const exclusion_places = [
  ("Ana: every day, all day, except ", ""),
  ("need 2: every day, all day, except ", " # a note"),
  ("Ana: every Mon through Fri ending 2028-03-01, all day, except ", ", except Mon through Tue"),
  ("Ana: every day, all day, except Mon through Tue, except ", ", except Mon from 11pm to 1am"),
]

// Returns, for each mistake in a file, the rest of its line from the spot that it points to.
fn refused_from(file: File) -> List<Text> {
  find_mistakes(file.written()).map(found => Text(found.line[found.mistake.spot.start..]))
}

// Returns the text from the first of these words on.
fn from_word(word: Str, text: Str) -> Text {
  text[(text.find_bytes(word) else panic("the text has the word"))..]
}

test "time off is refused just if it can be read in two ways" (time_off: Time) {
  var definitions: Definitions = []
  away = as_time_off(time_off, edit definitions)
  file = File { definitions, lines: "Ana: every day, all day\nAna: away {away}" }
  expect refused_from(file)
    == if is_range_of_nights(time_off) { [from_word("through", away)] } else { [] }

  exclusion = as_exclusion(time_off, edit definitions)
  for (before, after) in exclusion_places {
    refused = refused_from(File { definitions, lines: "{before}{exclusion}{after}" })
    if is_range_of_nights(time_off) {
      expect refused == [from_word("through", exclusion) + after]
    } else if loose_bound(time_off) is some(word) {
      expect refused == [from_word(word, exclusion) + after]
    } else {
      expect refused.is_empty()
    }
  }
}

test "a night that's named `through` can split a shift" with scenarios {
  crew = """
    the through = 2027-01-08
    Ana: every Friday, 10pm to 6am, except the through from 11pm to 5am
    """
  listed = """
    Ana
      Fri 2027-01-08 22:00 to 23:00
      Sat 2027-01-09 05:00 to 06:00
    """
  expect_printed(crew, one_week, listed)
}

test "a stray word is reported ahead of the last date after it" with scenarios {
  crew = "Ana: every day, all day, except Saturday only ending 2027-01-31\n"
  expect_refused_at("1:42", crew)
}

// Describes the mistake in an exclusion, which may use days that are named after keywords.
fn exclusion_refusal(exclusion: Str) -> Text {
  file = """
    the starting = 2027-01-08
    the ending = every other Fri starting 2027-01-08
    Ana: every Friday, 10pm to 6am, except {exclusion}
    """
  mistakes_in(file).trim_prefix("3 ")
}

test "a stray `through` after overnight hours gets the advice for a range" {
  night = each("10pm to 6am", "Friday from 10pm to 6am")
  expect exclusion_refusal("{night} {each("", "and on ")}through Sunday")
    .starts_with("[through] with hours that go past midnight")
  expect exclusion_refusal("{night} the through").starts_with("[the] expected `, except`")
}

test "stray dates get the advice for a last date, unless they start alternate weeks again" {
  weeks = "every other Fri starting 2027-01-08"
  (exclusion, begins) = each(
    ("the ending 2027-02-01", "[ending] this could limit"),
    ("the starting 2027-02-01 ending 3/1", "[starting] this could limit"),
    ("the ending starting 2027-02-01", "[starting] this could limit"),
    ("Sat ending 2027-03-01 starting 2027-02-01", "[starting] this could limit"),
    ("{weeks} from all day ending 2027-03-01", "[ending] this could limit"),
    ("{weeks} STARTING 2027-02-01 ending 2027-03-01", "[STARTING] expected `, except`"),
    ("the ending from all day 2027-02-01", "[2027-02-01] expected `, except`"),
  )
  expect exclusion_refusal(exclusion).starts_with(begins)
}
