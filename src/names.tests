import server/scenarios
import ./command { expect_printed, expect_refused_at, one_week }
import ./helpers { mistakes_in, shifts_in }
import ./read_roster { read_roster }

test "a slip in a name is pointed to, with how to write what may be meant" {
  (name, fault) = each(
    ("// Ana", "has to begin with a letter or a digit"),
    ("\u{200b}- need 2", "has to begin with a letter or a digit"),
    ("Ana; Ben", "can't contain `;`"),
    ("Ana (AWAY)", "can't contain the word `away`"),
    ("Needed 2", "can't contain the word `needed`"),
    ("Kitchen needs 2", "can't contain the word `needs`"),
    ("Sam Need", "can't contain the word `need`"),
    ("2need", "can't contain the word `need`"),
  )
  expect mistakes_in("  {name} : {each("every day, all day", "away 2027-01-08", "someday")}")
    == "1 [{name}] a volunteer's name {fault}: {advice}"
}

test "names of days may have what a volunteer's can't" {
  name = each("away", "need", "-fair", "fair;gala")
  expect mistakes_in("the {name} = 2027-01-08\nAna: the {name}, all day") == ""
}

test "`away` before the colon doesn't make a volunteer" with scenarios {
  crew = """
    need 1: every Friday, 6pm to 10pm
    Ana: every Friday, 6pm to 10pm
    Ana away: 2027-01-08, all day
    """
  expect_refused_at("3:1", crew)
}

test "a mistyped comment or need doesn't fill the gap" with scenarios {
  slip = each("// Ana", "We need 2", "Needed 2")
  expect_refused_at("2:1", "need 1: every Friday, 10pm to 6am\n{slip}: every Friday, 10pm to 6am\n")
}

test "names and dates that only look like slips are accepted" with scenarios {
  crew = """
    the classes = every Saturday ending 2027-01-31
    Hathaway: every Friday, 10pm to 6am, except the classes
    Needham: every Friday ending 2026-12-31, 10pm to 6am, except Saturday
    2nd Street Crew: every Monday and Tuesday, 6pm to 9pm, except every other Monday starting 2026-12-21
    Émile (driver): every Friday, 10pm to 6am, except Saturday ending 2027-01-31 from 2am to 3am
    """
  listed = """
    Hathaway
      Fri 2027-01-08 22:00 to 24:00

    Needham
      no shifts

    2nd Street Crew
      Tue 2027-01-05 18:00 to 21:00

    Émile (driver)
      Fri 2027-01-08 22:00 to Sat 2027-01-09 02:00
      Sat 2027-01-09 03:00 to 06:00
    """
  expect_printed(crew, one_week, listed)
}

// Names are drawn from these words and marks. Each says whether it makes the name a slip.
table NameWord | written: Str     | is_slip: Bool {
  ana          | "Ana"            | false
  emile        | "Émile"          | false
  misaki       | "美咲"           | false
  needham      | "Needham"        | false
  hathaway     | "Hathaway"       | false
  kneeded      | "Kneeded"        | false
  accented     | "Awaý"           | false
  hidden_break | "Hath\u{ad}away" | false
  need         | "need"           | true
  needs        | "Needs"          | true
  needed       | "Needed"         | true
  away         | "away"           | true
  hidden_away  | "aw\u{200b}ay"   | true
}

table NameMark | written: Str | may_begin: Bool | may_follow: Bool {
  space        | " "          | true            | true
  no_break     | "\u{a0}"     | true            | true
  digit        | "2"          | true            | true
  arabic_digit | "٣"          | true            | true
  slashes      | "// "        | false           | true
  dash         | "-"          | false           | true
  quoted       | "> "         | false           | true
  bracket      | " ("         | false           | true
  apostrophe   | "’"          | false           | true
  underscore   | "_"          | false           | true
  bullet       | "• "         | false           | true
  semicolon    | ";"          | false           | false
}

fn respellings(name: Str) -> List<Text> {
  [unicode.upper(name), unicode.lower(name), unicode.nfd(name), "{name}\u{200b}", "\u{ad}{name}"]
}

// Each line that's accepted puts somebody on, so it has to be under a person's name.
test "a name makes a volunteer just if no part of it is a slip" (
  lead: NameMark?,
  others: List<(NameMark, NameWord)>,
) {
  for first in NameWord.all {
    var typed = "{lead?.written else ""}{first.written}"
    for (mark, word) in others { typed.add("{mark.written}{word.written}") }
    is_person = (lead?.may_begin else true)
      and not first.is_slip
      and others.all(((mark, word)) => mark.may_follow and not word.is_slip)

    for name in respellings(typed) {
      line = "{name}: every day, all day"
      if is_person {
        expect read_roster(line).volunteers.size == 1
      } else {
        expect mistakes_in(line).starts_with("1 [{unicode.trim(name)}] ")
      }
    }
  }
}

test "a line needs a name" {
  line = each("every day, all day", "every day, 22:00 to 06:00")
  expect mistakes_in(line) == "1 [every] expected a name and a colon, such as `Ana:`"
  expect mistakes_in(" : {line}") == "1 [:] expected a name and a colon, such as `Ana:`"
}

test "a name may end in a digit, and is one person only if its words are the same" {
  names: List<Text> = ["Ana 2", "Ana", "Jo Ann", "Joann"]
  file = names.map(name => "{name}: 2027-01-08, 09:00 to 12:00\n").join("")
  expect read_roster(file).volunteers.map(v => v.name) == names
}

// Joining two files can leave a byte-order mark before a name, and pasting can leave the others.
test "an invisible character in a name doesn't keep time away from that line" {
  name = each("\u{feff}Ana Lee", "Ana Lee\u{200b}", "A\u{ad}na Lee", "Ana \u{2060} Lee")
  file = """
    Ana Lee: every day, 9am to noon
    {name}: every day, 1pm to 2pm
    Ana Lee: away 2027-01-05
    """
  expect read_roster(file).volunteers.map(v => "{v.name} {v.phrases.size} {v.away.size}")
    == ["Ana Lee 2 1"]
}

test "a name is shown with its joiners, but can't be made of them alone" {
  name = "علی\u{200c}رضا"
  expect read_roster("{name}: every day, all day").volunteers.map(v => v.name) == [name]
  expect mistakes_in("\u{200b} \u{200c}: every day, all day")
    == "1 [\u{200b}] expected a name and a colon, such as `Ana:`"
}

test "case doesn't matter in the name of some days, whatever its letters" {
  fair = "the Été = 2027-01-08\n"
  expect mistakes_in("{fair}the été = 2027-01-09") == "2 [été] this name is already defined"
  expect shifts_in("{fair}Ana: the été, 9am to noon", "2027-01-01", "2027-01-31")
    == ["Fri 2027-01-08 09:00 to 12:00"]
}

test "a name means the same days or the same volunteer, however it's typed" {
  name = each("Fair", "Été", "Noël", "Straßenfest", "Πάσχας", "Пасха", "Tết")
  respelled = each(respellings(name))
  definition = "the {name} = 2027-01-08\n"
  expect mistakes_in("{definition}the {respelled} = 2027-01-09").ends_with("already defined")

  file = """
    {definition}
    {name}: 2027-01-08 and 2027-01-09, 9am to noon
    {respelled}: away the {respelled}
    """
  expect shifts_in(file, "2027-01-01", "2027-01-31") == ["Sat 2027-01-09 09:00 to 12:00"]
}

test "joined files may spell one volunteer's name in several ways" with scenarios {
  crew = "\u{feff}Zoë  Park: every Monday, 9am to noon\r\n"
    + "\u{feff}# The second file\r\n"
    + "ZOË PARK: every Tuesday, 9am to noon # since May\r\n"
    + "zoë park\u{200b}: away 2027-01-04 from 10am to 11am\r\n"
  listed = """
    Zoë Park
      Mon 2027-01-04 09:00 to 10:00
      Mon 2027-01-04 11:00 to 12:00
      Tue 2027-01-05 09:00 to 12:00
    """
  expect_printed(crew, one_week, listed)
}
