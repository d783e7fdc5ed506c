import ./helpers { mistakes_in, shifts_in }

test "a volunteer's lines are gathered, whatever the name's case and spacing" {
  schedule = read_roster("""
    # The night crew

    Zoë  Park: every Friday, 10pm to 6am  # since May
    Ben: every day, noon to 1pm
      ZOË PARK : every Sunday, all day
    """)
  expect schedule.volunteers.map(v => "{v.name} {v.phrases.size}") == ["Zoë Park 2", "Ben 1"]
}

// Joining two files can leave a byte-order mark before a name, and pasting can leave the others.
test "an invisible character in a name doesn't keep time away from that line" {
  name = each("\u{feff}Ana Lee", "Ana Lee\u{200b}", "A\u{ad}na Lee", "Ana \u{2060} Lee")
  file = """
    Ana Lee: every day, 9am to noon
    {name}: every day, 1pm to 2pm
    Ana Lee: away 2027-01-05
    """
  expect read_roster(file).volunteers.map(v => "{v.name} {v.phrases.size} {v.away.size}")
    == ["Ana Lee 2 1"]
}

test "a name is shown with its joiners, but can't be made of them alone" {
  name = "علی\u{200c}رضا"
  expect read_roster("{name}: every day, all day").volunteers.map(v => v.name) == [name]
  expect mistakes_in("\u{200b} \u{200c}: every day, all day")
    == "1 [\u{200b}] expected a name and a colon, such as `Ana:`"
}

test "a byte-order mark, tabs and CR LF are accepted" {
  expect read_roster("\u{feff}Ana:\tevery day, all day\r\n")
    == read_roster("Ana: every day, all day")
}

test "a byte-order mark is accepted where two files were joined" {
  expect mistakes_in("\u{feff}Ana: every day, all day\n\u{feff}# Night crew\n") == ""
}

test "joined files read the same with their byte-order marks as without" {
  starts = [
    "",
    "\n",
    "# crew\n",
    "the fair = 2027-01-08\n",
    "Ben: every day, all day\n",
    "Ana: away 2027-01-08\n",
  ]
  files = ["Ana: every day, all day\n", each(starts), each(starts)]
  (plain, marked) = (files.join(""), files.map(file => "\u{feff}{file}").join(""))
  expect mistakes_in(marked) == mistakes_in(plain)
  if mistakes_in(plain).is_empty() { expect read_roster(marked) == read_roster(plain) }
}

test "an empty file has no volunteers" { expect read_roster("").volunteers.is_empty() }

test "each line with a mistake is reported" {
  expect mistakes_in("Ana: every Fryday, all day\nBen: every day, all day\n\nCy:") == """
    1 [Fryday] expected a weekday, such as `Friday`, but found `fryday`
    4 [] expected days, such as `every Friday`, but the line ends
    """
}

test "one wrong line of any kind, in any place, rejects the file" {
  (wrong, pointed) = each(
    ("Ben: every Friday, 10 to 6am", "10"),
    ("Ben: away someday", "someday"),
    ("the gala = someday", "someday"),
    ("need 2: someday", "someday"),
    ("need two: every day, all day", "need two"),
    ("someday", "someday"),
    (", # Ben", ","),
    ("# \u{7}", "\u{7}"),
  )
  var lines: List<Str> = [
    "Ben: every day, all day",
    "the fair = 2027-01-08",
    "",
    " \t\u{a0}# crew",
    "Ana: the fair, all day",
    "Ana: away the fair",
  ]
  expect mistakes_in(lines.join("\n")) == ""

  at = each(1..=6)
  lines.insert(at, wrong)
  mistakes = mistakes_in(lines.join(each("\n", "\r\n")))
  expect mistakes.starts_with("{at + 1} [{pointed}] ") and mistakes.lines().size == 1
}

test "a name may end in a digit, and is one person only if its words are the same" {
  names: List<Text> = ["Ana 2", "Ana", "Jo Ann", "Joann"]
  file = names.map(name => "{name}: 2027-01-08, 09:00 to 12:00\n").join("")
  expect read_roster(file).volunteers.map(v => v.name) == names
}

// Names are drawn from these words and marks. Each says whether it makes the name a slip.
table NameWord | written: Str     | is_slip: Bool {
  ana          | "Ana"            | false
  emile        | "Émile"          | false
  misaki       | "美咲"           | false
  needham      | "Needham"        | false
  hathaway     | "Hathaway"       | false
  kneeded      | "Kneeded"        | false
  accented     | "Awaý"           | false
  hidden_break | "Hath\u{ad}away" | false
  need         | "need"           | true
  needs        | "Needs"          | true
  needed       | "Needed"         | true
  away         | "away"           | true
  hidden_away  | "aw\u{200b}ay"   | true
}

table NameMark | written: Str | may_begin: Bool | may_follow: Bool {
  space        | " "          | true            | true
  no_break     | "\u{a0}"     | true            | true
  digit        | "2"          | true            | true
  arabic_digit | "٣"          | true            | true
  slashes      | "// "        | false           | true
  dash         | "-"          | false           | true
  quoted       | "> "         | false           | true
  bracket      | " ("         | false           | true
  apostrophe   | "’"          | false           | true
  underscore   | "_"          | false           | true
  bullet       | "• "         | false           | true
  semicolon    | ";"          | false           | false
}

// Each line that's accepted puts somebody on, so it has to be under a person's name.
test "a name makes a volunteer just if no part of it is a slip" (
  lead: NameMark?,
  others: List<(NameMark, NameWord)>,
) {
  for first in NameWord.all {
    var typed = "{lead?.written else ""}{first.written}"
    for (mark, word) in others { typed.add("{mark.written}{word.written}") }
    is_person = (lead?.may_begin else true)
      and not first.is_slip
      and others.all(((mark, word)) => mark.may_follow and not word.is_slip)

    for name in respellings(typed) {
      line = "{name}: every day, all day"
      if is_person {
        expect read_roster(line).volunteers.size == 1
      } else {
        expect mistakes_in(line).starts_with("1 [{unicode.trim(name)}] ")
      }
    }
  }
}

test "a stray = in a phrase is pointed to, and doesn't make it a definition" {
  expect mistakes_in("Ana: every Friday = all day").starts_with("1 [=] expected a comma")
}

test "a line needs a name" {
  line = each("every day, all day", "every day, 22:00 to 06:00")
  expect mistakes_in(line) == "1 [every] expected a name and a colon, such as `Ana:`"
  expect mistakes_in(" : {line}") == "1 [:] expected a name and a colon, such as `Ana:`"
}

test "damaged text is refused, even in a comment" {
  expect mistakes_in("# crew\rAna: every day, all day")
    == "1 [\r] this is a control character, U+000D"
  expect mistakes_in(['Z', 'o', 0xeb, ':']) == "1 [\u{fffd}] this isn't valid UTF-8"
}

test "every other Friday, ten at night to six in the morning, except over the holidays" {
  file = """
    the holidays = every December 24 through January 1, 2027-01-16
    Ana: every other Friday starting 2026-12-04, 10pm to 6am, except the Holidays
    """
  expect shifts_in(file, "2026-12-14", "2027-01-31") == [
    "Fri 2026-12-18 22:00 to Sat 2026-12-19 06:00",
    "Sat 2027-01-02 00:00 to 06:00",
    "Fri 2027-01-15 22:00 to 24:00",
    "Fri 2027-01-29 22:00 to Sat 2027-01-30 06:00",
  ]
}

test "named days can be offered, and can be built from each other without growing" {
  var file = "the d0=2027-01-08\n"
  for n in 1..=100 { file.add("the d{n} = the d{n - 1}, the d{n - 1}\n") }
  expect shifts_in("{file}Ana: the d100, 9am to noon", "2027-01-01", "2027-01-31")
    == ["Fri 2027-01-08 09:00 to 12:00"]
}

test "a name is defined once, above its uses" {
  expect mistakes_in("Ana: every day, all day, except the fair\nthe fair = 2027-01-08")
    .starts_with("1 [fair] expected `first` to `fifth`, `last`, or a name that a line above")
  expect mistakes_in("the fair = the fair").starts_with("1 [fair] expected `first`")
  expect mistakes_in("the fair = 2027-01-08\nthe Fair = 2027-01-09")
    == "2 [Fair] this name is already defined"
}

test "case doesn't matter in the name of some days, whatever its letters" {
  fair = "the Été = 2027-01-08\n"
  expect mistakes_in("{fair}the été = 2027-01-09") == "2 [été] this name is already defined"
  expect shifts_in("{fair}Ana: the été, 9am to noon", "2027-01-01", "2027-01-31")
    == ["Fri 2027-01-08 09:00 to 12:00"]
}

fn respellings(name: Str) -> List<Text> {
  [unicode.upper(name), unicode.lower(name), unicode.nfd(name), "{name}\u{200b}", "\u{ad}{name}"]
}

test "a name means the same days or the same volunteer, however it's typed" {
  name = each("Fair", "Été", "Noël", "Straßenfest", "Πάσχας", "Пасха", "Tết")
  respelled = each(respellings(name))
  definition = "the {name} = 2027-01-08\n"
  expect mistakes_in("{definition}the {respelled} = 2027-01-09").ends_with("already defined")

  file = """
    {definition}
    {name}: 2027-01-08 and 2027-01-09, 9am to noon
    {respelled}: away the {respelled}
    """
  expect shifts_in(file, "2027-01-01", "2027-01-31") == ["Sat 2027-01-09 09:00 to 12:00"]
}

test "malformed definitions are refused" {
  expect mistakes_in("fair = 2027-01-08").starts_with("1 [fair] a definition begins like")
  expect mistakes_in("the book fair = 2027-01-08").starts_with("1 [book] expected a name of one")
  expect mistakes_in("the , = 2027-01-08").starts_with("1 [,] expected a name of one")
  expect mistakes_in("the \u{200b} = 2027-01-08").starts_with("1 [\u{200b}] expected a name of one")
  expect mistakes_in("the last = 2027-01-08").starts_with("1 [last] this word counts weekdays")
  expect mistakes_in("the fair = 2027-01-08 2027-01-09")
    .starts_with("1 [2027-01-09] expected a comma")
}

test "a wrong definition is reported once, and not where it's used" {
  expect mistakes_in("the fair = 2027-02-30\nAna: every day, all day, except the fair")
    == "1 [2027-02-30] there's no such date"
}

test "time away is taken from all of that volunteer's lines, and from nobody else's" {
  file = """
    Ana: every Friday, 10pm to 6am
    Ben: every Monday, 9am to noon
    ana: away 2027-01-09 through 2027-01-11
    Ana: away every Monday from 10am to 11am
    Ben: away 2027-01-08
    Ana: every Monday, 9am to noon
    """
  expect shifts_in(file, "2027-01-04", "2027-01-11") == [
    "Mon 2027-01-04 09:00 to 10:00",
    "Mon 2027-01-04 11:00 to 12:00",
    "Fri 2027-01-08 22:00 to 24:00",
  ]
}

test "doubtful time away is refused" {
  offer = "Ana Lee: every day, all day\n"
  expect mistakes_in("{offer}  Anna Lee : away 2027-01-09")
    == "2 [Anna Lee] no line above gives hours for this name"
  expect mistakes_in("{offer}Ana Lee: away Friday").starts_with("2 [Friday] this could be one week")
  expect mistakes_in("{offer}Ana Lee: away 2027-01-09, 2027-01-10")
    == "2 [,] expected the end of the line, but found `,`"
}

test "hours with a Latin-1 comment are still a line above" {
  file = concat(["Ana: every Friday, all day # caf", [0xe9], "\nAna: away 2027-01-08"])
  expect mistakes_in(file) == "1 [\u{fffd}] this isn't valid UTF-8"
}
