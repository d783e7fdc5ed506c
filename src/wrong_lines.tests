// Each wrong line is reported, and no other line is blamed for it.
import server/scenarios
import ./command { expect_refused_at, one_week, run_on }
import ./helpers { find_mistakes, mistakes_in }
import ./small_hours { is_about_small_hours }

test "each line with a mistake is reported" {
  expect mistakes_in("Ana: every Fryday, all day\nBen: every day, all day\n\nCy:") == """
    1 [Fryday] expected a weekday, such as `Friday`, but found `fryday`
    4 [] expected days, such as `every Friday`, but the line ends
    """
}

test "one wrong line of any kind, in any place, rejects the file" {
  (wrong, pointed) = each(
    ("Ben: every Friday, 10 to 6am", "10"),
    ("Ben: away someday", "someday"),
    ("the gala = someday", "someday"),
    ("need 2: someday", "someday"),
    ("need two: every day, all day", "need two"),
    ("someday", "someday"),
    (", # Ben", ","),
    ("# \u{7}", "\u{7}"),
  )
  var lines: List<Str> = [
    "Ben: every day, all day",
    "the fair = 2027-01-08",
    "",
    " \t\u{a0}# crew",
    "Ana: the fair, all day",
    "Ana: away the fair",
  ]
  expect mistakes_in(lines.join("\n")) == ""

  at = each(1..=6)
  lines.insert(at, wrong)
  mistakes = mistakes_in(lines.join(each("\n", "\r\n")))
  expect mistakes.starts_with("{at + 1} [{pointed}] ") and mistakes.lines().size == 1
}

test "a wrong definition is reported once, and not where it's used" {
  expect mistakes_in("the fair = 2027-02-30\nAna: every day, all day, except the fair")
    == "1 [2027-02-30] there's no such date"
}

test "hours with a Latin-1 comment are still a line above" {
  file = concat(["Ana: every Friday, all day # caf", [0xe9], "\nAna: away 2027-01-08"])
  expect mistakes_in(file) == "1 [\u{fffd}] this isn't valid UTF-8"
}

test "a right `away` line isn't blamed for a mistake in the hours" with scenarios {
  crew = """
    Ana: every Friday, 10pm to 6am
    Ana: every Thursday, 10 to 6am
    Ana: away 2027-01-08 from 2am to 6am
    """
  expect_refused_at("2:22", crew)
}

// Each line has the volunteer whose hours depend on it.
const opening_lines = [
  ("the eve = every Thursday", "Cy"),
  ("the nights = the eve, every Friday", "Cy"),
  ("Cy: the nights, 10pm to 6am", "Cy"),
  ("Ana: every Friday, 10pm to 6am, except the eve", "Ana"),
]

// The lines that may follow those.
table DependentLine | written: Str                           | whose: Str {
  cy_away_friday    | "Cy: away 2027-01-08 from 2am to 3am"  | ""
  cy_away_thursday  | "Cy: away 2027-01-07 from 2am to 3am"  | ""
  ana_thursday      | " ANA : every Thursday, 10pm to 6am"   | "Ana"
  ana_away_friday   | "Ana: away 2027-01-08 from 2am to 3am" | ""
  ana_away_someday  | "Ana: away someday"                    | ""
  ben_friday        | "Ben: every Friday, 10pm to 6am"       | "Ben"
  ben_away_friday   | "Ben: away 2027-01-08 from 2am to 3am" | ""
  need              | "need 1: the nights, 10pm to 6am"      | ""
}

// Returns the position of each line that's refused, with its message.
fn errors_of(lines: [Text]) -> List<(Int, Text)> {
  find_mistakes(lines.join("\n")).map(found => (found.number - 1, found.mistake.message))
}

test "spoiling a line blames no other, and holds back only its volunteer's \"Friday night\"" (
  picks: [DependentLine; 6],
) {
  file = opening_lines[..] + picks.map(pick => (pick.written, pick.whose))
  lines = file.map(line => Text(line.0))
  before = errors_of(lines)
  for at, (_, whose) in file {
    for flaw in [" oops", ", except 10 to 6am", "\u{7}", " # caf\u{fffd}"] {
      var spoiled = copy lines
      spoiled[at].add(flaw)
      after = errors_of(spoiled)
      expect after.count(error => error.0 == at) == 1
      expect after.filter(error => error.0 != at) == before.filter(((other, message)) => {
        other != at and not (is_about_small_hours(message) and lines[other].starts_with("{whose}:"))
      })
    }
  }
}

test "a wrong definition still takes its name" with scenarios {
  crew = """
    the fair = 2027-02-30
    Ana: the fair, 10pm to 6am
    the Fair = 2027-02-27
    """
  ended = run_on(crew, one_week)
  expect ended.exit_code == 1 and ended.stdout.is_empty() and ended.stderr.contains("-:3:5: ")
  expect mistakes_in(crew)
    == "1 [2027-02-30] there's no such date\n3 [Fair] this name is already defined"
}

test "an `except` is still checked against the days that are known, beside a wrong definition" {
  file = """
    the fair = someday
    the nights = the fair, every Friday
    Ana: the nights, 10pm to 6am, except Friday from 2am to 3am
    """
  expect find_mistakes(file).map(found => found.number) == [1, 3]
}
