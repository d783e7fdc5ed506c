import server/scenarios
import ./command { expect_printed, one_week, run_on }
import ./helpers { mistakes_in, refusal }
import ./read_roster { read_roster }

test "a need has a number from 1 to 999, and isn't a volunteer" {
  (name, count) = each(
    ("need 1", 1),
    ("Need 2", 2),
    (" NEED\t999 ", 999),
    ("need\u{a0} 07", 7),
    ("\u{200b}ne\u{ad}ed 10", 10),
  )
  schedule = read_roster("{name}: every day, all day")
  expect schedule.volunteers.is_empty() and schedule.needs.map(need => need.count) == [count]
}

test "any other name that begins with the word `need` or `needs` is a wrong line" {
  name = each(
    "need",
    "Needs",
    "needs 2",
    "NEEDS\u{200b} 2",
    "need two",
    "need 0",
    "need 1000",
    "need 99999999999999999999",
    "need -1",
    "need +2",
    "need 2.5",
    "need 1_0",
    "need 2 3",
    "need 2 people",
    "need ２",
    "need, 2",
    "Need Smith",
    "need2",
    "need-2",
    "Needs-2",
    "NEEDS2",
    "need\u{200b}2",
    "need_2",
    "need(2)",
    "need–2",
    "need２",
    "need's",
    "Need-Smith",
  )
  expect mistakes_in("  {name} : {each("every day, all day", "away 2027-01-08")}")
    == "1 [{name}] expected `need` and a number from 1 to 999 in digits, such as `need 2:`"
}

test "a name that only has those letters is still a volunteer's" {
  name = each("Needham", "Needham 2", "Needs\u{200b}on", "Needé", "Need美", "Nee")
  schedule = read_roster("{name}: every day, all day")
  expect schedule.needs.is_empty() and schedule.volunteers.map(v => v.name) == [name]
}

test "an accent makes another letter, whichever way it's typed" {
  name = each("Nee\u{1e0d}", "Need\u{323}", "Need\u{15b}", "Needs\u{301}")
  expect read_roster("{name}: every day, all day").volunteers.map(v => v.name) == [name]
}

test "a need's hours are read as a volunteer's are, wherever it stands" {
  phrase = "every Friday, 6pm to 8am, except the fair, except Saturday from 2am to 3am"
  var lines: List<Text> = ["the fair = 2027-01-08", "Ana: {phrase}", "Ana: away 2027-01-15"]
  lines.insert(each(1..=3), "need 2: {phrase}")
  schedule = read_roster(lines.join("\n"))
  expect schedule.needs.map(need => need.phrase) == schedule.volunteers[0].phrases
}

test "a need's hours are refused as a volunteer's are" {
  phrase = each(
    "",
    "Friday, 6pm to 8am",
    "every Friday, 10 to 6am",
    "the fair, all day",
    "every Friday, 10pm to 6am, except Friday from 2am to 3am",
    "every Friday, all day please",
  )
  expect mistakes_in("need 2: {phrase}") == "1 {refusal(phrase)}"
}

test "a need's colon isn't taken for a time's" {
  expect read_roster("need 2:2027-01-08, all day") == read_roster("need 2: 2027-01-08, all day")
  expect mistakes_in("need 2 every day, 09:00 to 10:00")
    == "1 [need 2 every day, 09] expected `need` and a number from 1 to 999 in digits, such as `need 2:`"
}

test "a need is never away" {
  expect mistakes_in("need 2: every day, all day\nneed 2: Away 2027-01-08")
    == "2 [Away] a need can't be `away`: add `, except` to the line that gives it"
}

test "the list leaves needs out" with scenarios {
  crew = """
    need 1: every Monday through Friday, 9am to 5pm, except noon to 1pm, except Wednesday
    Needham: every Monday through Friday, 9am to noon
    Eve: every day, 1pm to 5pm, except Wednesday
    """
  printed = """
    Needham
      Wed 2027-01-06 09:00 to 12:00
      Thu 2027-01-07 09:00 to 12:00

    Eve
      Thu 2027-01-07 13:00 to 17:00
    """
  expect_printed(crew, "--from 2027-01-06 --to 2027-01-07", printed)
}

test "a slip in a need's name is refused, and doesn't fill the gap" with scenarios {
  (first_line, slip, option) = each(("need 1", "need2", " --gaps"), ("Ana", "Needs-2", ""))
  crew = "{first_line}: every Friday, 6pm to 10pm\n{slip}: every Friday, 6pm to 10pm\n"
  ended = run_on(crew, "{one_week}{option}")
  expect ended.exit_code == 1 and ended.stdout.is_empty()
  expect ended.stderr.starts_with("-:2:1: expected `need` and a number")
}
