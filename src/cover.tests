import server/scenarios
import ./command { expect_printed }

test "each line has the need and who's on" with scenarios {
  file = """
    need 2: every Friday, 6pm to 8am
    Ana: every Friday, 10pm to 6am
    Ben: every Friday, 5pm to 2am
    """
  printed = """
    Fri 2027-01-08 17:00 to 18:00  need 0, have 1: Ben
    Fri 2027-01-08 18:00 to 22:00  need 2, have 1, short 1: Ben
    Fri 2027-01-08 22:00 to Sat 2027-01-09 02:00  need 2, have 2: Ana; Ben
    Sat 2027-01-09 02:00 to 06:00  need 2, have 1, short 1: Ana
    Sat 2027-01-09 06:00 to 08:00  need 2, have 0, short 2
    """
  expect_printed(file, "--from 2027-01-08 --to 2027-01-09 --cover", printed)
}

test "the largest need applies, and lines are cut at the span's edges" with scenarios {
  file = """
    the holidays = every December 24 through January 1
    need 1: every day, 10pm to 6am
    Need 3: the holidays, 8pm to 2am
    Dev: every day, 10pm to 6am
    Chi: every other Friday starting 2026-12-04, 10pm to 6am, except the holidays
    Dev: away 2027-01-02 from 10pm to 6am
    """
  printed = """
    Sat 2027-01-02 00:00 to 02:00  need 3, have 2, short 1: Dev; Chi
    Sat 2027-01-02 02:00 to 06:00  need 1, have 2: Dev; Chi
    Sat 2027-01-02 22:00 to 24:00  need 1, have 0, short 1
    """
  expect_printed(file, "--from 2027-01-02 --to 2027-01-02 --cover", printed)
}

test "a line lasts for days, through overlapping shifts and smaller needs" with scenarios {
  file = """
    Ana: every day, all day
    ANA: every Friday, 9am to noon
    need 2: every day, 8am to 8am next day
    need 1: every Friday, 10am to 11am
    """
  expect_printed(
    file,
    "--from 2027-01-07 --to 2027-01-09 --cover",
    "Thu 2027-01-07 00:00 to Sat 2027-01-09 24:00  need 2, have 1, short 1: Ana",
  )
}

test "a handover begins a new line, and idle time has none" with scenarios {
  file = "Ana: every day, 9am to noon, except 10am to 11am\nBen: every day, noon to 1pm"
  day = each(("0001-01-01", "Mon"), ("9998-12-31", "Thu"))
  printed = """
    {day.1} {day.0} 09:00 to 10:00  need 0, have 1: Ana
    {day.1} {day.0} 11:00 to 12:00  need 0, have 1: Ana
    {day.1} {day.0} 12:00 to 13:00  need 0, have 1: Ben
    """
  expect_printed(file, "--from {day.0} --to {day.0} --cover", printed)
}

test "a span with nothing in it says so" with scenarios {
  file = each("", "Ana: every Thursday, 6pm to midnight\nneed 1: every Saturday, all day")
  expect_printed(file, "--from 2027-01-08 --to 2027-01-08 --cover", "nothing needed or offered")
}
