import server/scenarios
import ./command { expect_printed, one_week }
import ./helpers { between, shifts_in }

test "a run is one shift, from its earliest start to its latest end" {
  expect join_short_runs([between(10, 50), between(20, 30), between(50, 70), between(60, 65)])
    == [between(10, 70)]
  expect join_short_runs([]).is_empty()
}

test "a break of a minute keeps shifts apart" {
  shifts = [between(10, 20), between(21, 30)]
  expect join_short_runs(shifts) == shifts
}

test "a run of 24 hours is joined, and none of a longer one is" {
  expect join_short_runs([between(0, 60), between(30, 720), between(720, 1440)])
    == [between(0, 1440)]

  longer = [between(0, 60), between(30, 720), between(720, 1441)]
  expect join_short_runs(longer) == longer
}

test "the runs on both sides of a long one are still joined" {
  long_run: List<Interval> = [between(100, 1000), between(1000, 2000), between(1100, 1200)]
  shifts = [between(0, 50), between(50, 99)] + long_run + [between(2001, 2010), between(2005, 2020)]
  expect join_short_runs(shifts) == [between(0, 99)] + long_run + [between(2001, 2020)]
}

test "a joined shift is listed whole in a span that has any of it" {
  file = "Ana: 2027-01-06, 6pm to midnight\nAna: 2027-01-07, 00:00 to 1am"
  day = each("2027-01-06", "2027-01-07")
  expect shifts_in(file, day, day) == ["Wed 2027-01-06 18:00 to Thu 2027-01-07 01:00"]
}

test "a shift that only touches the span isn't listed" {
  file = "Ana: 2027-01-06 and 2027-01-08, 00:00 to noon\nAna: every Wed and Fri, noon to midnight"
  expect shifts_in(file, "2027-01-07", "2027-01-07").is_empty()
}

test "the minute that makes a run too long can be a day before the span" {
  file = "Ana: 2027-01-06, 00:01 to 12:00\nAna: 2027-01-06, 12:00 to 00:01\n"
  expect shifts_in(file, "2027-01-07", "2027-01-07")
    == ["Wed 2027-01-06 00:01 to Thu 2027-01-07 00:01"]
  expect shifts_in("{file}Ana: 2027-01-05, 23:00 to 00:01", "2027-01-07", "2027-01-07")
    == ["Wed 2027-01-06 12:00 to Thu 2027-01-07 00:01"]
}

test "or a day after it" {
  file = "Ana: 2027-01-07, 23:59 to 12:00\nAna: 2027-01-08, 12:00 to 23:59\n"
  expect shifts_in(file, "2027-01-07", "2027-01-07")
    == ["Thu 2027-01-07 23:59 to Fri 2027-01-08 23:59"]
  expect shifts_in("{file}Ana: 2027-01-08, 23:59 to 01:00", "2027-01-07", "2027-01-07")
    == ["Thu 2027-01-07 23:59 to Fri 2027-01-08 12:00"]
}

test "runs cross the ends of the widest span" {
  file = "Ana: every day, 10pm to midnight\nAna: every day, 00:00 to 6am, except 3am to 6am"
  expect shifts_in(file, "0001-01-01", "0001-01-01")[0]
    == "Sun 0000-12-31 22:00 to Mon 0001-01-01 03:00"
  expect shifts_in(file, "9998-12-31", "9998-12-31")[1]
    == "Thu 9998-12-31 22:00 to Fri 9999-01-01 03:00"
}

test "a shift that's carried on by another line is listed as one" with scenarios {
  expect_printed(
    "Ana: every Wednesday, 6pm to 10pm\nAna: 2027-01-06, 10pm to 1am\n",
    one_week,
    "Ana\n  Wed 2027-01-06 18:00 to Thu 2027-01-07 01:00",
  )
}

test "a run can have many shifts, but only one volunteer's" with scenarios {
  crew = """
    Ben: every Tuesday, 3pm to 6pm
    Chi: every Tuesday, 6pm to 9pm
    BEN: every Tuesday and Thursday, 9am to noon
    Ben: the first Tuesday of each month, 11am to 4pm
    Ben: 2027-01-05, 4:30pm to 5pm
    """
  listed = """
    Ben
      Tue 2027-01-05 09:00 to 18:00
      Thu 2027-01-07 09:00 to 12:00

    Chi
      Tue 2027-01-05 18:00 to 21:00
    """
  expect_printed(crew, one_week, listed)
}

test "shifts are joined at midnight, but not across a minute's break" with scenarios {
  crew = """
    Chi: every Friday, 6pm to midnight
    Chi: every Saturday, 00:00 to 2am
    Chi: every Saturday, 2:01am to 6am
    """
  listed = """
    Chi
      Fri 2027-01-08 18:00 to Sat 2027-01-09 02:00
      Sat 2027-01-09 02:01 to 06:00
    """
  expect_printed(crew, one_week, listed)
}

test "a run of more than 24 hours is listed shift by shift" with scenarios {
  crew = """
    Dev: every Tuesday, 8am to 8pm
    Dev: every Tuesday, 8pm to 8am
    Eve: every Tuesday, 8am to 2pm
    Eve: every Tuesday, 2pm to 8pm
    Eve: every Tuesday, 8pm to 8:01am
    Fay: every Wednesday and Thursday, all day
    """
  listed = """
    Dev
      Tue 2027-01-05 08:00 to Wed 2027-01-06 08:00

    Eve
      Tue 2027-01-05 08:00 to 14:00
      Tue 2027-01-05 14:00 to 20:00
      Tue 2027-01-05 20:00 to Wed 2027-01-06 08:01

    Fay
      Wed 2027-01-06 00:00 to 24:00
      Thu 2027-01-07 00:00 to 24:00
    """
  expect_printed(crew, one_week, listed)
}

test "exclusions and time away are taken out before shifts are joined" with scenarios {
  crew = """
    Fay: every Wednesday and Thursday, all day, except noon to 1pm
    Gus: every Friday, 6pm to 10pm, except 7pm to 8pm
    Gus: 2027-01-08, 7pm to 11pm
    Gus: away 2027-01-08 from 9pm to 9:30pm
    """
  listed = """
    Fay
      Wed 2027-01-06 00:00 to 12:00
      Wed 2027-01-06 13:00 to Thu 2027-01-07 12:00
      Thu 2027-01-07 13:00 to 24:00

    Gus
      Fri 2027-01-08 18:00 to 21:00
      Fri 2027-01-08 21:30 to 23:00
    """
  expect_printed(crew, one_week, listed)
}

test "joining makes no difference to the cover" with scenarios {
  crew = """
    need 1: every Wednesday, 6pm to 2am
    Ana: every Wednesday, 6pm to 10pm
    Ana: 2027-01-06, 9pm to 1am
    Needham: every Wednesday, 5pm to 6pm
    """
  printed = """
    Wed 2027-01-06 17:00 to 18:00  need 0, have 1: Needham
    Wed 2027-01-06 18:00 to Thu 2027-01-07 01:00  need 1, have 1: Ana
    Thu 2027-01-07 01:00 to 02:00  need 1, have 0, short 1
    """
  expect_printed(crew, "{one_week} --cover", printed)
}
