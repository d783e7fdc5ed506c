import ./helpers { between, shifts_in }

test "a run is one shift, from its earliest start to its latest end" {
  expect join_short_runs([between(10, 50), between(20, 30), between(50, 70), between(60, 65)])
    == [between(10, 70)]
  expect join_short_runs([]).is_empty()
}

test "a break of a minute keeps shifts apart" {
  shifts = [between(10, 20), between(21, 30)]
  expect join_short_runs(shifts) == shifts
}

test "a run of 24 hours is joined, and none of a longer one is" {
  expect join_short_runs([between(0, 60), between(30, 720), between(720, 1440)])
    == [between(0, 1440)]

  longer = [between(0, 60), between(30, 720), between(720, 1441)]
  expect join_short_runs(longer) == longer
}

test "the runs on both sides of a long one are still joined" {
  long_run: List<Interval> = [between(100, 1000), between(1000, 2000), between(1100, 1200)]
  shifts = [between(0, 50), between(50, 99)] + long_run + [between(2001, 2010), between(2005, 2020)]
  expect join_short_runs(shifts) == [between(0, 99)] + long_run + [between(2001, 2020)]
}

test "a joined shift is listed whole in a span that has any of it" {
  file = "Ana: 2027-01-06, 6pm to midnight\nAna: 2027-01-07, 00:00 to 1am"
  day = each("2027-01-06", "2027-01-07")
  expect shifts_in(file, day, day) == ["Wed 2027-01-06 18:00 to Thu 2027-01-07 01:00"]
}

test "a shift that only touches the span isn't listed" {
  file = "Ana: 2027-01-06 and 2027-01-08, 00:00 to noon\nAna: every Wed and Fri, noon to midnight"
  expect shifts_in(file, "2027-01-07", "2027-01-07").is_empty()
}

test "the minute that makes a run too long can be a day before the span" {
  file = "Ana: 2027-01-06, 00:01 to 12:00\nAna: 2027-01-06, 12:00 to 00:01\n"
  expect shifts_in(file, "2027-01-07", "2027-01-07")
    == ["Wed 2027-01-06 00:01 to Thu 2027-01-07 00:01"]
  expect shifts_in("{file}Ana: 2027-01-05, 23:00 to 00:01", "2027-01-07", "2027-01-07")
    == ["Wed 2027-01-06 12:00 to Thu 2027-01-07 00:01"]
}

test "or a day after it" {
  file = "Ana: 2027-01-07, 23:59 to 12:00\nAna: 2027-01-08, 12:00 to 23:59\n"
  expect shifts_in(file, "2027-01-07", "2027-01-07")
    == ["Thu 2027-01-07 23:59 to Fri 2027-01-08 23:59"]
  expect shifts_in("{file}Ana: 2027-01-08, 23:59 to 01:00", "2027-01-07", "2027-01-07")
    == ["Thu 2027-01-07 23:59 to Fri 2027-01-08 12:00"]
}

test "runs cross the ends of the widest span" {
  file = "Ana: every day, 10pm to midnight\nAna: every day, 00:00 to 6am, except 3am to 6am"
  expect shifts_in(file, "0001-01-01", "0001-01-01")[0]
    == "Sun 0000-12-31 22:00 to Mon 0001-01-01 03:00"
  expect shifts_in(file, "9998-12-31", "9998-12-31")[1]
    == "Thu 9998-12-31 22:00 to Fri 9999-01-01 03:00"
}
