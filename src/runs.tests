fn between(start: Int, end: Int) -> Interval { Interval { start, end } }

test "a run is one shift, from its earliest start to its latest end" {
  expect join_short_runs([between(10, 50), between(20, 30), between(50, 70), between(60, 65)])
    == [between(10, 70)]
  expect join_short_runs([]).is_empty()
}

test "a break of a minute keeps shifts apart" {
  shifts = [between(10, 20), between(21, 30)]
  expect join_short_runs(shifts) == shifts
}

test "a run of 24 hours is joined, and none of a longer one is" {
  expect join_short_runs([between(0, 60), between(30, 720), between(720, 1440)])
    == [between(0, 1440)]

  longer = [between(0, 60), between(30, 720), between(720, 1441)]
  expect join_short_runs(longer) == longer
}

test "the runs on both sides of a long one are still joined" {
  long_run: List<Interval> = [between(100, 1000), between(1000, 2000), between(1100, 1200)]
  shifts = [between(0, 50), between(50, 99)] + long_run + [between(2001, 2010), between(2005, 2020)]
  expect join_short_runs(shifts) == [between(0, 99)] + long_run + [between(2001, 2020)]
}
