import ./helpers { between }

// There are few minutes, so that intervals often overlap, touch and tie.
type Minute = Int where -6 <= it <= 6

fn on_at(tracks: [List<Interval>], minute: Int) -> List<Int> {
  var on = List<Int>()
  for track, intervals in tracks {
    if intervals.any(interval => interval.start <= minute and minute < interval.end) {
      on.push(track)
    }
  }

  on
}

test "a sweep stops at each change, and nowhere else" (
  ends: List<List<(Minute, Minute)>>,
  start: Minute,
) {
  tracks = ends.map(pairs => pairs.map(((a, b)) => between(min(a, b), max(a, b) + 1)))
  var sweep = Sweep(tracks, start)
  while sweep.now < 9 {
    next = sweep.steady_until(9)
    for minute in sweep.now..next { expect sweep.on == on_at(tracks, minute) }
    expect next == 9 or sweep.on != on_at(tracks, next)
    sweep.move_to(next)
  }
}

test "a sweep can pass over several changes at once" {
  var sweep = Sweep([[between(1, 3), between(5, 10)], [between(0, 4)], [between(2, 7)]], 0)
  sweep.move_to(6)
  expect sweep.on == [0, 2]
}
