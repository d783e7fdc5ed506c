// There are few minutes, so that intervals often overlap, touch and tie.
type Minute = Int where -6 <= it <= 6

fn between(a: Int, b: Int) -> Interval { Interval { start: min(a, b), end: max(a, b) + 1 } }

fn on_at(tracks: [List<Interval>], minute: Int) -> List<Int> {
  var on = List<Int>()
  for track, intervals in tracks {
    if intervals.any(interval => interval.start <= minute and minute < interval.end) {
      on.push(track)
    }
  }

  on
}

test "a sweep stops at each change, and nowhere else" (
  ends: List<List<(Minute, Minute)>>,
  start: Minute,
) {
  tracks = ends.map(pairs => pairs.map(((a, b)) => between(a, b)))
  var sweep = Sweep(tracks, start)
  while sweep.now < 9 {
    next = sweep.steady_until(9)
    for minute in sweep.now..next { expect sweep.on == on_at(tracks, minute) }
    expect next == 9 or sweep.on != on_at(tracks, next)
    sweep.move_to(next)
  }
}

test "a sweep can pass over several changes at once" {
  var sweep = Sweep([[between(1, 2), between(5, 9)], [between(0, 3)], [between(2, 6)]], 0)
  sweep.move_to(6)
  expect sweep.on == [0, 2]
}
