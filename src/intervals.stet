// Stretches of time on the wall clock.

pub const minutes_per_day = 24 * 60

// The minutes from `start` up to, but not including, `end`. They count from 1970-01-01 00:00 on the
// local clock, where every day runs from 00:00 to 24:00 even if the clocks change during it.
pub data Interval { start: Int, end: Int } where start < end

Interval is Ordered

pub spec fn Interval.covers(self, minute: Int) -> Bool { @start <= minute < @end }

pub spec fn Interval.contains(self, other: Interval) -> Bool {
  @start <= other.start and other.end <= @end
}

pub spec fn any_covers(intervals: [Interval], minute: Int) -> Bool {
  any interval in intervals { interval.covers(minute) }
}

// The pieces are in order, and no two of them touch, so none could be joined.
pub spec fn are_apart(pieces: [Interval]) -> Bool {
  every i in 0..pieces.size {
    every j in 0..i { pieces[j].end < pieces[i].start }
  }
}

// Earlier starts come first, and then earlier ends. No interval is there twice.
pub spec fn are_in_order(intervals: [Interval]) -> Bool {
  every i in 0..intervals.size {
    every j in 0..i {
      intervals[j].start < intervals[i].start
        or (intervals[j].start == intervals[i].start and intervals[j].end < intervals[i].end)
    }
  }
}

pub fn Interval.overlaps(self, other: Interval) -> Bool {
  claim result == any minute: Int { @covers(minute) and other.covers(minute) }

  spec later_start = max(@start, other.start)
  prove if later_start < min(@end, other.end) { @covers(later_start) and other.covers(later_start) }
  @start < other.end and other.start < @end
}

// Returns what's left of the pieces outside `cut`.
fn subtract(pieces: [Interval], cut: Interval) -> List<Interval> {
  claim every minute: Int {
    any_covers(result, minute) == (any_covers(pieces, minute) and not cut.covers(minute))
  }

  claim if are_apart(pieces) { are_apart(result) }

  var left = List<Interval>()
  for piece in pieces {
    if piece.start < cut.start {
      left.push(Interval { start: piece.start, end: min(piece.end, cut.start) })
    }

    if cut.end < piece.end {
      left.push(Interval { start: max(piece.start, cut.end), end: piece.end })
    }
  }

  left
}

pub fn subtract_all(take pieces: List<Interval>, cuts: [Interval]) -> List<Interval> {
  claim every minute: Int {
    any_covers(result, minute) == (any_covers(old pieces, minute) and not any_covers(cuts, minute))
  }

  claim if are_apart(old pieces) { are_apart(result) }

  for cut in cuts { pieces = subtract(pieces, cut) }

  pieces
}

// Returns the same time in as few pieces as it can be.
pub fn joined(intervals: [Interval]) -> List<Interval> {
  claim every minute: Int { any_covers(result, minute) == any_covers(intervals, minute) }
  claim are_apart(result)

  var pieces = List<Interval>()
  by_start = intervals.sorted()
  for at, interval in by_start {
    invariant every minute: Int {
      any_covers(pieces, minute) == any_covers(by_start[..at], minute)
    }

    invariant every piece in pieces {
      every later in by_start[at..] { piece.start <= later.start }
    }

    if pieces.last() is some(last) and interval.start <= last.end {
      pieces[pieces.size - 1] = Interval { start: last.start, end: max(last.end, interval.end) }
    } else {
      pieces.push(interval)
    }
  }

  pieces
}
