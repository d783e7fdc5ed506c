// Moves forward in time through several tracks, such as one for each volunteer's shifts, and keeps
// a list of those that are on. The work goes by the number of changes, and not of minutes.
import ./intervals { Interval, any_covers, joined }

// At this minute, a track comes on or goes off.
data Change { minute: Int, track: Int, is_on: Bool }

pub spec fn is_on(tracks: [List<Interval>], track: Int, minute: Int) -> Bool {
  0 <= track < tracks.size and any_covers(tracks[track], minute)
}

// The numbers are in order, and none is there twice.
pub spec fn are_rising(numbers: [Int]) -> Bool {
  every i in 0..numbers.size {
    every j in 0..i { numbers[j] < numbers[i] }
  }
}

spec fn are_latest_first(changes: [Change]) -> Bool {
  every i in 0..changes.size {
    every j in 0..i { changes[i].minute <= changes[j].minute }
  }
}

spec fn has_change(changes: [Change], track: Int, after: Int, until: Int) -> Bool {
  any change in changes { change.track == track and after < change.minute <= until }
}

// Each change is true and is still to come, and no track comes on or goes off without one.
spec fn foretell(changes: [Change], tracks: [List<Interval>], now: Int) -> Bool {
  (every change in changes {
    now < change.minute and change.is_on == is_on(tracks, change.track, change.minute)
  })
    and every track: Int {
      every earlier: Int {
        every later: Int {
          if now <= earlier < later
              and is_on(tracks, track, earlier) != is_on(tracks, track, later) {
            has_change(changes, track, earlier, later)
          }
        }
      }
    }
}

pub type Sweep {
  pub readonly tracks: ProofOnly<List<List<Interval>>>,
  pub readonly now: Int,
  pub readonly on: List<Int>,  // Positions in `tracks`.
  upcoming: List<Change>,
}
  claim every track: Int { @on.has(track) == is_on(@tracks, track, @now) }
  claim are_rising(@on)
  claim are_latest_first(@upcoming) and foretell(@upcoming, @tracks, @now)

// The intervals are joined first, so that the end of one isn't a change while another goes on.
fn changes_of(track: Int, intervals: [Interval], now: Int) -> List<Change> {
  claim every change in result {
    change.track == track
      and now < change.minute
      and change.is_on == any_covers(intervals, change.minute)
  }

  claim every earlier: Int {
    every later: Int {
      if now <= earlier < later and any_covers(intervals, earlier) != any_covers(intervals, later) {
        has_change(result, track, earlier, later)
      }
    }
  }

  var changes = List<Change>()
  pieces = joined(intervals)
  for at, piece in pieces {
    invariant every done in pieces[..at] {
      (done.start <= now or changes.has(Change { minute: done.start, track, is_on: true }))
        and (done.end <= now or changes.has(Change { minute: done.end, track, is_on: false }))
    }

    if now < piece.start {
      changes.push(Change { minute: piece.start, track, is_on: true })
    }

    if now < piece.end {
      changes.push(Change { minute: piece.end, track, is_on: false })
    }
  }

  changes
}

fn latest_first(take changes: List<Change>) -> List<Change> {
  claim every change: Change { result.has(change) == (old changes).has(change) }
  claim are_latest_first(result)

  changes.sort_by_int(change => change.minute)
  changes.reverse()
  changes
}

pub fn Sweep.new(tracks: [List<Interval>], now: Int) -> Sweep {
  claim result.tracks == tracks and result.now == now

  var on = List<Int>(), upcoming = List<Change>()
  for track, intervals in tracks {
    invariant are_rising(on)
    invariant every done: Int { on.has(done) == (done < track and is_on(tracks, done, now)) }
    invariant every change in upcoming {
      now < change.minute and change.is_on == is_on(tracks, change.track, change.minute)
    }

    // No track that's been added comes on or goes off without a change to say so.
    invariant every done in 0..track {
      every earlier: Int {
        every later: Int {
          if now <= earlier < later and is_on(tracks, done, earlier) != is_on(tracks, done, later) {
            has_change(upcoming, done, earlier, later)
          }
        }
      }
    }

    if intervals.any(interval => interval.start <= now < interval.end) { on.push(track) }
    upcoming.append(changes_of(track, intervals, now))
  }

  prove foretell(upcoming, tracks, now)
  Sweep { tracks: proof_only(tracks), now, on, upcoming: latest_first(upcoming) }
}

// Returns the minute of the next change, or `limit` if that's sooner.
pub fn Sweep.steady_until(self, limit: Int) -> Int {
  claim result <= limit and (@now < result or result == limit)
  claim every track: Int {
    every minute in @now..result { is_on(@tracks, track, minute) == @on.has(track) }
  }

  if @upcoming.last() is some(next) { min(next.minute, limit) } else { limit }
}

fn apply(edit on: List<Int>, change: Change) {
  proved require are_rising(on)
  claim are_rising(on)
  claim every track: Int {
    on.has(track) == if track == change.track { change.is_on } else { (old on).has(track) }
  }

  at = on.partition_point(track => track < change.track)
  was_on = on.get(at) == change.track
  if change.is_on and not was_on { on.insert(at, change.track) }
  if was_on and not change.is_on { on.remove(at) }
}

pub fn Sweep.move_to(edit self, minute: Int) {
  require @now <= minute
  claim @now == minute and @tracks == old @tracks

  while @upcoming.last() is some(change) and change.minute <= minute {
    invariant @upcoming.is_prefix_of(old @upcoming)

    // A track is already right for that minute, unless it has a change still to be applied.
    invariant every track: Int {
      @on.has(track) == is_on(@tracks, track, minute) or has_change(@upcoming, track, @now, minute)
    }

    apply(edit @on, change)
    @upcoming.pop()
  }

  @now = minute
}
