// Joins a volunteer's shifts for the list. Shifts that overlap or touch belong to the same run.
import ./intervals { Interval, any_covers, are_apart, are_in_order, joined, minutes_per_day }
import ./schedule { AskedSpan, Span, Volunteer }

// A longer run reads better day by day.
pub const longest_joined = minutes_per_day

spec fn is_long(time: Interval) -> Bool { time.end - time.start > 24 * 60 }

// These three say what the runs of some shifts are.
spec fn fill(shifts: [Interval], time: Interval) -> Bool {
  every minute in time.start..time.end { any_covers(shifts, minute) }
}

spec fn is_run_of(shifts: [Interval], run: Interval) -> Bool {
  fill(shifts, run) and not any_covers(shifts, run.start - 1) and not any_covers(shifts, run.end)
}

spec fn is_in_long_run_of(shifts: [Interval], shift: Interval) -> Bool {
  any time: Interval {
    is_long(time) and time.contains(shift) and fill(shifts, time)
  }
}

// These three say the same of all that a volunteer offers. No span is involved.
spec fn is_available_for(volunteer: Volunteer, time: Interval) -> Bool {
  every minute in time.start..time.end { volunteer.is_available(minute) }
}

spec fn has_run(volunteer: Volunteer, run: Interval) -> Bool {
  is_available_for(volunteer, run)
    and not volunteer.is_available(run.start - 1)
    and not volunteer.is_available(run.end)
}

spec fn has_long_run_over(volunteer: Volunteer, shift: Interval) -> Bool {
  any time: Interval {
    is_long(time) and time.contains(shift) and is_available_for(volunteer, time)
  }
}

// A short run is listed as one shift, and a long one shift by shift.
spec fn is_listed(volunteer: Volunteer, shift: Interval) -> Bool {
  (has_run(volunteer, shift) and not is_long(shift))
    or (volunteer.has_shift(shift) and has_long_run_over(volunteer, shift))
}

proof fn lies_in_one_piece(pieces: [Interval], time: Interval) {
  require are_apart(pieces), fill(pieces, time)
  claim any piece in pieces { piece.contains(time) }

  prove every piece in pieces { not any_covers(pieces, piece.end) }
}

// The runs are the pieces that `joined` returns.
fn runs_of(shifts: [Interval]) -> List<Interval> {
  claim are_apart(result)
  claim every minute: Int { any_covers(result, minute) == any_covers(shifts, minute) }
  claim every run: Interval { result.has(run) == is_run_of(shifts, run) }
  claim every time: Interval {
    fill(shifts, time) == any run in result { run.contains(time) }
  }

  claim every shift in shifts {
    any run in result { run.contains(shift) }
  }

  runs = joined(shifts)
  prove every time: Interval {
    if fill(shifts, time) {
      any run in runs { run.contains(time) }
    }
  } by {
    if fill(shifts, time) { lies_in_one_piece(runs, time) }
  }

  runs
}

// What one run adds to the list.
spec fn is_listed_for(run: Interval, shifts: [Interval], shift: Interval) -> Bool {
  if is_long(run) { shifts.has(shift) and run.contains(shift) } else { shift == run }
}

// Returns each run as one shift, or as it was if it's too long.
fn join_short_runs(shifts: [Interval]) -> List<Interval> {
  proved require are_in_order(shifts)
  claim are_in_order(result)
  claim every minute: Int { any_covers(result, minute) == any_covers(shifts, minute) }
  claim every shift: Interval {
    result.has(shift)
      == ((is_run_of(shifts, shift) and not is_long(shift))
        or (shifts.has(shift) and is_in_long_run_of(shifts, shift)))
  }

  var listed = List<Interval>(), next = 0
  runs = runs_of(shifts)
  for at, run in runs {
    invariant 0 <= next <= shifts.size
    invariant every i in 0..next {
      every later in runs[at..] { shifts[i].end < later.start }
    }

    invariant every i in next..shifts.size {
      every done in runs[..at] { done.end < shifts[i].start }
    }

    invariant every shift: Interval {
      listed.has(shift) == any done in runs[..at] { is_listed_for(done, shifts, shift) }
    }

    invariant are_in_order(listed)

    first = next
    while next < shifts.size and shifts[next].start < run.end {
      invariant first <= next <= shifts.size

      next += 1
    }

    // The shifts are in order, so those of this run are side by side.
    prove every i in 0..shifts.size { run.contains(shifts[i]) == (first <= i < next) }
    if run.end - run.start <= longest_joined {
      listed.push(run)
    } else {
      listed.extend(shifts[first..next])
    }
  }

  listed
}

// If some shifts are right for a day on each side of `asked`, they're right about the run of any
// shift that has time in it.
proof fn a_day_is_enough(
  volunteer: Volunteer,
  asked: Interval,
  shifts: [Interval],
  shift: Interval,
) {
  require shift.overlaps(asked)
  require every minute: Int {
    if any_covers(shifts, minute) { volunteer.is_available(minute) }
  }

  require every minute in asked.start - 24 * 60..asked.end + 24 * 60 {
    if volunteer.is_available(minute) { any_covers(shifts, minute) }
  }

  claim if not is_long(shift) { is_run_of(shifts, shift) == has_run(volunteer, shift) }
  claim if not is_long(shift) {
    is_in_long_run_of(shifts, shift) == has_long_run_over(volunteer, shift)
  }

  // A long run is still long when it's cut off a day beyond `asked`.
  prove every time: Interval {
    if not is_long(shift)
        and is_long(time)
        and time.contains(shift)
        and is_available_for(volunteer, time) {
      is_in_long_run_of(shifts, shift)
    }
  } by {
    if not is_long(shift)
        and is_long(time)
        and time.contains(shift)
        and is_available_for(volunteer, time) {
      spec near = Interval {
        start: max(time.start, asked.start - 24 * 60),
        end: min(time.end, asked.end + 24 * 60),
      }

      prove is_long(near) and near.contains(shift) and fill(shifts, near)
    }
  }
}

// Returns, in order, each shift to list that has any of its time in the span, with short runs
// joined. None is cut to fit the span.
pub fn listed_shifts(volunteer: Volunteer, span: AskedSpan) -> List<Interval> {
  // Every minute that was offered is staffed.
  claim every minute: Int {
    if span.covers(minute) and volunteer.is_available(minute) { any_covers(result, minute) }
  }

  // Joining never bridges a break, inside the span or outside it.
  claim every minute: Int {
    if any_covers(result, minute) { volunteer.is_available(minute) }
  }

  // The span only picks from the short runs and the long runs' shifts, which don't depend on it.
  claim every shift: Interval {
    result.has(shift) == (shift.overlaps(span.interval()) and is_listed(volunteer, shift))
  }

  claim are_in_order(result)

  // A run may go on outside the span. A day on each side is enough to find its ends, or to see that
  // it's too long.
  wider = Span { first: span.first - 1, last: span.last + 1 }
  shifts = volunteer.unjoined_shifts(wider)
  var listed = join_short_runs(shifts)
  prove every shift: Interval {
    if shift.overlaps(span.interval()) { listed.has(shift) == is_listed(volunteer, shift) }
  } by {
    if shift.overlaps(span.interval()) {
      a_day_is_enough(volunteer, span.interval(), shifts, shift)
    }
  }

  listed.retain(shift => shift.overlaps(span.interval()))
  listed
}

// Two of my listed shifts overlap or touch only if their run is longer than 24 hours. That holds
// even if they come from the lists for different spans.
pub proof fn shifts_touch_only_in_a_long_run(
  volunteer: Volunteer,
  span: AskedSpan,
  other_span: AskedSpan,
  a: Interval,
  b: Interval,
) {
  require listed_shifts(volunteer, span).has(a), listed_shifts(volunteer, other_span).has(b)
  require a != b and a.start <= b.end and b.start <= a.end

  spec both = Interval { start: min(a.start, b.start), end: max(a.end, b.end) }
  claim has_long_run_over(volunteer, both)

  // One of the two is in a long run, and the other can only make that longer.
  prove every time: Interval {
    if is_long(time)
        and is_available_for(volunteer, time)
        and (time.contains(a) or time.contains(b)) {
      has_long_run_over(volunteer, both)
    }
  } by {
    spec whole = Interval { start: min(time.start, both.start), end: max(time.end, both.end) }
    prove if is_long(time)
        and is_available_for(volunteer, time)
        and (time.contains(a) or time.contains(b)) {
      is_long(whole) and whole.contains(both) and is_available_for(volunteer, whole)
    }
  }
}
