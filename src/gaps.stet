// The time that has fewer volunteers than it needs.
import ./cover { Cover, need_at, people_at }
import ./intervals { Interval }
import ./schedule { Schedule, Span }

pub data Gap { when: Interval, need: Int, have: Int } where have < need

spec fn is_short(schedule: Schedule, minute: Int) -> Bool {
  people_at(schedule, minute).size < need_at(schedule, minute)
}

spec fn in_a_gap(gaps: [Gap], minute: Int) -> Bool {
  any gap in gaps { gap.when.covers(minute) }
}

spec fn Gap.has_right_numbers(self, schedule: Schedule) -> Bool {
  every minute: Int {
    if @when.covers(minute) {
      @need == need_at(schedule, minute) and @have == people_at(schedule, minute).size
    }
  }
}

spec fn have_right_numbers(gaps: [Gap], schedule: Schedule) -> Bool {
  every gap in gaps { gap.has_right_numbers(schedule) }
}

// The gaps are in order and share no minute, and two of them touch only if their numbers differ.
spec fn are_distinct(gaps: [Gap]) -> Bool {
  every i in 0..gaps.size {
    every j in 0..i {
      gaps[j].when.end <= gaps[i].when.start
        and (gaps[j].when.end < gaps[i].when.start
          or gaps[j].need != gaps[i].need
          or gaps[j].have != gaps[i].have)
    }
  }
}

// A handover changes the people but not the numbers, so it only makes the last gap longer.
fn add_gap(edit gaps: List<Gap>, gap: Gap) {
  proved require are_distinct(gaps)
  proved require every earlier in gaps { earlier.when.end <= gap.when.start }
  claim are_distinct(gaps)
  claim every kept in gaps { kept.when.end <= gap.when.end }
  claim every minute: Int {
    in_a_gap(gaps, minute) == (in_a_gap(old gaps, minute) or gap.when.covers(minute))
  }

  claim every schedule: Schedule {
    if have_right_numbers(old gaps, schedule) and gap.has_right_numbers(schedule) {
      have_right_numbers(gaps, schedule)
    }
  }

  if gaps.last() is some(last)
      and last.when.end == gap.when.start
      and last.need == gap.need
      and last.have == gap.have {
    gaps[gaps.size - 1].when = Interval { start: last.when.start, end: gap.when.end }
  } else {
    gaps.push(gap)
  }
}

pub fn find_gaps(schedule: Schedule, span: Span) -> List<Gap> {
  // Every short minute of the span is in a gap, and no other minute is.
  claim every minute: Int {
    in_a_gap(result, minute) == (span.covers(minute) and is_short(schedule, minute))
  }

  claim have_right_numbers(result, schedule)
  claim are_distinct(result)

  var gaps = List<Gap>(), cover = Cover(schedule, span)
  while cover.next() is some(stretch) {
    invariant every minute: Int {
      in_a_gap(gaps, minute)
        == (span.covers(minute) and minute < cover.now() and is_short(schedule, minute))
    }

    have = stretch.people.size
    if have < stretch.need {
      add_gap(edit gaps, Gap { when: stretch.when, need: stretch.need, have })
    }
  }

  gaps
}

pub fn minutes_short(gaps: [Gap]) -> Int {
  gaps.sum(gap => (gap.when.end - gap.when.start) * (gap.need - gap.have))
}
