// Who's on, and how many are needed, all through a span.
import ./intervals { Interval, any_covers }
import ./runs { listed_shifts }
import ./schedule { AskedSpan, Need, Schedule, Span }
import ./sweep { Sweep, are_rising, is_on }

// Some time in which nothing changes. The people are positions in the list of volunteers.
pub data Stretch { when: Interval, need: Int, people: List<Int> }

// These two say what's true of a minute. Neither depends on a span.
pub spec fn need_at(schedule: Schedule, minute: Int) -> Int { largest_need(schedule.needs, minute) }

pub spec fn people_at(schedule: Schedule, minute: Int) -> [Int] {
  range_list(0, schedule.volunteers.size).filter(who => is_working(schedule, who, minute))
}

spec fn is_working(schedule: Schedule, who: Int, minute: Int) -> Bool {
  0 <= who < schedule.volunteers.size and schedule.volunteers[who].is_available(minute)
}

spec fn is_asking(schedule: Schedule, which: Int, minute: Int) -> Bool {
  0 <= which < schedule.needs.size and schedule.needs[which].phrase.covers(minute)
}

spec fn largest_need(needs: [Need], minute: Int) -> Int {
  // Needs aren't added, and where there's none the need is 0.
  claim every need in needs {
    if need.phrase.covers(minute) { need.count <= result }
  }

  claim result == 0 or any need in needs { need.phrase.covers(minute) and need.count == result }

  last = needs.last() else return 0
  others = largest_need(needs[..needs.size - 1], minute)
  if last.phrase.covers(minute) { max(others, last.count) } else { others }
}

// Gives a span's stretches one at a time, since a large crew's wouldn't all fit in memory.
pub type Cover {
  pub readonly schedule: Schedule,
  pub readonly span: Span,
  crew: Sweep,
  needs: Sweep,
}
  claim @crew.now == @needs.now and @span.interval().start <= @crew.now <= @span.interval().end
  claim every minute: Int {
    every track: Int {
      if @span.covers(minute) {
        is_on(@crew.tracks, track, minute) == is_working(@schedule, track, minute)
          and is_on(@needs.tracks, track, minute) == is_asking(@schedule, track, minute)
      }
    }
  }

  claim @needs.tracks.size == @schedule.needs.size

pub fn Cover.new(schedule: Schedule, span: Span) -> Cover {
  claim result.schedule == schedule and result.span == span
  claim result.now() == span.interval().start

  start = span.interval().start
  crew = Sweep(schedule.volunteers.map(volunteer => volunteer.unjoined_shifts(span)), start)
  needs = Sweep(schedule.needs.map(need => need.phrase.shifts(span)), start)
  Cover { schedule, span, crew, needs }
}

// Where the next stretch begins.
pub fn Cover.now(self) -> Int { @crew.now }

fn Cover.need_now(self) -> Int {
  claim if @span.covers(@now()) { result == need_at(@schedule, @now()) }

  @needs.on.map(which => Int(@schedule.needs[which].count)).max() else 0
}

proof fn rising_lists_are_equal(a: [Int], b: [Int]) {
  require are_rising(a), are_rising(b)
  require every number: Int { a.has(number) == b.has(number) }
  claim a == b
}

proof fn are_the_people_at(schedule: Schedule, minute: Int, people: [Int]) {
  require are_rising(people)
  require every who: Int { people.has(who) == is_working(schedule, who, minute) }
  claim people == people_at(schedule, minute)

  rising_lists_are_equal(people, people_at(schedule, minute))
}

// Moves to the next minute at which a shift or a need begins or ends, or to the end of the span.
fn Cover.advance(edit self) {
  proved require @span.covers(@now())
  claim @schedule == old @schedule and @span == old @span and old @now() < @now()
  claim every minute in old @now()..@now() {
    need_at(@schedule, minute) == need_at(@schedule, old @now())
  }

  claim every minute in old @now()..@now() { people_at(@schedule, minute) == old @crew.on }

  next_change = @needs.steady_until(@crew.steady_until(@span.interval().end))
  prove every minute in @now()..next_change { people_at(@schedule, minute) == @crew.on } by {
    are_the_people_at(@schedule, minute, @crew.on)
  }

  prove every minute in @now()..next_change {
    every which in 0..@schedule.needs.size {
      is_asking(@schedule, which, minute) == is_asking(@schedule, which, @now())
    }
  }

  @crew.move_to(next_change)
  @needs.move_to(next_change)
}

pub Cover is Iterator {
  fn next(edit self) -> Stretch? {
    claim @schedule == old @schedule and @span == old @span

    // The stretches follow one another from the span's first minute to its last.
    claim (result is none) == (old @now() == @span.interval().end)
    claim if result is some(stretch) {
      stretch.when.start == old @now() and stretch.when.end == @now()
    } else {
      @now() == old @now()
    }

    // Each is right about all of its minutes.
    claim if result is some(stretch) {
      every minute in stretch.when.start..stretch.when.end {
        stretch.need == need_at(@schedule, minute)
          and stretch.people == people_at(@schedule, minute)
      }
    }

    // It lasts until the need or the people change.
    claim if result is some(stretch) and @span.covers(@now()) {
      stretch.need != need_at(@schedule, @now()) or stretch.people != people_at(@schedule, @now())
    }

    (start, end) = (@now(), @span.interval().end)
    if start == end { return none }

    (need, people) = (@need_now(), copy @crew.on)
    while @now() < end and @need_now() == need and @crew.on == people {
      // A change that makes no difference, such as a smaller need's, is passed over.
      invariant every minute in start..@now() {
        need == need_at(@schedule, minute) and people == people_at(@schedule, minute)
      }

      @advance()
    }

    prove if @now() < end { @crew.on == people_at(@schedule, @now()) } by {
      are_the_people_at(@schedule, @now(), @crew.on)
    }

    Stretch { when: Interval { start, end: @now() }, need, people }
  }
}

// I'm counted at a minute, once, exactly when the list for any span that has it gives me a shift
// then.
pub proof fn the_cover_agrees_with_the_list(
  schedule: Schedule,
  span: AskedSpan,
  who: Int,
  minute: Int,
) {
  require 0 <= who < schedule.volunteers.size and span.covers(minute)

  claim people_at(schedule, minute).has(who)
    == any_covers(listed_shifts(schedule.volunteers[who], span), minute)

  // The people are volunteers, in the list's order, and none is there twice.
  claim every person in people_at(schedule, minute) { 0 <= person < schedule.volunteers.size }
  claim are_rising(people_at(schedule, minute))
}
