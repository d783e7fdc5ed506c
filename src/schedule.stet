// What volunteers offer and what's needed, and the dated shifts that it comes to.
import time { DayNumber }
import ./calendar { Pattern }
import ./intervals { Interval, any_covers, are_apart, are_in_order, minutes_per_day, subtract_all }

// Minutes after the midnight that begins a day. Overnight hours end after `minutes_per_day`.
pub data Hours { start: Int, end: Int }
  where 0 <= start < minutes_per_day and start < end <= start + minutes_per_day

pub const all_day = Hours { start: 0, end: minutes_per_day }

// The same hours, beginning on each day that any of the patterns includes.
pub data Slot { days: List<Pattern>, hours: Hours }

pub data Phrase { offered: Slot, exclusions: List<Slot> = [] }

// Time that's `away` is excluded from every phrase.
pub data Volunteer { name: Text, phrases: List<Phrase> = [], away: List<Slot> = [] }

pub fn Volunteer.offers(self) -> List<Slot> { @phrases.map(phrase => phrase.offered) }

pub type NeedCount = Int where 1 <= it <= 999

// Asks for `count` volunteers at the times that the phrase gives.
pub data Need { count: NeedCount, phrase: Phrase }

// All that a file says. The volunteers are in the order that they first appear.
pub data Schedule { volunteers: List<Volunteer>, needs: List<Need> }

// A day from 0001-01-01 to 9998-12-31. Overnight hours and runs of shifts reach past a span's
// edges, so the calendar's first and last years are kept for them.
type AskedDay = Int where -719_162 <= it <= 2_932_531

// A day that can be asked for, or the one on either side.
type SpanDay = Int where -719_163 <= it <= 2_932_532

// A day of a span, or the day before it.
type SpanOrEve = Int where -719_164 <= it <= 2_932_532

// The days to find shifts in, including both ends.
pub data Span { first: SpanDay, last: SpanDay } where first <= last

// A span that the command line can ask for, which leaves room to look beyond it.
pub type AskedSpan = Span
  where AskedDay.of(it.first) is not none and AskedDay.of(it.last) is not none

pub spec fn Span.covers(self, minute: Int) -> Bool {
  @first * minutes_per_day <= minute < (@last + 1) * minutes_per_day
}

spec fn Hours.covers(self, day: Int, minute: Int) -> Bool {
  @start <= minute - day * minutes_per_day < @end
}

spec fn Slot.covers(self, minute: Int) -> Bool {
  any day: DayNumber { @begins_on(day) and @hours.covers(day, minute) }
}

spec fn any_slot_covers(slots: [Slot], minute: Int) -> Bool {
  any slot in slots { slot.covers(minute) }
}

pub spec fn Phrase.covers(self, minute: Int) -> Bool {
  @offered.covers(minute) and not any_slot_covers(@exclusions, minute)
}

// The minute is one of those that come from this day's hours.
spec fn Phrase.gives(self, day: DayNumber, minute: Int) -> Bool {
  @offered.begins_on(day)
    and @offered.hours.covers(day, minute)
    and not any_slot_covers(@exclusions, minute)
}

spec fn Phrase.has_shift(self, shift: Interval) -> Bool {
  any day: SpanOrEve { @shifts_on(day).has(shift) }
}

// The shift is one that a line gives, before any joining.
pub spec fn Volunteer.has_shift(self, shift: Interval) -> Bool {
  any phrase in @phrases { phrase.also_excluding(@away).has_shift(shift) }
}

pub spec fn Volunteer.is_available(self, minute: Int) -> Bool {
  not any_slot_covers(@away, minute) and any phrase in @phrases { phrase.covers(minute) }
}

pub fn Span.interval(self) -> Interval {
  claim every minute: Int { result.covers(minute) == @covers(minute) }

  Interval { start: @first * minutes_per_day, end: (@last + 1) * minutes_per_day }
}

pub fn Hours.on(self, day: DayNumber) -> Interval {
  Interval { start: day * minutes_per_day + @start, end: day * minutes_per_day + @end }
}

fn Slot.begins_on(self, day: DayNumber) -> Bool {
  claim result == any pattern in @days { pattern.includes(day) }

  @days.any(pattern => pattern.includes(day))
}

// Returns all of the slot's time that hours beginning on `day` could meet. Either may be overnight,
// so that takes in the days on both sides.
fn Slot.intervals_around(self, day: SpanOrEve) -> List<Interval> {
  claim every minute: Int {
    if day * minutes_per_day <= minute < (day + 2) * minutes_per_day {
      any_covers(result, minute) == @covers(minute)
    }
  }

  var intervals = List<Interval>()
  if @begins_on(day - 1) { intervals.push(@hours.on(day - 1)) }
  if @begins_on(day) { intervals.push(@hours.on(day)) }
  if @begins_on(day + 1) { intervals.push(@hours.on(day + 1)) }
  intervals
}

// Returns the shifts that come from one day's hours. No span is involved.
fn Phrase.shifts_on(self, day: SpanOrEve) -> List<Interval> {
  claim every minute: Int { any_covers(result, minute) == @gives(day, minute) }

  // A shift is split only where time is taken out of it.
  claim are_apart(result)
  claim every shift in result {
    @offered.hours.covers(day, shift.start) and @offered.hours.covers(day, shift.end - 1)
  }

  if not @offered.begins_on(day) { return [] }

  var pieces: List<Interval> = [@offered.hours.on(day)]
  for exclusion in @exclusions {
    pieces = subtract_all(pieces, exclusion.intervals_around(day))
  }

  pieces
}

pub fn Phrase.shifts(self, span: Span) -> List<Interval> {
  claim every minute: Int {
    if span.covers(minute) and @covers(minute) { any_covers(result, minute) }
  }

  claim every minute: Int {
    if any_covers(result, minute) { @covers(minute) }
  }

  claim every shift: Interval {
    result.has(shift) == (shift.overlaps(span.interval()) and @has_shift(shift))
  }

  // No time goes on the days before a line's first date or after its last, however wide the span.
  claim before Phrase.shifts_on(_, day) {
    (any pattern in @offered.days { pattern.first <= day })
      and any pattern in @offered.days { day <= pattern.last }
  }

  earliest = @offered.days.min_by(pattern => pattern.first) else return []
  latest = @offered.days.max_by(pattern => pattern.last) else return []
  if earliest.first > span.last { return [] }

  var shifts = List<Interval>()

  // The night before the span may run into it.
  for day in max(span.first - 1, earliest.first)..min(span.last, latest.last) + 1 {
    invariant every minute: Int {
      every earlier in span.first - 1..day {
        if span.covers(minute) and @gives(earlier, minute) { any_covers(shifts, minute) }
      }
    }

    invariant every shift: Interval {
      shifts.has(shift)
        == (shift.overlaps(span.interval())
          and any earlier in span.first - 1..day { @shifts_on(earlier).has(shift) })
    }

    shifts.append(@shifts_on(day).filter(shift => shift.overlaps(span.interval())))
  }

  shifts
}

fn Phrase.also_excluding(self, slots: [Slot]) -> Phrase {
  claim every minute: Int {
    result.covers(minute) == (@covers(minute) and not any_slot_covers(slots, minute))
  }

  // The hours stay as they were offered, so shifts are still split only where time is taken out.
  claim result.offered == @offered
  claim every minute: Int {
    any_slot_covers(result.exclusions, minute)
      == (any_slot_covers(@exclusions, minute) or any_slot_covers(slots, minute))
  }

  var narrowed = self
  narrowed.exclusions.extend(slots)
  narrowed
}

fn in_order_without_repeats(take shifts: List<Interval>) -> List<Interval> {
  claim every shift: Interval { result.has(shift) == (old shifts).has(shift) }
  claim every minute: Int { any_covers(result, minute) == any_covers(old shifts, minute) }
  claim are_in_order(result)

  shifts.sort()
  shifts.dedup()
  shifts
}

// Returns, in order, each shift that has any of its time in the span. None is cut to fit the span.
// They aren't joined yet, so they may overlap or touch. `listed_shifts` joins them.
pub fn Volunteer.unjoined_shifts(self, span: Span) -> List<Interval> {
  // Every minute that was offered is staffed.
  claim every minute: Int {
    if span.covers(minute) and @is_available(minute) { any_covers(result, minute) }
  }

  // Nobody is listed for any other minute, inside the span or outside it.
  claim every minute: Int {
    if any_covers(result, minute) { @is_available(minute) }
  }

  // The span only picks from shifts that don't depend on it.
  claim every shift: Interval {
    result.has(shift) == (shift.overlaps(span.interval()) and @has_shift(shift))
  }

  claim every shift in result { shift.end - shift.start <= minutes_per_day }

  claim are_in_order(result)

  var shifts = List<Interval>()
  for phrase in @phrases { shifts.append(phrase.also_excluding(@away).shifts(span)) }

  in_order_without_repeats(shifts)
}
