// People call 2am on Saturday "Friday night". So "every Friday, 10pm to 6am, except Friday from 2am
// to 3am" removes nothing as it's written, and was probably meant to remove something.
import ./calendar { Pattern, Weekday, weekday_of }
import ./intervals { Interval, joined, minutes_per_day }
import ./runs { longest_joined }
import ./schedule { Hours, Slot }
import ./words { Mistake, Spot }

const advice =
  "this misses the shift, whose hours after midnight are on the next day: name that day"

fn may_fall_on(pattern: Pattern, weekday: Weekday) -> Bool {
  match pattern.rhythm {
    :daily => {
      for day in pattern.first..=min(pattern.last, pattern.first + 6) {
        if weekday_of(day) == weekday { return true }
      }

      false
    }
    :weekly(weekdays) | :alternate(weekdays) => weekdays.has(weekday)
    :monthly(_, only) => only == weekday
    :yearly(_) => true
  }
}

// Only the day's weekday counts, here and below.
fn may_begin_on(slot: Slot, day: Int) -> Bool {
  slot.days.any(pattern => may_fall_on(pattern, weekday_of(day)))
}

// Returns each run that's short enough to be listed as one shift, as if one line had offered it.
pub fn short_runs(offers: [Slot]) -> List<Slot> {
  // A day on each side of the week is enough to find a run's ends, or to see that it's too long.
  var shifts = List<Interval>()
  for offered in offers {
    for day in -1..8 {
      if may_begin_on(offered, day) { shifts.push(offered.hours.on(day)) }
    }
  }

  var runs = List<Slot>()
  for run in joined(shifts) {
    day = run.start.floor_div(minutes_per_day)
    if 0 <= day < 7 and run.end - run.start <= longest_joined {
      midnight = day * minutes_per_day
      runs.push(Slot {
        days: [Pattern { rhythm: :weekly([weekday_of(day)]) }],
        hours: Hours { start: run.start - midnight, end: run.end - midnight },
      })
    }
  }

  runs
}

fn may_meet(offered: Slot, exclusion: Slot) -> Bool {
  for day in 0..7 {
    if not may_begin_on(offered, day) { continue }
    for near in day - 1..=day + 1 {
      if may_begin_on(exclusion, near)
          and exclusion.hours.on(near).overlaps(offered.hours.on(day)) {
        return true
      }
    }
  }

  false
}

// The exclusion names a weekday on which the shift begins, and hours that it has after midnight.
fn names_small_hours(offered: Slot, exclusion: Slot) -> Bool {
  if exclusion.hours.start + minutes_per_day >= offered.hours.end { return false }
  for day in 0..7 {
    if may_begin_on(offered, day) and may_begin_on(exclusion, day) { return true }
  }

  false
}

pub fn may_mean_next_morning(exclusion: Slot, offers: [Slot], runs: [Slot]) -> Bool {
  (offers.any(offered => names_small_hours(offered, exclusion))
      or runs.any(run => names_small_hours(run, exclusion)))
    and not offers.any(offered => may_meet(offered, exclusion))
}

// Time away applies to all of a volunteer's lines, so it's checked against their runs too.
pub fn check_small_hours(away: Slot, offers: [Slot], runs: [Slot], spot: Spot) {
  if may_mean_next_morning(away, offers, runs) { fail Mistake { spot, message: advice } }
}

// An `except` applies to its own line alone. If it were checked against a run too, the advice to
// name the next day wouldn't mend it.
pub fn check_small_hours_of_line(exclusion: Slot, offered: Slot, spot: Spot) {
  claim fails == may_mean_next_morning(exclusion, [offered], runs: [])

  if names_small_hours(offered, exclusion) and not may_meet(offered, exclusion) {
    fail Mistake { spot, message: advice }
  }
}
