// Which days a pattern names.
import time { Date, DayNumber }

pub table Weekday | title: Str  | short_name: Str {
  monday          | "Monday"    | "Mon"
  tuesday         | "Tuesday"   | "Tue"
  wednesday       | "Wednesday" | "Wed"
  thursday        | "Thursday"  | "Thu"
  friday          | "Friday"    | "Fri"
  saturday        | "Saturday"  | "Sat"
  sunday          | "Sunday"    | "Sun"
}

pub fn weekday_of(day: DayNumber) -> Weekday {
  // Day 0, January 1, 1970, was a Thursday.
  claim Int(result) == (Int(Weekday.thursday) + day).floor_mod(7)

  Weekday.all[Date.from_day_number(day).weekday() - 1]
}

pub type Rhythm =
  | daily
  | weekly(List<Weekday>)
  // In the seven days from the pattern's first, and not in the next seven.
  | alternate(List<Weekday>)

// The days of a rhythm from `first` to `last`, including both. By default that's the whole
// calendar.
pub data Pattern { rhythm: Rhythm, first: DayNumber = -719_528, last: DayNumber = 2_932_896 }

pub fn Pattern.includes(self, day: DayNumber) -> Bool {
  claim if result { @first <= day <= @last }
  claim if @rhythm is :daily { result == (@first <= day <= @last) }
  claim if @rhythm is :weekly(weekdays) and @first <= day <= @last {
    result == weekdays.has(weekday_of(day))
  }

  if not (@first <= day <= @last) { return false }

  match @rhythm {
    :daily => true
    :weekly(weekdays) => weekdays.has(weekday_of(day))
    :alternate(weekdays) => weekdays.has(weekday_of(day)) and (day - @first) / 7 % 2 == 0
  }
}

// The first two claims settle every day of an alternating pattern, and neither mentions a year.
pub proof fn alternate_weeks_keep_their_rhythm(pattern: Pattern, day: DayNumber, later: DayNumber) {
  require pattern.rhythm is :alternate(_)
  require pattern.first <= day <= later <= pattern.last

  // The first week is on, and the second is off.
  claim if pattern.rhythm is :alternate(weekdays) and day < pattern.first + 14 {
    pattern.includes(day) == (weekdays.has(weekday_of(day)) and day < pattern.first + 7)
  }

  // Each fortnight is like the one before.
  claim if later == day + 14 { pattern.includes(later) == pattern.includes(day) }

  // Nobody is listed two weeks running.
  claim if later == day + 7 { not (pattern.includes(day) and pattern.includes(later)) }
}
