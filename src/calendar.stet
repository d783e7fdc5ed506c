// Which days a pattern names.
import time { Date, DayNumber }

pub table Weekday | short_name: Str {
  monday          | "Mon"
  tuesday         | "Tue"
  wednesday       | "Wed"
  thursday        | "Thu"
  friday          | "Fri"
  saturday        | "Sat"
  sunday          | "Sun"
}

pub fn weekday_of(day: DayNumber) -> Weekday {
  // Day 0, January 1, 1970, was a Thursday.
  claim Int(result) == (Int(Weekday.thursday) + day).floor_mod(7)

  Weekday.all[Date.from_day_number(day).weekday() - 1]
}

pub type Rhythm = daily | weekly(List<Weekday>)

// The days of a rhythm from `first` to `last`, including both. By default that's the whole
// calendar.
pub data Pattern { rhythm: Rhythm, first: DayNumber = -719_528, last: DayNumber = 2_932_896 }

pub fn Pattern.includes(self, day: DayNumber) -> Bool {
  claim if result { @first <= day <= @last }
  claim if @rhythm is :daily { result == (@first <= day <= @last) }

  if not (@first <= day <= @last) { return false }

  match @rhythm {
    :daily => true
    :weekly(weekdays) => weekdays.has(weekday_of(day))
  }
}
