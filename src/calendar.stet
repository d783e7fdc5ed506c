// Which days a pattern names.
import time { Date, DayNumber }

pub table Weekday | short_name: Str {
  monday          | "Mon"
  tuesday         | "Tue"
  wednesday       | "Wed"
  thursday        | "Thu"
  friday          | "Fri"
  saturday        | "Sat"
  sunday          | "Sun"
}

pub fn weekday_of(day: DayNumber) -> Weekday {
  // Day 0, January 1, 1970, was a Thursday.
  claim Int(result) == (Int(Weekday.thursday) + day).floor_mod(7)

  Weekday.all[Date.from_day_number(day).weekday() - 1]
}

pub type Rhythm = daily | weekly(List<Weekday>)

pub data Pattern { rhythm: Rhythm }

pub fn Pattern.includes(self, day: DayNumber) -> Bool {
  match @rhythm {
    :daily => true
    :weekly(weekdays) => weekdays.has(weekday_of(day))
  }
}
