// Which days a pattern names.
import time { Date, DayNumber }

pub table Weekday | title: Str  | short_name: Str {
  monday          | "Monday"    | "Mon"
  tuesday         | "Tuesday"   | "Tue"
  wednesday       | "Wednesday" | "Wed"
  thursday        | "Thursday"  | "Thu"
  friday          | "Friday"    | "Fri"
  saturday        | "Saturday"  | "Sat"
  sunday          | "Sunday"    | "Sun"
}

pub fn weekday_of(day: DayNumber) -> Weekday {
  // Day 0, January 1, 1970, was a Thursday.
  claim Int(result) == (Int(Weekday.thursday) + day).floor_mod(7)

  Weekday.all[Date.from_day_number(day).weekday() - 1]
}

pub type Ordinal = first | second | third | fourth | fifth | last

// Says whether the date is, say, the third of its weekday in its month.
fn Ordinal.describes(self, date: Date) -> Bool {
  // A weekday is the month's last if it next comes in another month.
  claim if self is :last and date.plus_days(7) is some(next) {
    result == (next.month != date.month)
  }

  // It's the third if it came two weeks ago in this month, and three weeks ago in another.
  claim if self is not :last {
    result == (date.day - 7 * Int(self) >= 1 and date.day - 7 * (Int(self) + 1) < 1)
  }

  if self is :last {
    return date.day + 7 > time.days_in_month(date.year, date.month)
  }

  (date.day - 1) / 7 == Int(self)
}

pub data MonthDay { month: time.Month, day: time.Day }

MonthDay is Ordered

// The same dates in every year. It crosses New Year's if `last` is earlier than `first`.
pub data Season { first: MonthDay, last: MonthDay }

// A number that puts dates in order, such as 2027_12_24. The date needn't exist in that year.
spec fn MonthDay.in_year(self, year: Int) -> Int { year * 1_00_00 + @month * 1_00 + @day }

// The date is in the range that begins in this year, which lasts until `last` next comes.
spec fn Season.includes_from(self, year: Int, date: Date) -> Bool {
  begins = @first.in_year(year)
  ends = @last.in_year(if @last.in_year(year) < begins { year + 1 } else { year })
  begins <= MonthDay { month: date.month, day: date.day }.in_year(date.year) <= ends
}

fn Season.includes(self, date: Date) -> Bool {
  claim result == (@includes_from(date.year, date) or @includes_from(date.year - 1, date))

  day = MonthDay { month: date.month, day: date.day }
  if @first <= @last { @first <= day <= @last } else { @first <= day or day <= @last }
}

pub type Rhythm =
  | daily
  | weekly(List<Weekday>)
  | alternate(List<Weekday>)  // Every second week, counted from the pattern's first day.
  | monthly(List<Ordinal>, Weekday)
  | yearly(List<Season>)

// The days of a rhythm from `first` to `last`, including both. By default that's the whole
// calendar.
pub data Pattern { rhythm: Rhythm, first: DayNumber = -719_528, last: DayNumber = 2_932_896 }

pub fn Pattern.includes(self, day: DayNumber) -> Bool {
  claim if result { @first <= day <= @last }
  claim if @rhythm is :daily { result == (@first <= day <= @last) }
  claim if @rhythm is :weekly(weekdays) and @first <= day <= @last {
    result == weekdays.has(weekday_of(day))
  }

  claim if @rhythm is :monthly(ordinals, weekday) and @first <= day <= @last {
    result
      == (weekday == weekday_of(day)
        and any ordinal in ordinals { ordinal.describes(Date.from_day_number(day)) })
  }

  claim if @rhythm is :yearly(seasons) and @first <= day <= @last {
    result == any season in seasons { season.includes(Date.from_day_number(day)) }
  }

  if not (@first <= day <= @last) { return false }

  match @rhythm {
    :daily => true
    :weekly(weekdays) => weekdays.has(weekday_of(day))
    :alternate(weekdays) => weekdays.has(weekday_of(day)) and (day - @first) / 7 % 2 == 0
    :monthly(ordinals, weekday) => weekday == weekday_of(day)
      and ordinals.any(ordinal => ordinal.describes(Date.from_day_number(day)))
    :yearly(seasons) => seasons.any(season => season.includes(Date.from_day_number(day)))
  }
}

// The first two claims settle every day of an alternating pattern, and neither mentions a year.
pub proof fn alternate_weeks_keep_their_rhythm(pattern: Pattern, day: DayNumber, later: DayNumber) {
  require pattern.rhythm is :alternate(_)
  require pattern.first <= day <= later <= pattern.last

  // The first week is on, and the second is off.
  claim if pattern.rhythm is :alternate(weekdays) and day < pattern.first + 14 {
    pattern.includes(day) == (weekdays.has(weekday_of(day)) and day < pattern.first + 7)
  }

  // Each fortnight is like the one before.
  claim if later == day + 14 { pattern.includes(later) == pattern.includes(day) }

  // Nobody is listed two weeks running.
  claim if later == day + 7 { not (pattern.includes(day) and pattern.includes(later)) }
}

// Take December 24 through January 1. Counting day by day, it's on from one year's December 24
// until the next January 1, with no break at New Year's, and then off until December 24 comes
// again.
pub proof fn a_season_is_one_unbroken_range(
  season: Season,
  begins: Date,
  ends: Date,
  day: DayNumber,
) {
  require season.first == MonthDay { month: begins.month, day: begins.day }
  require season.last == MonthDay { month: ends.month, day: ends.day }

  spec date = Date.from_day_number(day)
  spec a_year_on = season.first.in_year(begins.year + 1)

  require begins.day_number() <= ends.day_number() and season.last.in_year(ends.year) < a_year_on
  require begins.day_number() <= day
  require MonthDay { month: date.month, day: date.day }.in_year(date.year) < a_year_on

  claim season.includes(date) == (day <= ends.day_number())
}
