// The phrases that tests draw, on a calendar of their own. drawn_file.tests writes them out as
// text, and slow_model.tests works out what they mean.

pub const weekday_names = [
  "Monday", "Tuesday", "Wednesday", "Thursday", "Friday", "Saturday", "Sunday",
]

pub const ordinal_names = ["first", "second", "third", "fourth", "fifth", "last"]

pub data ModelDay { year: Int, month: Int, month_name: Text, day: Int, weekday: Int }

// These 122 days take in a New Year's and a leap day. The first is a Wednesday.
fn model_calendar() -> List<ModelDay> {
  var days = List<ModelDay>()
  months = [
    (2027, 12, "December", 31),
    (2028, 1, "January", 31),
    (2028, 2, "February", 29),
    (2028, 3, "March", 31),
  ]
  for (year, month, month_name, length) in months {
    for day in 1..=length {
      days.push(ModelDay { year, month, month_name, day, weekday: (days.size + 2) % 7 })
    }
  }

  days
}

pub const calendar_days: List<ModelDay> = model_calendar()

// A position in `calendar_days`, with room on both sides for overnight hours.
pub type At = Int where 2 <= it <= 119
pub type InWeek = Int where 0 <= it < 7
pub type InMonth = Int where 0 <= it < 6
pub type InDay = Int where 0 <= it < 24
pub type InHour = Int where 0 <= it < 60

// The hour and the minute are drawn separately, so that two times are often the same.
pub data ModelTime { hour: InDay, past: InHour }

// Hours whose start and end are the same last for 24 hours.
pub type ModelHours =
  | whole_day
  | twelve_hour(ModelTime, ModelTime)
  | twenty_four_hour(ModelTime, ModelTime)

// The first and last of some weekdays, or of some dates.
pub type WeekdayRange = (InWeek, InWeek)
pub type DateRange = (At, At)

// Each case has the first item of an `and` list, and then the others.
pub type Repeat =
  | every_day
  | weekdays(WeekdayRange, List<WeekdayRange>)
  | of_month(InMonth, List<InMonth>, InWeek)
  | seasons(DateRange, List<DateRange>)

pub data Bounds { starting: At?, ending: At? }

// The first range begins on the starting date's weekday, and has `more` days after that one.
pub data Alternate { starting: At, more: InWeek, others: List<WeekdayRange>, ending: At? }

pub type Days =
  | repeating(Repeat, Bounds)
  | every_other(Alternate)
  | dates(DateRange, List<DateRange>)
  | named(Days, List<Days>)  // These go in a definition, which may use other names.

pub data Time { days: Days, hours: ModelHours }
pub data Line { offered: Time, exclusions: List<Time> }

// Each row is one volunteer's name, in three spellings. Rows that begin alike are different people.
pub const spellings = [
  ["Ana", "ANA", " ana "],
  ["Ana Lee", "ana  lee", "Ana\u{a0}LEE"],
  ["Zoë", "ZOË", "Zoe\u{308}"],
]

pub type OneOfThree = Int where 0 <= it < 3

pub type Statement = offer(Line) | away(Time) | comment

pub data Entry { who: OneOfThree, spelling: OneOfThree, statement: Statement }

pub data ModelVolunteer { name: Text, lines: List<Line> = [], away: List<Time> = [] }

// The counts are small, so that a crew of three can meet them.
pub type FewPeople = Int where 1 <= it <= 4

pub data ModelNeed { count: FewPeople, line: Line, is_above: Bool }

pub fn date_text(at: Int) -> Text {
  date = calendar_days[at]
  "{date.year}-{date.month.zero_pad(2)}-{date.day.zero_pad(2)}"
}

// The range may go round the end of the week or the year.
pub fn is_in_range(range: (Int, Int), position: Int) -> Bool {
  (first, last) = range
  if first <= last { first <= position <= last } else { not (last < position < first) }
}

// Leaves out each range that repeats a weekday, since that's refused.
pub fn distinct_ranges(first: WeekdayRange, others: [WeekdayRange]) -> List<WeekdayRange> {
  var ranges: List<WeekdayRange> = [first]
  for range in others {
    if not ranges.any(kept => is_in_range(kept, range.0) or is_in_range(range, kept.0)) {
      ranges.push(range)
    }
  }

  ranges
}

// An `ending` that's before its `starting` is refused, so those two change places.
pub fn Bounds.in_order(self) -> Bounds {
  (some(a), some(b)) = (@starting, @ending) else return self
  Bounds { starting: min(a, b), ending: max(a, b) }
}

pub fn Alternate.bounds(self) -> Bounds { Bounds { starting: @starting, ending: @ending } }

pub fn Alternate.first_day(self) -> Int { min(@starting, @ending else @starting) }

pub fn Alternate.ranges(self) -> List<WeekdayRange> {
  first = calendar_days[@first_day()].weekday
  distinct_ranges((first, (first + @more) % 7), @others)
}

pub fn ModelTime.minute(self) -> Int { @hour * 60 + @past }

// Returns the first minute and the end of these hours on a day, counted from the calendar's start.
pub fn ModelHours.on(self, at: Int) -> (Int, Int) {
  match self {
    :whole_day => (at * 1440, (at + 1) * 1440)
    :twelve_hour(start, end) | :twenty_four_hour(start, end) => {
      ends_on = if end.minute() > start.minute() { at } else { at + 1 }
      (at * 1440 + start.minute(), ends_on * 1440 + end.minute())
    }
  }
}
