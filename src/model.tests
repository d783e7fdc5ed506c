// Writes generated phrases out as text, and compares their printed shifts with a slow model's. The
// model has its own calendar, marks the minutes one by one, and calls none of the program's code.
import ./helpers { mistakes_in, shifts_in }

const weekday_names = ["Monday", "Tuesday", "Wednesday", "Thursday", "Friday", "Saturday", "Sunday"]
const ordinal_names = ["first", "second", "third", "fourth", "fifth", "last"]

data ModelDay { year: Int, month: Int, month_name: Text, day: Int, weekday: Int }

// These 122 days take in a New Year's and a leap day. The first is a Wednesday.
fn model_calendar() -> List<ModelDay> {
  var days = List<ModelDay>()
  months = [
    (2027, 12, "December", 31),
    (2028, 1, "January", 31),
    (2028, 2, "February", 29),
    (2028, 3, "March", 31),
  ]
  for (year, month, month_name, length) in months {
    for day in 1..=length {
      days.push(ModelDay { year, month, month_name, day, weekday: (days.size + 2) % 7 })
    }
  }

  days
}

const calendar_days: List<ModelDay> = model_calendar()

// A position in `calendar_days`, with room on both sides for overnight hours.
type At = Int where 2 <= it <= 119
type InWeek = Int where 0 <= it < 7
type InMonth = Int where 0 <= it < 6
type InDay = Int where 0 <= it < 24
type InHour = Int where 0 <= it < 60

// The hour and the minute are drawn separately, so that two times are often the same.
data ModelTime { hour: InDay, past: InHour }

// Hours whose start and end are the same last for 24 hours.
type ModelHours =
  | whole_day
  | twelve_hour(ModelTime, ModelTime)
  | twenty_four_hour(ModelTime, ModelTime)

type Days =
  | every_day
  | weekdays(InWeek, InWeek)
  | every_other(At, InWeek)  // The starting date, and how many more days there are in the run.
  | of_month(InMonth, InWeek)
  | dates(At, At)
  | season(At, At)

data Time { days: Days, hours: ModelHours }
data Line { offered: Time, exclusions: List<Time> }

fn date_text(at: Int) -> Text {
  date = calendar_days[at]
  "{date.year}-{date.month.zero_pad(2)}-{date.day.zero_pad(2)}"
}

fn run_text(first: Str, last: Str) -> Text {
  if first == last { first } else { "{first} through {last}" }
}

fn Days.written(self) -> Text {
  match self {
    :every_day => "every day"
    :weekdays(first, last) => "every {run_text(weekday_names[first], weekday_names[last])}"
    :every_other(start, more) => {
      first = calendar_days[start].weekday
      run = run_text(weekday_names[first], weekday_names[(first + more) % 7])
      "every other {run} starting {date_text(start)}"
    }
    :of_month(nth, weekday) => "the {ordinal_names[nth]} {weekday_names[weekday]} of each month"
    :dates(a, b) => run_text(date_text(min(a, b)), date_text(max(a, b)))
    :season(a, b) => {
      first = "{calendar_days[a].month_name} {calendar_days[a].day}"
      "every {run_text(first, "{calendar_days[b].month_name} {calendar_days[b].day}")}"
    }
  }
}

fn Days.has_day(self, at: Int) -> Bool {
  date = calendar_days[at]
  match self {
    :every_day => true
    :weekdays(first, last) => {
      if first <= last { first <= date.weekday <= last } else { not (last < date.weekday < first) }
    }
    :every_other(start, more) => {
      for run_start in start..=at by 14 {
        if at <= run_start + more { return true }
      }

      false
    }
    :of_month(nth, weekday) => {
      if date.weekday != weekday { return false }
      alike = calendar_days.filter(other => other.month == date.month and other.weekday == weekday)
      (if ordinal_names[nth] == "last" { alike.last() } else { alike.get(nth) }) == date
    }
    :dates(a, b) => min(a, b) <= at <= max(a, b)
    :season(a, b) => if a <= b { a <= at <= b } else { not (b < at < a) }
  }
}

fn ModelTime.minute(self) -> Int { @hour * 60 + @past }

fn ModelTime.on_24_hour_clock(self) -> Text { "{@hour.zero_pad(2)}:{@past.zero_pad(2)}" }

fn ModelTime.on_12_hour_clock(self, midnight: Str) -> Text {
  if @minute() == 0 { return midnight }
  if @minute() == 12 * 60 { return "noon" }

  past = if @past == 0 { "" } else { ":{@past.zero_pad(2)}" }
  "{(@hour + 11) % 12 + 1}{past}{if @hour < 12 { "am" } else { "pm" }}"
}

fn ModelHours.written(self) -> Text {
  match self {
    :whole_day => "all day"
    :twelve_hour(start, end) => {
      next_day = if start == end and end.minute() > 0 { " next day" } else { "" }
      "{start.on_12_hour_clock("00:00")} to {end.on_12_hour_clock("midnight")}{next_day}"
    }
    :twenty_four_hour(start, end) => {
      next_day = if start == end { " next day" } else { "" }
      "{start.on_24_hour_clock()} to {end.on_24_hour_clock()}{next_day}"
    }
  }
}

// Returns the first minute and the end of these hours on a day, counted from the calendar's start.
fn ModelHours.on(self, at: Int) -> (Int, Int) {
  match self {
    :whole_day => (at * 1440, (at + 1) * 1440)
    :twelve_hour(start, end) | :twenty_four_hour(start, end) => {
      ends_on = if end.minute() > start.minute() { at } else { at + 1 }
      (at * 1440 + start.minute(), ends_on * 1440 + end.minute())
    }
  }
}

fn Time.as_time_off(self) -> Text {
  if @hours is :whole_day { @days.written() } else { "{@days.written()} from {@hours.written()}" }
}

fn Time.as_exclusion(self) -> Text {
  if @days is :every_day and @hours is not :whole_day { @hours.written() } else { @as_time_off() }
}

fn Line.written(self) -> Text {
  excepts = @exclusions.map(exclusion => ", except {exclusion.as_exclusion()}").join("")
  "Ana: {@offered.days.written()}, {@offered.hours.written()}{excepts}\n"
}

// Returns the first minute and the end of each run of free minutes in each day's offer.
fn model_runs(line: Line, away: [Time]) -> List<(Int, Int)> {
  var is_free = List.filled((calendar_days.size + 1) * 1440, true)
  for time_off in line.exclusions + away {
    for at in 0..calendar_days.size {
      if not time_off.days.has_day(at) { continue }
      (start, end) = time_off.hours.on(at)
      for minute in start..end { is_free[minute] = false }
    }
  }

  var runs = List<(Int, Int)>()
  for at in 0..calendar_days.size {
    if not line.offered.days.has_day(at) { continue }
    (start, end) = line.offered.hours.on(at)
    for minute in start..end {
      if not is_free[minute] { continue }
      if minute > start and is_free[minute - 1] {
        runs[runs.size - 1].1 += 1
      } else {
        runs.push((minute, minute + 1))
      }
    }
  }

  runs
}

fn model_text(start: Int, end: Int) -> Text {
  days = [start / 1440, (end - 1) / 1440]
  labels = days.map(at => {
    "{weekday_names[calendar_days[at].weekday].first_bytes(3)} {date_text(at)} "
  })

  times = [start - days[0] * 1440, end - days[1] * 1440].map(minute => {
    "{(minute / 60).zero_pad(2)}:{(minute % 60).zero_pad(2)}"
  })

  end_label = if days[0] == days[1] { "" } else { labels[1][..] }
  "{labels[0]}{times[0]} to {end_label}{times[1]}"
}

// There's just one reason to refuse what's generated here.
fn is_accepted(file: Str) -> Bool {
  mistakes = mistakes_in(file)
  expect mistakes.is_empty() or mistakes.ends_with("on the next day: name that day")
  mistakes.is_empty()
}

test "the printed shifts are the model's" (lines: [Line; 2], time_away: Time?, edges: (At, At)) {
  (first, last) = (min(edges.0, edges.1), max(edges.0, edges.1))
  var file = "", away = List<Time>()
  for line in lines {
    // An exclusion that's refused for naming the wrong day is left out of the file, but stays in
    // the model, since it has to be one that takes nothing.
    accepted = line.exclusions.filter(exclusion => {
      is_accepted(Line { ..line, exclusions: [exclusion] }.written())
    })

    file.add(Line { ..line, exclusions: accepted }.written())
  }

  if time_away is some(time_off) {
    away.push(time_off)
    away_line = "Ana: away {time_off.as_time_off()}"
    if is_accepted(file + away_line) { file.add(away_line) }
  }

  runs = Set.of(lines.flat_map(line => model_runs(line, away))).keys().sorted()
  expected = runs
    .filter(((start, end)) => end > first * 1440 and start < (last + 1) * 1440)
    .map(((start, end)) => model_text(start, end))
  expect shifts_in(file, date_text(first), date_text(last)) == expected
}
