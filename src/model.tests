// Writes generated phrases out as text, and compares their printed shifts with a slow model's. The
// model has its own calendar, marks the hours one by one, and calls none of the program's code.
import ./helpers { mistakes_in, shifts_in }

const weekday_names = ["Monday", "Tuesday", "Wednesday", "Thursday", "Friday", "Saturday", "Sunday"]
const ordinal_names = ["first", "second", "third", "fourth", "fifth", "last"]

data ModelDay { year: Int, month: Int, month_name: Text, day: Int, weekday: Int }

// These 122 days take in a New Year's and a leap day. The first is a Wednesday.
fn model_calendar() -> List<ModelDay> {
  var days = List<ModelDay>()
  months = [
    (2027, 12, "December", 31),
    (2028, 1, "January", 31),
    (2028, 2, "February", 29),
    (2028, 3, "March", 31),
  ]
  for (year, month, month_name, length) in months {
    for day in 1..=length {
      days.push(ModelDay { year, month, month_name, day, weekday: (days.size + 2) % 7 })
    }
  }

  days
}

const calendar_days: List<ModelDay> = model_calendar()

// A position in `calendar_days`, with room on both sides for overnight hours.
type At = Int where 2 <= it <= 119
type InWeek = Int where 0 <= it < 7
type InMonth = Int where 0 <= it < 6
type StartHour = Int where 0 <= it < 24
type Length = Int where 1 <= it <= 24

type Days =
  | every_day
  | weekdays(InWeek, InWeek)
  | every_other(At, InWeek)  // The starting date, and how many more days there are in the run.
  | of_month(InMonth, InWeek)
  | dates(At, At)
  | season(At, At)

data Time { days: Days, start: StartHour, length: Length }
data Line { offered: Time, exclusions: List<Time> }

fn date_text(at: Int) -> Text {
  date = calendar_days[at]
  "{date.year}-{date.month.zero_pad(2)}-{date.day.zero_pad(2)}"
}

fn run_text(first: Str, last: Str) -> Text {
  if first == last { first } else { "{first} through {last}" }
}

fn Days.written(self) -> Text {
  match self {
    :every_day => "every day"
    :weekdays(first, last) => "every {run_text(weekday_names[first], weekday_names[last])}"
    :every_other(start, more) => {
      first = calendar_days[start].weekday
      run = run_text(weekday_names[first], weekday_names[(first + more) % 7])
      "every other {run} starting {date_text(start)}"
    }
    :of_month(nth, weekday) => "the {ordinal_names[nth]} {weekday_names[weekday]} of each month"
    :dates(a, b) => run_text(date_text(min(a, b)), date_text(max(a, b)))
    :season(a, b) => {
      first = "{calendar_days[a].month_name} {calendar_days[a].day}"
      "every {run_text(first, "{calendar_days[b].month_name} {calendar_days[b].day}")}"
    }
  }
}

fn Days.has_day(self, at: Int) -> Bool {
  date = calendar_days[at]
  match self {
    :every_day => true
    :weekdays(first, last) => {
      if first <= last { first <= date.weekday <= last } else { not (last < date.weekday < first) }
    }
    :every_other(start, more) => {
      for run_start in start..=at by 14 {
        if at <= run_start + more { return true }
      }

      false
    }
    :of_month(nth, weekday) => {
      if date.weekday != weekday { return false }
      alike = calendar_days.filter(other => other.month == date.month and other.weekday == weekday)
      (if ordinal_names[nth] == "last" { alike.last() } else { alike.get(nth) }) == date
    }
    :dates(a, b) => min(a, b) <= at <= max(a, b)
    :season(a, b) => if a <= b { a <= at <= b } else { not (b < at < a) }
  }
}

fn Time.hours_text(self) -> Text {
  end = (@start + @length) % 24
  "{@start.zero_pad(2)}:00 to {end.zero_pad(2)}:00{if @length == 24 { " next day" } else { "" }}"
}

fn Time.as_exclusion(self) -> Text {
  if @start == 0 and @length == 24 { return @days.written() }
  if @days is :every_day { return @hours_text() }
  "{@days.written()} from {@hours_text()}"
}

fn Line.written(self) -> Text {
  excepts = @exclusions.map(exclusion => ", except {exclusion.as_exclusion()}").join("")
  "Ana: {@offered.days.written()}, {@offered.hours_text()}{excepts}\n"
}

// Returns the first hour and the end of each run of free hours in each day's offer.
fn model_runs(line: Line, away: [Time]) -> List<(Int, Int)> {
  var is_free = List.filled((calendar_days.size + 1) * 24, true)
  for time_off in line.exclusions + away {
    for at in 0..calendar_days.size {
      if not time_off.days.has_day(at) { continue }
      for hour in 0..time_off.length { is_free[at * 24 + time_off.start + hour] = false }
    }
  }

  var runs = List<(Int, Int)>()
  for at in 0..calendar_days.size {
    if not line.offered.days.has_day(at) { continue }
    first_hour = at * 24 + line.offered.start
    for hour in first_hour..first_hour + line.offered.length {
      if not is_free[hour] { continue }
      if hour > first_hour and is_free[hour - 1] {
        runs[runs.size - 1].1 += 1
      } else {
        runs.push((hour, hour + 1))
      }
    }
  }

  runs
}

fn model_text(start: Int, end: Int) -> Text {
  labels = [start / 24, (end - 1) / 24].map(at => {
    "{weekday_names[calendar_days[at].weekday].first_bytes(3)} {date_text(at)} "
  })

  end_label = if labels[0] == labels[1] { "" } else { labels[1][..] }
  "{labels[0]}{(start % 24).zero_pad(2)}:00 to {end_label}{((end - 1) % 24 + 1).zero_pad(2)}:00"
}

// There's just one reason to refuse what's generated here.
fn is_accepted(file: Str) -> Bool {
  mistakes = mistakes_in(file)
  expect mistakes.is_empty() or mistakes.ends_with("on the next day: name that day")
  mistakes.is_empty()
}

test "the printed shifts are the model's" (lines: [Line; 2], time_away: Time?, edges: (At, At)) {
  (first, last) = (min(edges.0, edges.1), max(edges.0, edges.1))
  var file = "", away = List<Time>()
  for line in lines {
    // An exclusion that's refused for naming the wrong day is left out of the file, but stays in
    // the model, since it has to be one that takes nothing.
    accepted = line.exclusions.filter(exclusion => {
      is_accepted(Line { ..line, exclusions: [exclusion] }.written())
    })

    file.add(Line { ..line, exclusions: accepted }.written())
  }

  if time_away is some(time_off) {
    away.push(time_off)
    away_line = "Ana: away {time_off.days.written()} from {time_off.hours_text()}"
    if is_accepted(file + away_line) { file.add(away_line) }
  }

  runs = Set.of(lines.flat_map(line => model_runs(line, away))).keys().sorted()
  expected = runs
    .filter(((start, end)) => end > first * 24 and start < (last + 1) * 24)
    .map(((start, end)) => model_text(start, end))
  expect shifts_in(file, date_text(first), date_text(last)) == expected
}
