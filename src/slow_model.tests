// Works out the list, the cover and the gaps of drawn phrases. It marks the minutes one by one, and
// calls none of the program's code.
import server/scenarios { CommandResult }
import ./drawn {
  Alternate, Bounds, Days, Line, ModelNeed, ModelVolunteer, Repeat, Time, calendar_days, date_text,
  distinct_ranges, is_in_range, ordinal_names, weekday_names,
}

fn Repeat.has_day(self, at: Int) -> Bool {
  date = calendar_days[at]
  match self {
    :every_day => true
    :weekdays(first, others) =>
      distinct_ranges(first, others).any(range => is_in_range(range, date.weekday))
    :of_month(first, others, weekday) => {
      if date.weekday != weekday { return false }
      alike = calendar_days.filter(other => other.month == date.month and other.weekday == weekday)
      (others + [first]).any(nth => {
        (if ordinal_names[nth] == "last" { alike.last() } else { alike.get(nth) }) == date
      })
    }
    :seasons(first, others) => (others + [first]).any(range => is_in_range(range, at))
  }
}

fn Bounds.has_day(self, at: Int) -> Bool {
  bounds = @in_order()
  (bounds.starting else at) <= at <= (bounds.ending else at)
}

fn Alternate.has_day(self, at: Int) -> Bool {
  if not @bounds().has_day(at) { return false }
  for week_start in @first_day()..=at by 14 {
    if at < week_start + 7 {
      return @ranges().any(range => is_in_range(range, calendar_days[at].weekday))
    }
  }

  false
}

fn Days.has_day(self, at: Int) -> Bool {
  match self {
    :repeating(repeat, bounds) => bounds.has_day(at) and repeat.has_day(at)
    :every_other(weeks) => weeks.has_day(at)
    :dates(first, others) => (others + [first]).any(((a, b)) => min(a, b) <= at <= max(a, b))
    :named(first, others) => first.has_day(at) or others.any(days => days.has_day(at))
  }
}

// Returns the first minute and the end of each stretch of free minutes in each day's offer.
fn model_pieces(line: Line, away: [Time]) -> List<(Int, Int)> {
  var is_free = List.filled((calendar_days.size + 1) * 1440, true)
  for time_off in line.exclusions + away {
    for at in 0..calendar_days.size {
      if not time_off.days.has_day(at) { continue }
      (start, end) = time_off.hours.on(at)
      for minute in start..end { is_free[minute] = false }
    }
  }

  var pieces = List<(Int, Int)>()
  for at in 0..calendar_days.size {
    if not line.offered.days.has_day(at) { continue }
    (start, end) = line.offered.hours.on(at)
    for minute in start..end {
      if not is_free[minute] { continue }
      if minute > start and is_free[minute - 1] {
        pieces[pieces.size - 1].1 += 1
      } else {
        pieces.push((minute, minute + 1))
      }
    }
  }

  pieces
}

fn model_text(start: Int, end: Int) -> Text {
  days = [start / 1440, (end - 1) / 1440]
  labels = days.map(at => {
    "{weekday_names[calendar_days[at].weekday].first_bytes(3)} {date_text(at)} "
  })

  times = [start - days[0] * 1440, end - days[1] * 1440].map(minute => {
    "{(minute / 60).zero_pad(2)}:{(minute % 60).zero_pad(2)}"
  })

  end_label = if days[0] == days[1] { "" } else { labels[1][..] }
  "{labels[0]}{times[0]} to {end_label}{times[1]}"
}

// A run is all the marked minutes between two that aren't. This joins the whole calendar's shifts,
// and knows nothing of the span.
fn model_joined(shifts: [(Int, Int)]) -> List<(Int, Int)> {
  var is_on = List.filled((calendar_days.size + 1) * 1440, false)
  for (start, end) in shifts {
    for minute in start..end { is_on[minute] = true }
  }

  var listed = List<(Int, Int)>(), start = 0
  for alike in is_on.chunks_by(on => on) {
    end = start + alike.size
    if alike[0] and alike.size <= 24 * 60 {
      listed.push((start, end))
    } else if alike[0] {
      listed.extend(shifts.filter(shift => start <= shift.0 < end))
    }

    start = end
  }

  listed
}

pub fn model_list(lines: [Line], away: [Time]) -> List<(Int, Int)> {
  Set.of(model_joined(lines.flat_map(line => model_pieces(line, away)))).keys().sorted()
}

pub fn texts_in_span(shifts: [(Int, Int)], first: Int, last: Int) -> List<Text> {
  shifts
    .filter(((start, end)) => end > first * 1440 and start < (last + 1) * 1440)
    .map(((start, end)) => model_text(start, end))
}

pub fn model_shifts(lines: [Line], away: [Time], first: Int, last: Int) -> List<Text> {
  texts_in_span(model_list(lines, away), first, last)
}

// Bit n of `who` is set if the crew's nth volunteer is on.
pub data ModelMinute { need: Int = 0, who: Int = 0 }

// This marks the whole calendar, so every span is compared with the same minutes.
pub fn model_minutes(crew: [ModelVolunteer], needs: [ModelNeed]) -> List<ModelMinute> {
  var minutes = List.filled((calendar_days.size + 1) * 1440, ModelMinute {})
  for need in needs {
    for (start, end) in model_pieces(need.line, []) {
      for edit minute in minutes[start..end] { minute.need = max(minute.need, need.count) }
    }
  }

  for position, volunteer in crew {
    for (start, end) in volunteer.lines.flat_map(line => model_pieces(line, volunteer.away)) {
      for edit minute in minutes[start..end] { minute.who |= 1 << position }
    }
  }

  minutes
}

fn ModelMinute.have(self) -> Int { (@who & 1) + ((@who >> 1) & 1) + (@who >> 2) }

fn ModelMinute.short(self) -> Int { max(@need - @have(), 0) }

fn ModelMinute.written(self, start: Int, end: Int) -> Text {
  short = if @short() > 0 { ", short {@short()}" } else { "" }
  "{model_text(start, end)}  need {@need}, have {@have()}{short}"
}

// The minutes are the span's, and `first` is its first day.
pub fn model_cover(crew: [ModelVolunteer], minutes: [ModelMinute], first: Int) -> CommandResult {
  var stdout = "", start = first * 1440
  for stretch in minutes.chunks_by(minute => minute) {
    var names = List<Text>()
    for position, volunteer in crew {
      if ((stretch[0].who >> position) & 1) == 1 { names.push(volunteer.name) }
    }

    counts = stretch[0].written(start, start + stretch.size)
    if not names.is_empty() {
      stdout.add("{counts}: {names.join("; ")}\n")
    } else if stretch[0].need > 0 {
      stdout.add("{counts}\n")
    }

    start += stretch.size
  }

  CommandResult { stdout: if stdout.is_empty() { "nothing needed or offered\n" } else { stdout } }
}

pub fn model_gaps(minutes: [ModelMinute], first: Int) -> CommandResult {
  total = minutes.sum(minute => minute.short())
  if total == 0 { return CommandResult { stdout: "no gaps\n" } }

  var stdout = "", start = first * 1440
  for stretch in minutes.chunks_by(minute => (minute.need, minute.have())) {
    if stretch[0].short() > 0 {
      stdout.add("{stretch[0].written(start, start + stretch.size)}\n")
    }

    start += stretch.size
  }

  stdout.add("volunteer time short: {total / 60}h {(total % 60).zero_pad(2)}m\n")
  CommandResult { exit_code: 4, stdout }
}
