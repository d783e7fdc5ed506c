// Writes drawn phrases out as a file.
import ./drawn {
  Bounds, Days, Entry, Line, ModelHours, ModelNeed, ModelTime, ModelVolunteer, Repeat, Time,
  WeekdayRange, calendar_days, date_text, distinct_ranges, ordinal_names, spellings, weekday_names,
}
import ./helpers { mistakes_in }

fn range_text(first: Str, last: Str) -> Text {
  if first == last { first } else { "{first} through {last}" }
}

fn weekdays_text(ranges: [WeekdayRange]) -> Text {
  ranges.map(range => range_text(weekday_names[range.0], weekday_names[range.1])).join(" and ")
}

fn yearly_text(at: Int) -> Text { "{calendar_days[at].month_name} {calendar_days[at].day}" }

fn Repeat.written(self) -> Text {
  match self {
    :every_day => "every day"
    :weekdays(first, others) => "every {weekdays_text(distinct_ranges(first, others))}"
    :of_month(first, others, weekday) => {
      counts = Set.of(others + [first]).keys().map(nth => Text(ordinal_names[nth]))
      "the {counts.join(" and ")} {weekday_names[weekday]} of each month"
    }
    :seasons(first, others) => {
      ranges =
        (others + [first]).map(range => range_text(yearly_text(range.0), yearly_text(range.1)))
      "every {ranges.join(" and ")}"
    }
  }
}

fn Bounds.written(self) -> Text {
  bounds = @in_order()
  (bounds.starting.map(at => " starting {date_text(at)}") else "")
    + (bounds.ending.map(at => " ending {date_text(at)}") else "")
}

// The right side of each definition that a file needs. The first is named `days-0`, and so on.
pub type Definitions = List<Text>

fn Days.written(self, edit definitions: Definitions) -> Text {
  match self {
    :repeating(repeat, bounds) => repeat.written() + bounds.written()
    :every_other(weeks) => "every other {weekdays_text(weeks.ranges())}{weeks.bounds().written()}"
    :dates(first, others) => (others + [first])
      .map(((a, b)) => range_text(date_text(min(a, b)), date_text(max(a, b))))
      .join(" and ")
    :named(first, others) => {
      definition = (others + [first]).map(days => days.written(edit definitions)).join(", ")
      _ = definitions.push_unique(definition)
      "the days-{definitions.find(definition) else panic("it was just added")}"
    }
  }
}

fn ModelTime.on_24_hour_clock(self) -> Text { "{@hour.zero_pad(2)}:{@past.zero_pad(2)}" }

fn ModelTime.on_12_hour_clock(self, midnight: Str) -> Text {
  if @minute() == 0 { return midnight }
  if @minute() == 12 * 60 { return "noon" }

  past = if @past == 0 { "" } else { ":{@past.zero_pad(2)}" }
  "{(@hour + 11) % 12 + 1}{past}{if @hour < 12 { "am" } else { "pm" }}"
}

fn ModelHours.written(self) -> Text {
  match self {
    :whole_day => "all day"
    :twelve_hour(start, end) => {
      next_day = if start == end and end.minute() > 0 { " next day" } else { "" }
      "{start.on_12_hour_clock("00:00")} to {end.on_12_hour_clock("midnight")}{next_day}"
    }
    :twenty_four_hour(start, end) => {
      next_day = if start == end { " next day" } else { "" }
      "{start.on_24_hour_clock()} to {end.on_24_hour_clock()}{next_day}"
    }
  }
}

pub fn as_time_off(time_off: Time, edit definitions: Definitions) -> Text {
  days = time_off.days.written(edit definitions)
  if time_off.hours is :whole_day { days } else { "{days} from {time_off.hours.written()}" }
}

// After `except`, weekdays need no `every`, and daily hours need no days.
pub fn as_exclusion(time_off: Time, edit definitions: Definitions) -> Text {
  written = as_time_off(time_off, edit definitions)
  if time_off.days is :repeating(:weekdays(_, _), _) { return written.trim_prefix("every ") }
  written.trim_prefix("every day from ")
}

// As time off, this could mean each night or one long stretch.
pub fn is_range_of_nights(time_off: Time) -> Bool {
  var definitions: Definitions = []
  time_off.days.written(edit definitions).contains(" through ") and time_off.hours.on(0).1 > 1440
}

// After `except`, dates that come last could limit the whole line. Returns the word before them.
pub fn loose_bound(time_off: Time) -> Text? {
  if time_off.hours is not :whole_day { return none }

  match time_off.days {
    :repeating(_, bounds) if bounds.starting is not none => "starting"
    :repeating(_, bounds) if bounds.ending is not none => "ending"
    :every_other(weeks) if weeks.ending is not none => "ending"
    else => none
  }
}

// Time off that would be refused is written with a name for its days, as the error says to.
fn Time.named_if(self, is_refused: Bool) -> Time {
  if is_refused { Time { ..self, days: :named(@days, []) } } else { self }
}

fn Line.written(self, edit definitions: Definitions) -> Text {
  var written = "{@offered.days.written(edit definitions)}, {@offered.hours.written()}"
  for exclusion in @exclusions {
    reworded =
      exclusion.named_if(is_range_of_nights(exclusion) or loose_bound(exclusion) is not none)
    written.add(", except {as_exclusion(reworded, edit definitions)}")
  }

  written
}

pub data File { definitions: Definitions = [], lines: Text = "" }

pub fn File.with_phrase(self, name: Str, line: Line) -> File {
  var definitions = @definitions
  phrase = line.written(edit definitions)
  File { definitions, lines: "{@lines}{name}: {phrase}\n" }
}

pub fn File.with_away(self, name: Str, time_off: Time) -> File {
  var definitions = @definitions
  away = as_time_off(time_off.named_if(is_range_of_nights(time_off)), edit definitions)
  File { definitions, lines: "{@lines}{name}: away {away}\n" }
}

pub fn File.with_need(self, need: ModelNeed) -> File {
  alone = File { definitions: @definitions }.with_phrase(
    "need {need.count}",
    without_refused_exclusions(need.line),
  )
  File { ..alone, lines: if need.is_above { alone.lines + @lines } else { @lines + alone.lines } }
}

pub fn File.written(self) -> Text {
  var written = ""
  for index, definition in @definitions { written.add("the days-{index} = {definition}\n") }
  written + @lines
}

// There's just one reason to refuse what's generated here.
pub fn File.is_accepted(self) -> Bool {
  mistakes = mistakes_in(@written())
  expect mistakes.is_empty()
    or (mistakes.lines().size == 1 and mistakes.ends_with("on the next day: name that day"))
  mistakes.is_empty()
}

// An exclusion that's refused for naming the wrong day is left out of the file, but stays in the
// model, since it has to be one that takes nothing.
pub fn without_refused_exclusions(line: Line) -> Line {
  exclusions = line.exclusions.filter(exclusion => {
    File {}.with_phrase("Ana", Line { ..line, exclusions: [exclusion] }).is_accepted()
  })

  Line { ..line, exclusions }
}

// Writes the entries as a file, and gathers what each volunteer said.
pub fn crew_of(entries: [Entry]) -> (File, List<ModelVolunteer>) {
  // Whether time away is refused depends on the offers below it too.
  var offers = File {}
  for entry in entries {
    if entry.statement is :offer(line) {
      offers = offers.with_phrase(spellings[entry.who][0], Line { ..line, exclusions: [] })
    }
  }

  var file = File {}, crew = Map<Int, ModelVolunteer>()
  for entry in entries {
    name = spellings[entry.who][entry.spelling]
    match entry.statement {
      :comment => file.lines.add("\n# {name}: every day, all day\n")
      :offer(line) => {
        file = file.with_phrase(name, without_refused_exclusions(line))
        shown = name.replace("\u{a0}", " ").words().list().join(" ")
        crew.get_or_insert(entry.who, ModelVolunteer { name: shown }).lines.push(line)
      }
      :away(time_off) => {
        longer = file.with_away(name, time_off)
        edit volunteer = crew.get(entry.who) else {
          expect mistakes_in(longer.written()).ends_with("no line above gives hours for this name")
          continue
        }

        // If it's refused, it stays in the model, since it has to be one that takes nothing.
        if offers.with_away(name, time_off).is_accepted() { file = longer }
        volunteer.away.push(time_off)
      }
    }
  }

  (file, crew.values())
}

pub fn abbreviated(file: Str) -> Text {
  var short = Text(file)
  for name in weekday_names[..] + ["December", "January", "February", "March"] {
    short = short.replace(name, name.first_bytes(3).upper_ascii())
  }

  short
}
