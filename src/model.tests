// Writes generated phrases out as text, and compares their printed shifts with a slow model's. The
// model has its own calendar, marks the minutes one by one, and calls none of the program's code.
import server/scenarios { CommandResult, run_command }
import ./helpers { find_mistakes, mistakes_in, shifts_in }
import ./main

const weekday_names = ["Monday", "Tuesday", "Wednesday", "Thursday", "Friday", "Saturday", "Sunday"]
const ordinal_names = ["first", "second", "third", "fourth", "fifth", "last"]

data ModelDay { year: Int, month: Int, month_name: Text, day: Int, weekday: Int }

// These 122 days take in a New Year's and a leap day. The first is a Wednesday.
fn model_calendar() -> List<ModelDay> {
  var days = List<ModelDay>()
  months = [
    (2027, 12, "December", 31),
    (2028, 1, "January", 31),
    (2028, 2, "February", 29),
    (2028, 3, "March", 31),
  ]
  for (year, month, month_name, length) in months {
    for day in 1..=length {
      days.push(ModelDay { year, month, month_name, day, weekday: (days.size + 2) % 7 })
    }
  }

  days
}

const calendar_days: List<ModelDay> = model_calendar()

// A position in `calendar_days`, with room on both sides for overnight hours.
type At = Int where 2 <= it <= 119
type InWeek = Int where 0 <= it < 7
type InMonth = Int where 0 <= it < 6
type InDay = Int where 0 <= it < 24
type InHour = Int where 0 <= it < 60

// The hour and the minute are drawn separately, so that two times are often the same.
data ModelTime { hour: InDay, past: InHour }

// Hours whose start and end are the same last for 24 hours.
type ModelHours =
  | whole_day
  | twelve_hour(ModelTime, ModelTime)
  | twenty_four_hour(ModelTime, ModelTime)

// The first and last of some weekdays, or of some dates.
type WeekdayRange = (InWeek, InWeek)
type DateRange = (At, At)

// Each case has the first item of an `and` list, and then the others.
type Repeat =
  | every_day
  | weekdays(WeekdayRange, List<WeekdayRange>)
  | of_month(InMonth, List<InMonth>, InWeek)
  | seasons(DateRange, List<DateRange>)

data Bounds { starting: At?, ending: At? }

// The first range begins on the starting date's weekday, and has `more` days after that one.
data Alternate { starting: At, more: InWeek, others: List<WeekdayRange>, ending: At? }

type Days =
  | repeating(Repeat, Bounds)
  | every_other(Alternate)
  | dates(DateRange, List<DateRange>)
  | named(Days, List<Days>)  // These go in a definition, which may use other names.

data Time { days: Days, hours: ModelHours }
data Line { offered: Time, exclusions: List<Time> }

fn date_text(at: Int) -> Text {
  date = calendar_days[at]
  "{date.year}-{date.month.zero_pad(2)}-{date.day.zero_pad(2)}"
}

fn range_text(first: Str, last: Str) -> Text {
  if first == last { first } else { "{first} through {last}" }
}

// The range may go round the end of the week or the year.
fn is_in_range(range: (Int, Int), position: Int) -> Bool {
  (first, last) = range
  if first <= last { first <= position <= last } else { not (last < position < first) }
}

// Leaves out each range that repeats a weekday, since that's refused.
fn distinct_ranges(first: WeekdayRange, others: [WeekdayRange]) -> List<WeekdayRange> {
  var ranges: List<WeekdayRange> = [first]
  for range in others {
    if not ranges.any(kept => is_in_range(kept, range.0) or is_in_range(range, kept.0)) {
      ranges.push(range)
    }
  }

  ranges
}

fn weekdays_text(ranges: [WeekdayRange]) -> Text {
  ranges.map(range => range_text(weekday_names[range.0], weekday_names[range.1])).join(" and ")
}

fn yearly_text(at: Int) -> Text { "{calendar_days[at].month_name} {calendar_days[at].day}" }

fn Repeat.written(self) -> Text {
  match self {
    :every_day => "every day"
    :weekdays(first, others) => "every {weekdays_text(distinct_ranges(first, others))}"
    :of_month(first, others, weekday) => {
      counts = Set.of(others + [first]).keys().map(nth => Text(ordinal_names[nth]))
      "the {counts.join(" and ")} {weekday_names[weekday]} of each month"
    }
    :seasons(first, others) => {
      ranges =
        (others + [first]).map(range => range_text(yearly_text(range.0), yearly_text(range.1)))
      "every {ranges.join(" and ")}"
    }
  }
}

fn Repeat.has_day(self, at: Int) -> Bool {
  date = calendar_days[at]
  match self {
    :every_day => true
    :weekdays(first, others) =>
      distinct_ranges(first, others).any(range => is_in_range(range, date.weekday))
    :of_month(first, others, weekday) => {
      if date.weekday != weekday { return false }
      alike = calendar_days.filter(other => other.month == date.month and other.weekday == weekday)
      (others + [first]).any(nth => {
        (if ordinal_names[nth] == "last" { alike.last() } else { alike.get(nth) }) == date
      })
    }
    :seasons(first, others) => (others + [first]).any(range => is_in_range(range, at))
  }
}

// An `ending` that's before its `starting` is refused, so those two change places.
fn Bounds.in_order(self) -> Bounds {
  (some(a), some(b)) = (@starting, @ending) else return self
  Bounds { starting: min(a, b), ending: max(a, b) }
}

fn Bounds.written(self) -> Text {
  bounds = @in_order()
  (bounds.starting.map(at => " starting {date_text(at)}") else "")
    + (bounds.ending.map(at => " ending {date_text(at)}") else "")
}

fn Bounds.has_day(self, at: Int) -> Bool {
  bounds = @in_order()
  (bounds.starting else at) <= at <= (bounds.ending else at)
}

fn Alternate.bounds(self) -> Bounds { Bounds { starting: @starting, ending: @ending } }

fn Alternate.first_day(self) -> Int { min(@starting, @ending else @starting) }

fn Alternate.ranges(self) -> List<WeekdayRange> {
  first = calendar_days[@first_day()].weekday
  distinct_ranges((first, (first + @more) % 7), @others)
}

fn Alternate.has_day(self, at: Int) -> Bool {
  if not @bounds().has_day(at) { return false }
  for week_start in @first_day()..=at by 14 {
    if at < week_start + 7 {
      return @ranges().any(range => is_in_range(range, calendar_days[at].weekday))
    }
  }

  false
}

// The right side of each definition that a file needs. The first is named `days-0`, and so on.
type Definitions = List<Text>

fn Days.written(self, edit definitions: Definitions) -> Text {
  match self {
    :repeating(repeat, bounds) => repeat.written() + bounds.written()
    :every_other(weeks) => "every other {weekdays_text(weeks.ranges())}{weeks.bounds().written()}"
    :dates(first, others) => (others + [first])
      .map(((a, b)) => range_text(date_text(min(a, b)), date_text(max(a, b))))
      .join(" and ")
    :named(first, others) => {
      definition = (others + [first]).map(days => days.written(edit definitions)).join(", ")
      _ = definitions.push_unique(definition)
      "the days-{definitions.find(definition) else panic("it was just added")}"
    }
  }
}

fn Days.has_day(self, at: Int) -> Bool {
  match self {
    :repeating(repeat, bounds) => bounds.has_day(at) and repeat.has_day(at)
    :every_other(weeks) => weeks.has_day(at)
    :dates(first, others) => (others + [first]).any(((a, b)) => min(a, b) <= at <= max(a, b))
    :named(first, others) => first.has_day(at) or others.any(days => days.has_day(at))
  }
}

fn ModelTime.minute(self) -> Int { @hour * 60 + @past }

fn ModelTime.on_24_hour_clock(self) -> Text { "{@hour.zero_pad(2)}:{@past.zero_pad(2)}" }

fn ModelTime.on_12_hour_clock(self, midnight: Str) -> Text {
  if @minute() == 0 { return midnight }
  if @minute() == 12 * 60 { return "noon" }

  past = if @past == 0 { "" } else { ":{@past.zero_pad(2)}" }
  "{(@hour + 11) % 12 + 1}{past}{if @hour < 12 { "am" } else { "pm" }}"
}

fn ModelHours.written(self) -> Text {
  match self {
    :whole_day => "all day"
    :twelve_hour(start, end) => {
      next_day = if start == end and end.minute() > 0 { " next day" } else { "" }
      "{start.on_12_hour_clock("00:00")} to {end.on_12_hour_clock("midnight")}{next_day}"
    }
    :twenty_four_hour(start, end) => {
      next_day = if start == end { " next day" } else { "" }
      "{start.on_24_hour_clock()} to {end.on_24_hour_clock()}{next_day}"
    }
  }
}

// Returns the first minute and the end of these hours on a day, counted from the calendar's start.
fn ModelHours.on(self, at: Int) -> (Int, Int) {
  match self {
    :whole_day => (at * 1440, (at + 1) * 1440)
    :twelve_hour(start, end) | :twenty_four_hour(start, end) => {
      ends_on = if end.minute() > start.minute() { at } else { at + 1 }
      (at * 1440 + start.minute(), ends_on * 1440 + end.minute())
    }
  }
}

fn Time.as_time_off(self, edit definitions: Definitions) -> Text {
  days = @days.written(edit definitions)
  if @hours is :whole_day { days } else { "{days} from {@hours.written()}" }
}

// After `except`, weekdays need no `every`, and daily hours need no days.
fn Time.as_exclusion(self, edit definitions: Definitions) -> Text {
  written = @as_time_off(edit definitions)
  if @days is :repeating(:weekdays(_, _), _) { return written.trim_prefix("every ") }
  written.trim_prefix("every day from ")
}

// As time off, this could mean each night or one long stretch.
fn Time.is_range_of_nights(self) -> Bool {
  var definitions: Definitions = []
  @days.written(edit definitions).contains(" through ") and @hours.on(0).1 > 1440
}

// After `except`, dates that come last could limit the whole line. Returns the word before them.
fn Time.loose_bound(self) -> Text? {
  if @hours is not :whole_day { return none }

  match @days {
    :repeating(_, bounds) if bounds.starting is not none => "starting"
    :repeating(_, bounds) if bounds.ending is not none => "ending"
    :every_other(weeks) if weeks.ending is not none => "ending"
    else => none
  }
}

// Time off that would be refused is written with a name for its days, as the error says to.
fn Time.named_if(self, is_refused: Bool) -> Time {
  if is_refused { Time { ..self, days: :named(@days, []) } } else { self }
}

fn Line.written(self, edit definitions: Definitions) -> Text {
  var written = "{@offered.days.written(edit definitions)}, {@offered.hours.written()}"
  for exclusion in @exclusions {
    reworded =
      exclusion.named_if(exclusion.is_range_of_nights() or exclusion.loose_bound() is not none)
    written.add(", except {reworded.as_exclusion(edit definitions)}")
  }

  written
}

data File { definitions: Definitions = [], lines: Text = "" }

fn File.with_phrase(self, name: Str, line: Line) -> File {
  var definitions = @definitions
  phrase = line.written(edit definitions)
  File { definitions, lines: "{@lines}{name}: {phrase}\n" }
}

fn File.with_away(self, name: Str, time_off: Time) -> File {
  var definitions = @definitions
  away = time_off.named_if(time_off.is_range_of_nights()).as_time_off(edit definitions)
  File { definitions, lines: "{@lines}{name}: away {away}\n" }
}

fn File.written(self) -> Text {
  var written = ""
  for index, definition in @definitions { written.add("the days-{index} = {definition}\n") }
  written + @lines
}

// Returns the first minute and the end of each stretch of free minutes in each day's offer.
fn model_pieces(line: Line, away: [Time]) -> List<(Int, Int)> {
  var is_free = List.filled((calendar_days.size + 1) * 1440, true)
  for time_off in line.exclusions + away {
    for at in 0..calendar_days.size {
      if not time_off.days.has_day(at) { continue }
      (start, end) = time_off.hours.on(at)
      for minute in start..end { is_free[minute] = false }
    }
  }

  var pieces = List<(Int, Int)>()
  for at in 0..calendar_days.size {
    if not line.offered.days.has_day(at) { continue }
    (start, end) = line.offered.hours.on(at)
    for minute in start..end {
      if not is_free[minute] { continue }
      if minute > start and is_free[minute - 1] {
        pieces[pieces.size - 1].1 += 1
      } else {
        pieces.push((minute, minute + 1))
      }
    }
  }

  pieces
}

fn model_text(start: Int, end: Int) -> Text {
  days = [start / 1440, (end - 1) / 1440]
  labels = days.map(at => {
    "{weekday_names[calendar_days[at].weekday].first_bytes(3)} {date_text(at)} "
  })

  times = [start - days[0] * 1440, end - days[1] * 1440].map(minute => {
    "{(minute / 60).zero_pad(2)}:{(minute % 60).zero_pad(2)}"
  })

  end_label = if days[0] == days[1] { "" } else { labels[1][..] }
  "{labels[0]}{times[0]} to {end_label}{times[1]}"
}

// There's just one reason to refuse what's generated here.
fn File.is_accepted(self) -> Bool {
  mistakes = mistakes_in(@written())
  expect mistakes.is_empty()
    or (mistakes.lines().size == 1 and mistakes.ends_with("on the next day: name that day"))
  mistakes.is_empty()
}

// An exclusion that's refused for naming the wrong day is left out of the file, but stays in the
// model, since it has to be one that takes nothing.
fn Line.without_refused_exclusions(self) -> Line {
  exclusions = @exclusions.filter(exclusion => {
    File {}.with_phrase("Ana", Line { ..self, exclusions: [exclusion] }).is_accepted()
  })

  Line { ..self, exclusions }
}

// A run is all the marked minutes between two that aren't. This joins the whole calendar's shifts,
// and knows nothing of the span.
fn model_joined(shifts: [(Int, Int)]) -> List<(Int, Int)> {
  var is_on = List.filled((calendar_days.size + 1) * 1440, false)
  for (start, end) in shifts {
    for minute in start..end { is_on[minute] = true }
  }

  var listed = List<(Int, Int)>(), start = 0
  for alike in is_on.chunks_by(on => on) {
    end = start + alike.size
    if alike[0] and alike.size <= 24 * 60 {
      listed.push((start, end))
    } else if alike[0] {
      listed.extend(shifts.filter(shift => start <= shift.0 < end))
    }

    start = end
  }

  listed
}

fn model_list(lines: [Line], away: [Time]) -> List<(Int, Int)> {
  Set.of(model_joined(lines.flat_map(line => model_pieces(line, away)))).keys().sorted()
}

fn texts_in_span(shifts: [(Int, Int)], first: Int, last: Int) -> List<Text> {
  shifts
    .filter(((start, end)) => end > first * 1440 and start < (last + 1) * 1440)
    .map(((start, end)) => model_text(start, end))
}

fn model_shifts(lines: [Line], away: [Time], first: Int, last: Int) -> List<Text> {
  texts_in_span(model_list(lines, away), first, last)
}

test "the printed shifts are the model's" (lines: [Line; 2], time_away: Time?, edges: (At, At)) {
  (first, last) = (min(edges.0, edges.1), max(edges.0, edges.1))
  var file = File {}, away = List<Time>()
  for line in lines {
    file = file.with_phrase("Ana", line.without_refused_exclusions())
  }

  if time_away is some(time_off) {
    away.push(time_off)
    longer = file.with_away("Ana", time_off)
    if longer.is_accepted() { file = longer }
  }

  expect shifts_in(file.written(), date_text(first), date_text(last))
    == model_shifts(lines, away, first, last)
}

// What may stand before and after an exclusion. The other days on the line have words that the
// exclusion mustn't be blamed for.
const exclusion_places = [
  ("Ana: every day, all day, except ", ""),
  ("need 2: every day, all day, except ", " # a note"),
  ("Ana: every Mon through Fri ending 2028-03-01, all day, except ", ", except Mon through Tue"),
  ("Ana: every day, all day, except Mon through Tue, except ", ", except Mon from 11pm to 1am"),
]

// Returns, for each mistake in a file, the rest of its line from the spot that it points to.
fn refused_from(file: File) -> List<Text> {
  find_mistakes(file.written()).map(found => Text(found.line[found.mistake.spot.start..]))
}

// Returns the text from the first of these words on.
fn from_word(word: Str, text: Str) -> Text {
  text[(text.find_bytes(word) else panic("the text has the word"))..]
}

test "time off is refused just if it can be read in two ways" (time_off: Time) {
  var definitions: Definitions = []
  away = time_off.as_time_off(edit definitions)
  file = File { definitions, lines: "Ana: every day, all day\nAna: away {away}" }
  expect refused_from(file)
    == if time_off.is_range_of_nights() { [from_word("through", away)] } else { [] }

  exclusion = time_off.as_exclusion(edit definitions)
  for (before, after) in exclusion_places {
    refused = refused_from(File { definitions, lines: "{before}{exclusion}{after}" })
    if time_off.is_range_of_nights() {
      expect refused == [from_word("through", exclusion) + after]
    } else if time_off.loose_bound() is some(word) {
      expect refused == [from_word(word, exclusion) + after]
    } else {
      expect refused.is_empty()
    }
  }
}

// These crowd into four days, and begin and end within a minute of the same four times. So they
// often touch or just miss, and many runs last about 24 hours.
type OneOfFour = Int where 0 <= it < 4
data CrowdedTime { quarter: OneOfFour, is_late: Bool }
data CrowdedShift { day: OneOfFour, start: CrowdedTime, end: CrowdedTime }

fn CrowdedTime.time(self) -> ModelTime {
  ModelTime { hour: @quarter * 6, past: if @is_late { 1 } else { 0 } }
}

fn CrowdedShift.line(self) -> Line {
  days: Days = :dates((@day + 3, @day + 3), [])
  offered = Time { days, hours: :twenty_four_hour(@start.time(), @end.time()) }
  Line { offered, exclusions: [] }
}

test "crowded shifts are joined as the model's are, in every span" (shifts: [CrowdedShift; 6]) {
  lines = shifts.map(shift => shift.line())
  var file = File {}
  for line in lines { file = file.with_phrase("Ana", line) }

  listed = model_list(lines, [])
  for first in 2..=7 {
    for last in first..=7 {
      expect shifts_in(file.written(), date_text(first), date_text(last))
        == texts_in_span(listed, first, last)
    }
  }
}

// Each row is one volunteer's name, in three spellings. Rows that begin alike are different people.
const spellings = [
  ["Ana", "ANA", " ana "],
  ["Ana Lee", "ana  lee", "Ana\u{a0}LEE"],
  ["Zoë", "ZOË", "Zoe\u{308}"],
]

type OneOfThree = Int where 0 <= it < 3
type Statement = offer(Line) | away(Time) | comment
data Entry { who: OneOfThree, spelling: OneOfThree, statement: Statement }
data ModelVolunteer { name: Text, lines: List<Line> = [], away: List<Time> = [] }

// Writes the entries as a file, and gathers what each volunteer said.
fn crew_of(entries: [Entry]) -> (File, List<ModelVolunteer>) {
  // Whether time away is refused depends on the offers below it too.
  var offers = File {}
  for entry in entries {
    if entry.statement is :offer(line) {
      offers = offers.with_phrase(spellings[entry.who][0], Line { ..line, exclusions: [] })
    }
  }

  var file = File {}, crew = Map<Int, ModelVolunteer>()
  for entry in entries {
    name = spellings[entry.who][entry.spelling]
    match entry.statement {
      :comment => file.lines.add("\n# {name}: every day, all day\n")
      :offer(line) => {
        file = file.with_phrase(name, line.without_refused_exclusions())
        shown = name.replace("\u{a0}", " ").words().list().join(" ")
        crew.get_or_insert(entry.who, ModelVolunteer { name: shown }).lines.push(line)
      }
      :away(time_off) => {
        longer = file.with_away(name, time_off)
        edit volunteer = crew.get(entry.who) else {
          expect mistakes_in(longer.written()).ends_with("no line above gives hours for this name")
          continue
        }

        // If it's refused, it stays in the model, since it has to be one that takes nothing.
        if offers.with_away(name, time_off).is_accepted() { file = longer }
        volunteer.away.push(time_off)
      }
    }
  }

  (file, crew.values())
}

fn abbreviated(file: Str) -> Text {
  var short = Text(file)
  for name in weekday_names[..] + ["December", "January", "February", "March"] {
    short = short.replace(name, name.first_bytes(3).upper_ascii())
  }

  short
}

test "a whole crew's list is the model's" (entries: [Entry; 10], is_short: Bool, edges: (At, At))
    with scenarios {
  (file, crew) = crew_of(entries)
  input = if is_short { abbreviated(file.written()) } else { file.written() }

  scenarios.run(main.main, autostart: false, () => {
    for (first, last) in [(2, 119), (min(edges.0, edges.1), max(edges.0, edges.1))] {
      lists = crew.map(volunteer => {
        shifts = model_shifts(volunteer.lines, volunteer.away, first, last)
        "{volunteer.name}\n  {if shifts.is_empty() { "no shifts" } else { shifts.join("\n  ") }}\n"
      })

      expect run_command("- --from {date_text(first)} --to {date_text(last)}", input: input)
        == CommandResult { stdout: lists.join("\n") }
    }
  })
}

// The counts are small, so that a crew of three can meet them.
type FewPeople = Int where 1 <= it <= 4
data ModelNeed { count: FewPeople, line: Line, is_above: Bool }

// Bit n of `who` is set if the crew's nth volunteer is on.
data ModelMinute { need: Int = 0, who: Int = 0 }

// This marks the whole calendar, so every span is compared with the same minutes.
fn model_minutes(crew: [ModelVolunteer], needs: [ModelNeed]) -> List<ModelMinute> {
  var minutes = List.filled((calendar_days.size + 1) * 1440, ModelMinute {})
  for need in needs {
    for (start, end) in model_pieces(need.line, []) {
      for edit minute in minutes[start..end] { minute.need = max(minute.need, need.count) }
    }
  }

  for position, volunteer in crew {
    for (start, end) in volunteer.lines.flat_map(line => model_pieces(line, volunteer.away)) {
      for edit minute in minutes[start..end] { minute.who |= 1 << position }
    }
  }

  minutes
}

fn ModelMinute.have(self) -> Int { (@who & 1) + ((@who >> 1) & 1) + (@who >> 2) }

fn ModelMinute.short(self) -> Int { max(@need - @have(), 0) }

fn ModelMinute.written(self, start: Int, end: Int) -> Text {
  short = if @short() > 0 { ", short {@short()}" } else { "" }
  "{model_text(start, end)}  need {@need}, have {@have()}{short}"
}

// The minutes are the span's, and `first` is its first day.
fn model_cover(crew: [ModelVolunteer], minutes: [ModelMinute], first: Int) -> CommandResult {
  var stdout = "", start = first * 1440
  for stretch in minutes.chunks_by(minute => minute) {
    var names = List<Text>()
    for position, volunteer in crew {
      if ((stretch[0].who >> position) & 1) == 1 { names.push(volunteer.name) }
    }

    counts = stretch[0].written(start, start + stretch.size)
    if not names.is_empty() {
      stdout.add("{counts}: {names.join("; ")}\n")
    } else if stretch[0].need > 0 {
      stdout.add("{counts}\n")
    }

    start += stretch.size
  }

  CommandResult { stdout: if stdout.is_empty() { "nothing needed or offered\n" } else { stdout } }
}

fn model_gaps(minutes: [ModelMinute], first: Int) -> CommandResult {
  total = minutes.sum(minute => minute.short())
  if total == 0 { return CommandResult { stdout: "no gaps\n" } }

  var stdout = "", start = first * 1440
  for stretch in minutes.chunks_by(minute => (minute.need, minute.have())) {
    if stretch[0].short() > 0 {
      stdout.add("{stretch[0].written(start, start + stretch.size)}\n")
    }

    start += stretch.size
  }

  stdout.add("volunteer time short: {total / 60}h {(total % 60).zero_pad(2)}m\n")
  CommandResult { exit_code: 4, stdout }
}

fn File.with_need(self, need: ModelNeed) -> File {
  alone = File { definitions: @definitions }.with_phrase(
    "need {need.count}",
    need.line.without_refused_exclusions(),
  )
  File { ..alone, lines: if need.is_above { alone.lines + @lines } else { @lines + alone.lines } }
}

test "the cover and the gaps are the model's" (
  entries: [Entry; 8],
  needs: [ModelNeed; 3],
  edges: (At, At),
) with scenarios {
  (offers, crew) = crew_of(entries)
  var file = copy offers
  for need in needs { file = file.with_need(need) }
  minutes = model_minutes(crew, needs)

  scenarios.run(main.main, autostart: false, () => {
    for (first, last) in [(2, 119), (min(edges.0, edges.1), max(edges.0, edges.1))] {
      command = "- --from {date_text(first)} --to {date_text(last)}"
      in_span = minutes[first * 1440..(last + 1) * 1440]
      expect run_command("{command} --cover", input: file.written())
        == model_cover(crew, in_span, first)
      expect run_command("{command} --gaps", input: file.written()) == model_gaps(in_span, first)

      // The needs make no difference to the list.
      expect run_command(command, input: file.written())
        == run_command(command, input: offers.written())
    }
  })
}
