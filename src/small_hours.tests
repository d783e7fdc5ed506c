import server/scenarios
import ./command { expect_printed, expect_refused_at }
import ./helpers { find_mistakes, mistakes_in, refusal, shifts_in }

pub fn is_about_small_hours(message: Str) -> Bool { message == advice }

test "the small hours of a shift can't be excluded by the day that it begins" {
  exclusion = each(
    "Friday from 2am to 3am",
    "2027-01-08 from 5am to 9am",
    "the last Friday of each month from 00:00 to 01:00",
  )
  expect refusal("every Friday, 10pm to 6am, except {exclusion}") == "[{exclusion}] {advice}"
}

test "an exclusion that has one reading is accepted, even if it removes nothing" {
  exclusion = each(
    "Friday",
    "Thursday",
    "2am to 3am",
    "Friday from 6am to 7am",
    "Monday from 2am to 3am",
    "Friday and Saturday from 2am to 3am",
    "2027-01-08 through 2027-01-09 from 2am to 3am",
  )
  expect refusal("every Friday, 10pm to 6am, except {exclusion}") == ""
}

test "time away is checked against the lines above it" {
  friday = "Ana: every Friday, 10pm to 6am\n"
  away = "Ana: away 2027-01-08 from 2am to 3am"
  expect mistakes_in("{friday}{away}") == "2 [2027-01-08 from 2am to 3am] {advice}"
  expect mistakes_in("{friday}Ana: every Monday, all day\n{away}").ends_with(advice)
  expect mistakes_in("{friday}Ana: every Thursday, 10pm to 6am\n{away}") == ""
}

test "time away is checked against the lines below it" {
  file = """
    Ana: every Monday, all day
    Ana: away 2027-01-08 from 2am to 3am
    Ana: every Friday, 10pm to 6am
    """
  expect mistakes_in(file) == "2 [2027-01-08 from 2am to 3am] {advice}"
}

test "time away is accepted if it cuts a shift on a line below it" {
  file = """
    Ana: every Friday, 10pm to 6am
    Ana: away 2027-01-08 from 5am to 9am
    Ana: every Friday, 7am to noon
    """
  expect shifts_in(file, "2027-01-08", "2027-01-08")
    == ["Fri 2027-01-08 09:00 to 12:00", "Fri 2027-01-08 22:00 to Sat 2027-01-09 06:00"]
}

test "time away isn't checked against another volunteer's lines" {
  friday = "Ben: every Friday, 10pm to 6am\n"
  away = "Ana: every Monday, all day\nAna: away 2027-01-08 from 2am to 3am\n"
  expect mistakes_in(each("{friday}{away}", "{away}{friday}")) == ""
}

const crew_lines = [
  "Ana: every Friday, 10pm to 6am",
  "Ana: every Thursday, 10pm to 6am",
  "Ana: every Friday, 7am to noon",
  "Ana: every Saturday, 8pm to 8am",
  "Ana: away 2027-01-08 from 2am to 3am",
  "Ana: away every Friday from 5am to 9am",
  "Ana: away 2027-01-09 from 6am to 7am",
  "Ben: every Thursday, 10pm to 6am",
  "Ben: someday",
]

// Returns the lines that are refused. The first line is there for `away` lines to follow.
fn refused_lines(picks: [Int]) -> Set<Text> {
  var lines: List<Text> = ["Ana: every Tuesday, all day"]
  for pick in picks { lines.push(crew_lines[pick]) }
  numbers = find_mistakes(lines.join("\n")).map(found => found.number)
  expect numbers.is_sorted()
  Set.of(numbers.map(number => Text(lines[number - 1])))
}

test "which lines are refused doesn't depend on their order" {
  picks = [each(0..crew_lines.size), each(0..crew_lines.size), each(0..crew_lines.size)]
  expect refused_lines(picks) == refused_lines(picks.sorted())
}

// Whole hours that begin on a weekday, where Monday is 0.
data Weekly { weekday: Int, start: Int, end: Int }

fn Weekly.day_text(self) -> Str { Weekday.all[@weekday].title }

fn Weekly.hours_text(self) -> Text {
  "{@start.zero_pad(2)}:00 to {@end.zero_pad(2)}:00{if @start == @end { " next day" } else { "" }}"
}

fn Weekly.hours_of_week(self) -> Set<Int> {
  var hours = Set<Int>(), hour = @weekday * 24 + @start
  loop {
    hours.add(hour % (7 * 24))
    hour += 1
    if hour % 24 == @end { return hours }
  }
}

test "an exclusion is refused just when it names the shift's day, and only meets it a day later" {
  clock = [0, 2, 6, 7, 22]
  offered = Weekly { weekday: each(0, 2, 3, 6), start: each(0, 6, 22), end: each(0, 2, 6, 23) }
  shift = offered.hours_of_week()
  for weekday in 0..7 {
    for start in clock {
      for end in clock {
        exclusion = Weekly { weekday, start, end }
        is_ambiguous = weekday == offered.weekday
          and not shift.has_any(exclusion.hours_of_week())
          and shift.has_any(Weekly { ..exclusion, weekday: weekday + 1 }.hours_of_week())
        excluded = "{exclusion.day_text()} from {exclusion.hours_text()}"
        expect refusal("every {offered.day_text()}, {offered.hours_text()}, except {excluded}")
          == if is_ambiguous { "[{excluded}] {advice}" } else { "" }
      }
    }
  }
}

// Returns each run of 24 hours or less, as the one line that would give it.
fn model_runs(lines: [Weekly]) -> List<Weekly> {
  on = Set.of(lines.flat_map(line => line.hours_of_week().keys()))
  var runs = List<Weekly>()
  for start in on {
    if on.has((start - 1).floor_mod(7 * 24)) { continue }

    var end = start
    while on.has(end % (7 * 24)) { end += 1 }
    if end - start <= 24 {
      runs.push(Weekly { weekday: start / 24, start: start % 24, end: end % 24 })
    }
  }

  runs
}

// Tries time away on every weekday, beside these lines.
fn expect_checked_as_listed(lines: [Weekly], exclusions: Str = "") {
  shifts = lines + model_runs(lines)
  var file = lines.map(line => "Ana: every {line.day_text()}, {line.hours_text()}{exclusions}")
  var expected = List<Text>()
  for weekday in 0..7 {
    for (start, end) in [(0, 1), (5, 7), (6, 12), (12, 19), (17, 5)] {
      away = Weekly { weekday, start, end }
      (as_written, a_day_later) =
        (away.hours_of_week(), Weekly { ..away, weekday: weekday + 1 }.hours_of_week())
      words = "every {away.day_text()} from {away.hours_text()}"
      file.push("Ana: away {words}")
      if shifts.any(
        shift => shift.weekday == weekday and shift.hours_of_week().has_any(a_day_later)
      ) and not shifts.any(shift => shift.hours_of_week().has_any(as_written)) {
        expected.push("{file.size} [{words}] {advice}")
      }
    }
  }

  expect mistakes_in(file.join("\n")) == expected.join("\n")
}

// These lines crowd into three days and four times of day, so that they often join.
type InWeek = Int where 0 <= it < 7
type OneOfThree = Int where 0 <= it < 3
type Quarter = Int where 0 <= it < 4

test "time away is checked against each line and each short run" (
  first_day: InWeek,
  drawn: [(OneOfThree, Quarter, Quarter); 5],
) {
  lines = drawn.map(((day, start, end)) => {
    Weekly { weekday: (first_day + day) % 7, start: start * 6, end: end * 6 }
  })

  for count in 2..=lines.size { expect_checked_as_listed(lines[..count]) }
}

test "a run counts up to 24 hours, on any night of the week, whatever is excluded from it" {
  weekday = each(0..7)
  evening = Weekly { weekday, start: 12, end: each(23, 0, 1) }
  morning = Weekly { weekday: (weekday + 1) % 7, start: 0, end: each(12, 13) }
  expect_checked_as_listed([evening, morning], each("", ", except 11pm to 1am"))
}

test "the check knows the weekdays of each kind of days" {
  friday = each(
    "every other Friday starting 2027-01-08",
    "the second Friday of each month",
    "2027-01-08",
    "2027-01-08 through 2027-01-13",
  )
  exclusion = "2027-01-08 from 2am to 3am"
  expect refusal("{friday}, 10pm to 6am, except {exclusion}") == "[{exclusion}] {advice}"
}

test "where the weekdays don't show a miss, the calendar day is used" {
  days = each("every day", "every January 8", "2027-01-08 through 2027-01-14")
  expect refusal("{days}, 10pm to 6am, except 2027-01-08 from 2am to 3am") == ""
}

test "\"Friday night\" is noticed on a shift that's joined from two lines" with scenarios {
  crew = """
    need 1: every Friday, 10pm to 6am
    Chi: every Friday, 10pm to midnight
    Chi: every Saturday, 00:00 to 6am
    Chi: away 2027-01-08 from 2am to 6am
    """
  expect_refused_at("4:11", crew)
}

test "an `except` is checked against its own line alone, and never a run" with scenarios {
  crew = """
    Chi: every Friday, 10pm to midnight, except Friday from 2am to 3am
    Chi: every Saturday, 00:00 to 6am
    """
  listed = """
    Chi
      Fri 2027-01-08 22:00 to Sat 2027-01-09 06:00
    """
  expect_printed(crew, "--from 2027-01-09 --to 2027-01-09", listed)
}
