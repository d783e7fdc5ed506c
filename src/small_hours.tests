import ./helpers { mistakes_in, refusal, shifts_in }
import ./roster { Rejected, read_roster }

test "the small hours of a shift can't be excluded by the day that it begins" {
  exclusion = each(
    "Friday from 2am to 3am",
    "2027-01-08 from 5am to 9am",
    "the last Friday of each month from 00:00 to 01:00",
  )
  expect refusal("every Friday, 10pm to 6am, except {exclusion}") == "[{exclusion}] {advice}"
}

test "an exclusion that has one reading is accepted, even if it removes nothing" {
  exclusion = each(
    "Friday",
    "Thursday",
    "2am to 3am",
    "Friday from 6am to 7am",
    "Monday from 2am to 3am",
    "Friday and Saturday from 2am to 3am",
    "2027-01-08 through 2027-01-09 from 2am to 3am",
  )
  expect refusal("every Friday, 10pm to 6am, except {exclusion}") == ""
}

test "time away is checked against the lines above it" {
  friday = "Ana: every Friday, 10pm to 6am\n"
  away = "Ana: away 2027-01-08 from 2am to 3am"
  expect mistakes_in("{friday}{away}") == "2 [2027-01-08 from 2am to 3am] {advice}"
  expect mistakes_in("{friday}Ana: every Monday, all day\n{away}").ends_with(advice)
  expect mistakes_in("{friday}Ana: every Thursday, 10pm to 6am\n{away}") == ""
}

test "time away is checked against the lines below it" {
  file = """
    Ana: every Monday, all day
    Ana: away 2027-01-08 from 2am to 3am
    Ana: every Friday, 10pm to 6am
    """
  expect mistakes_in(file) == "2 [2027-01-08 from 2am to 3am] {advice}"
}

test "time away is accepted if it cuts a shift on a line below it" {
  file = """
    Ana: every Friday, 10pm to 6am
    Ana: away 2027-01-08 from 5am to 9am
    Ana: every Friday, 7am to noon
    """
  expect shifts_in(file, "2027-01-08", "2027-01-08")
    == ["Fri 2027-01-08 09:00 to 12:00", "Fri 2027-01-08 22:00 to Sat 2027-01-09 06:00"]
}

test "time away isn't checked against another volunteer's lines" {
  friday = "Ben: every Friday, 10pm to 6am\n"
  away = "Ana: every Monday, all day\nAna: away 2027-01-08 from 2am to 3am\n"
  expect mistakes_in(each("{friday}{away}", "{away}{friday}")) == ""
}

const crew_lines = [
  "Ana: every Friday, 10pm to 6am",
  "Ana: every Thursday, 10pm to 6am",
  "Ana: every Friday, 7am to noon",
  "Ana: every Saturday, 8pm to 8am",
  "Ana: away 2027-01-08 from 2am to 3am",
  "Ana: away every Friday from 5am to 9am",
  "Ana: away 2027-01-09 from 6am to 7am",
  "Ben: every Thursday, 10pm to 6am",
  "Ben: someday",
]

// Returns the lines that are refused. The first line is there for `away` lines to follow.
fn refused_lines(picks: [Int]) -> Set<Text> {
  var lines: List<Text> = ["Ana: every Tuesday, all day"]
  for pick in picks { lines.push(crew_lines[pick]) }
  _ = read_roster(lines.join("\n")) catch Rejected(rejected) {
    expect rejected.mistakes.map(found => found.number).is_sorted()
    return Set.of(rejected.mistakes.map(found => Text(lines[found.number - 1])))
  }

  Set()
}

test "which lines are refused doesn't depend on their order" {
  picks = [each(0..crew_lines.size), each(0..crew_lines.size), each(0..crew_lines.size)]
  expect refused_lines(picks) == refused_lines(picks.sorted())
}

// Whole hours that begin on a weekday, where Monday is 0.
data Weekly { weekday: Int, start: Int, end: Int }

fn Weekly.day_text(self) -> Str { Weekday.all[@weekday].title }

fn Weekly.hours_text(self) -> Text {
  "{@start.zero_pad(2)}:00 to {@end.zero_pad(2)}:00{if @start == @end { " next day" } else { "" }}"
}

fn Weekly.hours_of_week(self) -> Set<Int> {
  var hours = Set<Int>(), hour = @weekday * 24 + @start
  loop {
    hours.add(hour % (7 * 24))
    hour += 1
    if hour % 24 == @end { return hours }
  }
}

test "an exclusion is refused just when it names the shift's day, and only meets it a day later" {
  clock = [0, 2, 6, 7, 22]
  offered = Weekly { weekday: each(0, 2, 3, 6), start: each(0, 6, 22), end: each(0, 2, 6, 23) }
  shift = offered.hours_of_week()
  for weekday in 0..7 {
    for start in clock {
      for end in clock {
        exclusion = Weekly { weekday, start, end }
        is_ambiguous = weekday == offered.weekday
          and not shift.has_any(exclusion.hours_of_week())
          and shift.has_any(Weekly { ..exclusion, weekday: weekday + 1 }.hours_of_week())
        excluded = "{exclusion.day_text()} from {exclusion.hours_text()}"
        expect refusal("every {offered.day_text()}, {offered.hours_text()}, except {excluded}")
          == if is_ambiguous { "[{excluded}] {advice}" } else { "" }
      }
    }
  }
}

test "the check knows the weekdays of each kind of days" {
  friday = each(
    "every other Friday starting 2027-01-08",
    "the second Friday of each month",
    "2027-01-08",
    "2027-01-08 through 2027-01-13",
  )
  exclusion = "2027-01-08 from 2am to 3am"
  expect refusal("{friday}, 10pm to 6am, except {exclusion}") == "[{exclusion}] {advice}"
}

test "where the weekdays don't show a miss, the calendar day is used" {
  days = each("every day", "every January 8", "2027-01-08 through 2027-01-14")
  expect refusal("{days}, 10pm to 6am, except 2027-01-08 from 2am to 3am") == ""
}
