import time { Date }
import ./intervals { Interval }
import ./lines { LineMistake }
import ./report { interval_text }
import ./read_roster { Rejected, read_roster }
import ./runs { listed_shifts }
import ./schedule { Span }
import ./words { Mistake }

// Returns the mistakes that a file is rejected for. An accepted file has none.
pub fn find_mistakes(file: [u8]) -> List<LineMistake> {
  _ = read_roster(file) catch Rejected(rejected) { return rejected.mistakes }
  []
}

// Gives the text that a mistake points to, in brackets, and then its message.
pub fn describe(mistake: Mistake, line: Str) -> Text {
  "[{line[mistake.spot.start..mistake.spot.end]}] {mistake.message}"
}

// Describes each mistake in a file, on a line that begins with its line's number.
pub fn mistakes_in(file: [u8]) -> Text {
  find_mistakes(file)
    .map(found => "{found.number} {describe(found.mistake, found.line)}")
    .join("\n")
}

// Describes the mistake in one volunteer's phrase. It's empty if the phrase is accepted.
pub fn refusal(phrase: Str) -> Text { mistakes_in("Ana: {phrase}").trim_prefix("1 ") }

// The end isn't included.
pub fn between(start: Int, end: Int) -> Interval { Interval { start, end } }

pub fn day_of(date: Str) -> Int { (Date.parse(date) else panic("not a date")).day_number() }

// Lists the shifts of a file's first volunteer, as they're printed.
pub fn shifts_in(file: Str, first: Str, last: Str) -> List<Text> {
  volunteer = read_roster(file).volunteers.first() else return []
  listed_shifts(volunteer, Span { first: day_of(first), last: day_of(last) })
    .map(shift => interval_text(shift))
}
