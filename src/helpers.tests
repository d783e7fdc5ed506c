import time { Date }
import ./report { shift_text }
import ./roster { Rejected, read_roster }
import ./runs { listed_shifts }
import ./schedule { Span }

// Describes each mistake in a file, on a line that has its number, the text that it points to in
// brackets, and its message.
pub fn mistakes_in(file: [u8]) -> Text {
  _ = read_roster(file) catch Rejected(rejected) {
    return rejected.mistakes
      .map(each_line => {
        spot = each_line.mistake.spot
        "{each_line.number} [{each_line.line[spot.start..spot.end]}] {each_line.mistake.message}"
      })
      .join("\n")
  }

  ""
}

// Returns, for each mistake in a file, the rest of its line from the spot that it points to.
pub fn refused_from(file: [u8]) -> List<Text> {
  _ = read_roster(file) catch Rejected(rejected) {
    return rejected.mistakes.map(found => Text(found.line[found.mistake.spot.start..]))
  }

  []
}

// Describes the mistake in one volunteer's phrase.
pub fn refusal(phrase: Str) -> Text { mistakes_in("Ana: {phrase}").trim_prefix("1 ") }

pub fn day_of(date: Str) -> Int { (Date.parse(date) else panic("not a date")).day_number() }

// Lists the shifts of a file's first volunteer, as they're printed.
pub fn shifts_in(file: Str, first: Str, last: Str) -> List<Text> {
  volunteer = read_roster(file).volunteers.first() else return []
  listed_shifts(volunteer, Span { first: day_of(first), last: day_of(last) })
    .map(shift => shift_text(shift))
}
