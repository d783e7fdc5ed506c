// How shifts, cover, gaps and mistakes are laid out.
import time { Date }
import unicode
import ./calendar { weekday_of }
import ./cover { Stretch }
import ./gaps { Gap }
import ./intervals { Interval, minutes_per_day }
import ./lines { LineMistake, replacement_char }
import ./schedule { Volunteer }

fn day_text(day: Int) -> Text { "{weekday_of(day).short_name} {Date.from_day_number(day)}" }

fn clock_text(minute: Int) -> Text { "{(minute / 60).zero_pad(2)}:{(minute % 60).zero_pad(2)}" }

// Time that stops at midnight ends at 24:00, so it only names a day that it has time in.
pub fn interval_text(when: Interval) -> Text {
  first_day = when.start.floor_div(minutes_per_day)
  last_day = (when.end - 1).floor_div(minutes_per_day)
  start = clock_text(when.start - first_day * minutes_per_day)
  end = clock_text(when.end - last_day * minutes_per_day)
  if first_day == last_day { return "{day_text(first_day)} {start} to {end}" }
  "{day_text(first_day)} {start} to {day_text(last_day)} {end}"
}

fn counts_text(when: Interval, need: Int, have: Int) -> Text {
  short = if have < need { ", short {need - have}" } else { "" }
  "{interval_text(when)}  need {need}, have {have}{short}"
}

pub fn stretch_text(stretch: Stretch, volunteers: [Volunteer]) -> Text {
  var text = counts_text(stretch.when, stretch.need, stretch.people.size)
  for index, who in stretch.people {
    text.add(if index == 0 { ": " } else { "; " })
    text.add(volunteers[who].name)
  }

  text
}

pub fn gap_text(gap: Gap) -> Text { counts_text(gap.when, gap.need, gap.have) }

pub fn total_text(minutes: Int) -> Text {
  "volunteer time short: {minutes / 60}h {(minutes % 60).zero_pad(2)}m"
}

// Replaces the characters that a terminal would act on, so that carets line up below the text.
fn printable(text: Str) -> Text {
  var shown = ""
  for c in text.chars {
    shown.push_char(
      if c == '\t' { ' ' } else if c.is_unsafe_to_print() { replacement_char } else { c }
    )
  }

  shown
}

// Gives the place and the message, and then the line with carets under the spot.
pub fn mistake_text(file_name: Str, found: LineMistake) -> Text {
  spot = found.mistake.spot
  before = found.line[..spot.start]
  indent = " ".repeat(unicode.display_width(printable(before)))
  carets = "^".repeat(max(unicode.display_width(printable(found.line[spot.start..spot.end])), 1))
  """
    {printable(file_name)}:{found.number}:{before.char_count() + 1}: {found.mistake.message}
      {printable(found.line)}
      {indent}{carets}
    """
}
