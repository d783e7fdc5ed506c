// Reads hours, such as "10pm to 6am".
import ./intervals { minutes_per_day }
import ./schedule { Hours, all_day }
import ./words { Mistake, Word, Words }

type Clock = twelve_hour | twenty_four_hour | named

// Midnight is the end of the day, as 24:00 is.
type ClockTime { minute: Int, clock: Clock, word: Word } where 0 <= minute <= minutes_per_day

fn digits(text: Str, fewest: Int, most: Int) -> Int? {
  if fewest <= text.size <= most { text.parse_digits(10) } else { none }
}

fn read_time(edit words: Words) -> ClockTime {
  word = words.next()
  if word.text == "noon" { return ClockTime { minute: 12 * 60, clock: :named, word } }
  if word.text == "midnight" {
    return ClockTime { minute: minutes_per_day, clock: :named, word }
  }

  is_pm = word.text.ends_with("pm")
  figures = word.text.strip_suffix(if is_pm { "pm" } else { "am" })
  (hour_text, minute_text) = (figures else word.text[..]).cut(':')
  (some(hour), some(minute)) = (digits(hour_text, 1, 2), digits(minute_text else "00", 2, 2))
    else fail word.unexpected("a time, such as `10pm`, `6:30am`, `22:00` or `noon`")
  if minute > 59 { fail word.mistake("minutes run from 00 to 59") }

  if figures is not none {
    if not (1 <= hour <= 12) { fail word.mistake("with am or pm, hours run from 1 to 12") }
    if hour == 12 and minute == 0 {
      fail word.mistake("`{word.text}` is read both ways: write `noon` or `midnight`")
    }

    hours_today = hour % 12 + if is_pm { 12 } else { 0 }
    return ClockTime { minute: hours_today * 60 + minute, clock: :twelve_hour, word }
  }

  if hour * 60 + minute > minutes_per_day { fail word.mistake("times run from 00:00 to 24:00") }
  if hour_text.size == 1 or minute_text is none {
    if 1 <= hour <= 12 { fail morning_or_evening(word) }
    fail word.mistake("write this time as `{hour.zero_pad(2)}:{minute.zero_pad(2)}`")
  }

  ClockTime { minute: hour * 60 + minute, clock: :twenty_four_hour, word }
}

fn morning_or_evening(word: Word) -> Mistake {
  word.mistake(
    "`{word.text}` could be morning or evening: add am or pm with no space, "
      + "or write both times as 24-hour HH:MM"
  )
}

// In "10:30 to 11pm", the pm may be meant for both times. It may be left unsaid in "10:30 to
// midnight" too, but not in "10:30 to noon", which it would only make longer.
fn ClockTime.is_ambiguous_beside(self, other: ClockTime, could_be_shorter: Bool) -> Bool {
  if @clock is not :twenty_four_hour or not (1 <= @minute / 60 <= 12) { return false }
  other.clock is :twelve_hour or (other.clock is :named and could_be_shorter)
}

pub fn read_hours(edit words: Words) -> Hours {
  if words.eat("all") {
    words.demand("day")
    return all_day
  }

  start = read_time(edit words)
  if start.minute == minutes_per_day {
    fail start.word.mistake(
      "hours that begin at midnight could be on either day: write `00:00`, on the day that it begins"
    )
  }

  words.demand("to")
  end = read_time(edit words)
  says_next_day = words.is_at("next")
  could_be_shorter =
    not says_next_day and (end.minute - start.minute).floor_mod(minutes_per_day) > 12 * 60
  if start.is_ambiguous_beside(end, could_be_shorter) { fail morning_or_evening(start.word) }
  if end.is_ambiguous_beside(start, could_be_shorter) { fail morning_or_evening(end.word) }

  if says_next_day {
    words.demand("next day")
    if end.minute > start.minute {
      fail Mistake {
        spot: words.since(end.word),
        message: "that's more than 24 hours: drop `next day`, or give each day its own line",
      }
    }
  } else if end.minute == start.minute {
    fail end.word.mistake("this could be no time or 24 hours: for 24 hours, add `next day`")
  }

  is_overnight = end.minute <= start.minute
  Hours { start: start.minute, end: end.minute + if is_overnight { minutes_per_day } else { 0 } }
}
