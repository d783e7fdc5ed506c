// Reads what follows a volunteer's name.
import ./calendar { Pattern }
import ./read_days { read_days, read_excluded_days, weekday_named }
import ./read_hours { looks_like_time, read_hours }
import ./schedule { Phrase, Slot, all_day }
import ./words { Words }

// Reads "2am to 3am", "Saturday" or "Saturday from 2am to 3am".
fn read_exclusion(edit words: Words) -> Slot {
  if looks_like_time(words.peek()) {
    return Slot { days: [Pattern { rhythm: :daily }], hours: read_hours(edit words) }
  }

  days = read_excluded_days(edit words)
  if looks_like_time(words.peek()) { fail words.peek().unexpected("`from` before the hours") }
  Slot { days, hours: if words.eat("from") { read_hours(edit words) } else { all_day } }
}

pub fn read_phrase(edit words: Words) -> Phrase {
  days = read_days(edit words)
  if not words.eat(",") { fail words.peek().unexpected("a comma and the hours") }
  if weekday_named(words.peek()) is not none {
    fail words.peek().mistake("join weekdays with `and`, and not with a comma")
  }

  var phrase = Phrase { offered: Slot { days, hours: read_hours(edit words) } }
  while words.eat(",") {
    words.demand("except")
    phrase.exclusions.push(read_exclusion(edit words))
  }

  if not words.is_at("") {
    fail words.peek().unexpected("`, except` or the end of the line")
  }

  phrase
}
