// Reads what follows a volunteer's name.
import ./read_days { read_days, weekday_named }
import ./read_hours { read_hours }
import ./schedule { Phrase, Slot }
import ./words { Words }

pub fn read_phrase(edit words: Words) -> Phrase {
  days = read_days(edit words)
  if not words.eat(",") { fail words.peek().unexpected("a comma and the hours") }
  if weekday_named(words.peek()) is not none {
    fail words.peek().mistake("join weekdays with `and`, and not with a comma")
  }

  offered = Slot { days, hours: read_hours(edit words) }
  if not words.is_at("") { fail words.peek().unexpected("the end of the line") }
  Phrase { offered }
}
