// Reads days, such as "every Monday and Friday".
import ./calendar { Pattern, Weekday }
import ./words { Mistake, Word, Words }

pub fn weekday_named(word: Word) -> Weekday? {
  Weekday.all.first_where(day => word.text == day.name or word.text == day.short_name.lower_ascii())
}

fn read_weekday(edit words: Words) -> Weekday {
  word = words.next()
  weekday_named(word) else fail word.unexpected("a weekday, such as `Friday`")
}

// Reads "Friday" or "Friday through Monday".
fn read_weekday_run(edit words: Words) -> List<Weekday> {
  first = read_weekday(edit words)
  if not words.eat("through") { return [first] }

  last_word = words.peek()
  last = read_weekday(edit words)
  if last == first {
    fail last_word.mistake("this could be one day or the whole week")
  }

  var run = List<Weekday>()
  for step in 0..=(Int(last) - Int(first)).floor_mod(7) {
    run.push(Weekday.all[(Int(first) + step) % 7])
  }

  run
}

// Returns the weekdays in the order that they're written.
fn read_weekdays(edit words: Words) -> List<Weekday> {
  var weekdays = List<Weekday>()
  loop {
    first_word = words.peek()
    for weekday in read_weekday_run(edit words) {
      if weekdays.has(weekday) {
        fail Mistake { spot: words.since(first_word), message: "this repeats a weekday" }
      }

      weekdays.push(weekday)
    }

    if not words.eat("and") { return weekdays }
  }
}

// After `except`, a weekday needs no `every`.
pub fn read_excluded_days(edit words: Words) -> List<Pattern> {
  if weekday_named(words.peek()) is none { return read_days(edit words) }
  [Pattern { rhythm: :weekly(read_weekdays(edit words)) }]
}

pub fn read_days(edit words: Words) -> List<Pattern> {
  first_word = words.next()
  if weekday_named(first_word) is not none {
    fail first_word.mistake("this could be one week or every week: write `every`, or a date")
  }

  if first_word.text != "every" { fail first_word.unexpected("days, such as `every Friday`") }

  [Pattern { rhythm: if words.eat("day") { :daily } else { :weekly(read_weekdays(edit words)) } }]
}
