// Reads days, such as "every Monday and Friday".
import time { Date, DayNumber }
import ./calendar { MonthDay, Ordinal, Pattern, Rhythm, Season, Weekday, weekday_of }
import ./names { name_key }
import ./wording { Wording }
import ./words { Mistake, Word, Words }

// Days that were read. They're incomplete if they rely on a wrong definition, which has no
// patterns.
pub data Days {
  patterns: List<Pattern>,
  is_incomplete: Bool = false,
  wording: Wording = Wording {},
}

// The days that lines such as "the holidays = ..." have defined, by `name_key`.
pub type NamedDays = Map<Text, Definition>

// A name doesn't keep the wording of its days, so using one is never ambiguous.
pub data Definition { patterns: List<Pattern>, is_incomplete: Bool }

pub spec fn are_complete(named: NamedDays) -> Bool {
  every _, defined in named { not defined.is_incomplete }
}

pub fn weekday_named(word: Word) -> Weekday? {
  Weekday.all.first_where(day => word.text == day.name or word.text == day.short_name.lower_ascii())
}

fn read_weekday(edit words: Words) -> Weekday {
  word = words.next()
  weekday_named(word) else fail word.unexpected("a weekday, such as `Friday`")
}

// Reads "Friday" or "Friday through Monday".
fn read_weekday_range(edit words: Words, edit wording: Wording) -> List<Weekday> {
  first = read_weekday(edit words)
  if not wording.eat_through(edit words) { return [first] }

  last_word = words.peek()
  last = read_weekday(edit words)
  if last == first {
    fail last_word.mistake("this could be one day or the whole week")
  }

  var range = List<Weekday>()
  for step in 0..=(Int(last) - Int(first)).floor_mod(7) {
    range.push(Weekday.all[(Int(first) + step) % 7])
  }

  range
}

// Returns the weekdays in the order that they're written.
fn read_weekdays(edit words: Words, edit wording: Wording) -> List<Weekday> {
  var weekdays = List<Weekday>()
  loop {
    first_word = words.peek()
    for weekday in read_weekday_range(edit words, edit wording) {
      if weekdays.has(weekday) {
        fail Mistake { spot: words.since(first_word), message: "this repeats a weekday" }
      }

      weekdays.push(weekday)
    }

    if not words.eat("and") { return weekdays }
  }
}

fn read_date(edit words: Words) -> DayNumber {
  word = words.next()
  if Date.parse(word.text) is some(date) { return date.day_number() }

  shape = word.text.bytes.map(byte => if byte.is_digit() { '0' } else { byte })
  if shape == "0000-00-00".bytes { fail word.mistake("there's no such date") }
  fail word.unexpected("a date as YYYY-MM-DD")
}

fn read_last_date(edit words: Words, first: DayNumber) -> DayNumber {
  word = words.peek()
  last = read_date(edit words)
  if last < first {
    fail word.mistake("this is before the first date, {Date.from_day_number(first)}")
  }

  last
}

// Reads "2027-01-08 and 2027-02-01 through 2027-02-07".
fn read_dates(edit words: Words) -> Days {
  var patterns = List<Pattern>(), wording = Wording {}
  loop {
    first = read_date(edit words)
    last = if wording.eat_through(edit words) { read_last_date(edit words, first) } else { first }
    patterns.push(Pattern { rhythm: :daily, first, last })
    if not words.eat("and") { return Days { patterns, wording } }
  }
}

// Accepts a month's name or its first three letters. January is 1.
fn month_named(word: Word) -> Int? {
  time.month_names
    .find_where(name => {
      word.text == name.lower_ascii() or word.text == name.first_bytes(3).lower_ascii()
    })
    .map(index => index + 1)
}

fn read_month_day(edit words: Words) -> MonthDay {
  month_word = words.next()
  month = month_named(month_word) else fail month_word.unexpected("a month, such as `December`")
  day_word = words.next()
  day = day_word.text.parse_digits(10)
    else fail day_word.unexpected("a day of the month, such as `24`")

  leap_year = 2000
  if Date.of(leap_year, month, day) is none {
    fail Mistake { spot: words.since(month_word), message: "there's no such date" }
  }

  MonthDay { month, day }
}

// Reads "July 4 and December 24 through January 1".
fn read_seasons(edit words: Words, edit wording: Wording) -> List<Season> {
  var seasons = List<Season>()
  loop {
    first_word = words.peek()
    first = read_month_day(edit words)
    var last = first
    if wording.eat_through(edit words) {
      last = read_month_day(edit words)
      if last == first {
        fail Mistake {
          spot: words.since(first_word),
          message: "this could be one day or the whole year",
        }
      }
    }

    seasons.push(Season { first, last })
    if not words.eat("and") { return seasons }
  }
}

fn read_ending(edit words: Words, take pattern: Pattern, take wording: Wording) -> Days {
  if wording.eat_bound(edit words, "ending") {
    pattern.last = read_last_date(edit words, pattern.first)
  }

  Days { patterns: [pattern], wording }
}

// Reads the `starting` and `ending` that may follow a rhythm.
fn read_bounds(edit words: Words, take rhythm: Rhythm, take wording: Wording) -> Days {
  var pattern = Pattern { rhythm }
  if wording.eat_bound(edit words, "starting") { pattern.first = read_date(edit words) }
  read_ending(edit words, pattern, wording)
}

// Reads what follows `every other`. The starting date has to be on the first weekday named, since
// "every other Saturday and Sunday" from a Sunday could mean whole weekends or split ones.
fn read_alternate(edit words: Words) -> Days {
  var wording = Wording { requires_starting: true }
  weekdays = read_weekdays(edit words, edit wording)
  if not words.eat("starting") {
    fail words.peek().unexpected("`starting` and a date, to say which weeks are meant")
  }

  date_word = words.peek()
  first = read_date(edit words)
  if weekday_of(first) != weekdays[0] {
    fail date_word.mistake(
      "this is a {weekday_of(first).title}, but alternate weeks start on the first weekday named, "
        + "which is {weekdays[0].title}"
    )
  }

  read_ending(edit words, Pattern { rhythm: :alternate(weekdays), first }, wording)
}

// Reads what follows `every`.
fn read_repeating(edit words: Words) -> Days {
  var wording = Wording {}
  if words.eat("day") { return read_bounds(edit words, :daily, wording) }
  if words.eat("other") { return read_alternate(edit words) }
  if month_named(words.peek()) is not none {
    seasons = read_seasons(edit words, edit wording)
    return read_bounds(edit words, :yearly(seasons), wording)
  }

  if Ordinal.from_name(words.peek().text) is not none {
    fail words.peek().mistake(
      "this could count weeks or days of the month: write `every other Friday` "
        + "or `the second Friday of each month`"
    )
  }

  weekdays = read_weekdays(edit words, edit wording)
  read_bounds(edit words, :weekly(weekdays), wording)
}

// Reads "first and third Monday of each month".
fn read_monthly(edit words: Words) -> Days {
  var ordinals = List<Ordinal>()
  loop {
    word = words.next()
    ordinal =
      Ordinal.from_name(word.text) else fail word.unexpected("`first` to `fifth`, or `last`")
    if ordinals.has(ordinal) { fail word.mistake("this repeats a week of the month") }
    ordinals.push(ordinal)
    if not words.eat("and") { break }
  }

  weekday = read_weekday(edit words)
  words.demand("of each month")
  read_bounds(edit words, :monthly(ordinals, weekday), Wording {})
}

// Reads what follows `the`.
fn read_monthly_or_named(edit words: Words, named: NamedDays) -> Days {
  if Ordinal.from_name(words.peek().text) is not none { return read_monthly(edit words) }

  word = words.next()
  defined = named.get(name_key(word.text))
    else fail word.unexpected("`first` to `fifth`, `last`, or a name that a line above defines")
  Days {
    patterns: defined.patterns,
    is_incomplete: defined.is_incomplete,
    wording: Wording { name: word },
  }
}

// No date was read and then ignored. One that follows `ending` or `through` is a pattern's last
// day, and any other is a pattern's first.
spec fn has_dates_read(patterns: [Pattern]) -> Bool {
  (every read_last_date returned day {
    any pattern in patterns { pattern.last == day }
  })
    and every day: DayNumber {
      not read_date returned day
        or read_last_date returned day
        or any pattern in patterns { pattern.first == day }
    }
}

pub fn read_days(edit words: Words, named: NamedDays) -> Days {
  claim if succeeds { has_dates_read(result.patterns) }
  claim if succeeds and are_complete(named) { not result.is_incomplete }

  word = words.peek()
  if word.looks_like_date() { return read_dates(edit words) }
  if words.eat("every") { return read_repeating(edit words) }
  if words.eat("the") { return read_monthly_or_named(edit words, named) }
  if weekday_named(word) is not none {
    fail word.mistake("this could be one week or every week: write `every`, or a date")
  }

  if month_named(word) is not none {
    fail word.mistake(
      "this could be one year or every year: write `every`, or a date as YYYY-MM-DD"
    )
  }

  if Ordinal.from_name(word.text) is not none { fail word.mistake("write `the` before this") }

  fail word.unexpected("days, such as `every Friday`")
}

// After `except`, a weekday needs no `every`.
pub fn read_excluded_days(edit words: Words, named: NamedDays) -> Days {
  claim if succeeds { has_dates_read(result.patterns) }

  if weekday_named(words.peek()) is none { return read_days(edit words, named) }
  read_repeating(edit words)
}

// Reads what follows the = of a definition, where commas separate the kinds of days.
pub fn read_definition(edit words: Words, named: NamedDays) -> Definition {
  // No words are left over, and none of the days are dropped.
  claim if succeeds { words.is_at("") }
  claim if succeeds {
    every read_days returned days {
      every pattern in days.patterns { result.patterns.has(pattern) }
    }
  }

  claim if succeeds and are_complete(named) { not result.is_incomplete }

  var patterns = List<Pattern>(), is_incomplete = false
  loop {
    invariant every read_days returned days {
      every pattern in days.patterns { patterns.has(pattern) }
    }

    listed = read_days(edit words, named)
    if listed.is_incomplete { is_incomplete = true }

    // Repeats are dropped, or definitions that use each other could double in size on each line.
    for pattern in take listed.patterns { _ = patterns.push_unique(pattern) }
    if words.is_at("") { return Definition { patterns, is_incomplete } }
    if not words.eat(",") {
      fail words.peek().unexpected("a comma or the end of the line")
    }
  }
}
