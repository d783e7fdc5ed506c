// Reads what follows a volunteer's name.
import ./calendar { Pattern }
import ./read_days { NamedDays, are_complete, read_days, read_excluded_days, weekday_named }
import ./read_hours { read_hours }
import ./schedule { Hours, Phrase, Slot, all_day }
import ./small_hours { check_small_hours_of_line }
import ./wording { Wording, check_closing_bound, check_range_of_nights }
import ./words { Word, Words }

fn looks_like_time(word: Word) -> Bool {
  word.text == "noon"
    or word.text == "midnight"
    or (word.begins_with_digit() and not word.looks_like_date())
}

fn read_hours_of_days(edit words: Words, edit wording: Wording) -> Hours {
  if looks_like_time(words.peek()) { fail words.peek().unexpected("`from` before the hours") }
  if wording.eat_from(edit words) { read_hours(edit words) } else { all_day }
}

// Reads "2am to 3am", "Saturday" or "Saturday from 2am to 3am".
fn read_exclusion(edit words: Words, named: NamedDays, offered: Slot) -> Slot {
  // The exclusion is just what was read.
  claim if succeeds {
    every read_excluded_days returned days { result.days == days.patterns }
  }

  claim if succeeds {
    every read_hours returned hours { result.hours == hours }
  }

  first_word = words.peek()
  var wording = Wording {}
  exclusion = if looks_like_time(first_word) {
    Slot { days: [Pattern { rhythm: :daily }], hours: read_hours(edit words) }
  } else {
    days = read_excluded_days(edit words, named)
    wording = days.wording
    Slot { days: days.patterns, hours: read_hours_of_days(edit words, edit wording) }
  }

  wording.note_strays(words.peek_clause())
  check_range_of_nights(wording, exclusion.hours)
  check_closing_bound(wording)
  check_small_hours_of_line(exclusion, offered, words.since(first_word))
  exclusion
}

// Reads what follows `away`. It needs its days in full, since "away Friday" may mean just one.
pub fn read_away(edit words: Words, named: NamedDays) -> Slot {
  // No words are left over, and the time away is just what was read.
  claim if succeeds { words.is_at("") }
  claim if succeeds {
    every read_days returned days { result.days == days.patterns }
  }

  claim if succeeds {
    every read_hours returned hours { result.hours == hours }
  }

  claim if succeeds { check_range_of_nights(_, result.hours) returned _ }

  days = read_days(edit words, named)
  var wording = days.wording
  hours = read_hours_of_days(edit words, edit wording)
  wording.note_strays(words.peek_clause())
  check_range_of_nights(wording, hours)
  if not words.is_at("") { fail words.peek().unexpected("the end of the line") }
  Slot { days: days.patterns, hours }
}

// A phrase that was read. It's incomplete if the days that it offers are.
pub data Reading { phrase: Phrase, is_incomplete: Bool }

pub fn read_phrase(edit words: Words, named: NamedDays) -> Reading {
  // No words are left over, and no exclusion is dropped or goes unchecked.
  claim if succeeds { words.is_at("") }
  claim if succeeds {
    every read_exclusion returned exclusion { result.phrase.exclusions.has(exclusion) }
  }

  claim if succeeds {
    every exclusion in result.phrase.exclusions {
      check_small_hours_of_line(exclusion, result.phrase.offered, _) returned _
    }
  }

  claim if succeeds {
    every exclusion in result.phrase.exclusions {
      check_range_of_nights(_, exclusion.hours) returned _
    }
  }

  // What's offered was read, and whatever else was read is in an exclusion.
  claim if succeeds {
    (any read_days returned days { result.phrase.offered.days == days.patterns })
      and any read_hours returned hours { result.phrase.offered.hours == hours }
  }

  claim if succeeds {
    every read_days returned days {
      result.phrase.offered.days == days.patterns
        or any exclusion in result.phrase.exclusions { exclusion.days == days.patterns }
    }
  }

  claim if succeeds {
    every read_hours returned hours {
      result.phrase.offered.hours == hours
        or any exclusion in result.phrase.exclusions { exclusion.hours == hours }
    }
  }

  claim if succeeds and are_complete(named) { not result.is_incomplete }

  days = read_days(edit words, named)
  if not words.eat(",") { fail words.peek().unexpected("a comma and the hours") }
  if weekday_named(words.peek()) is not none {
    fail words.peek().mistake("join weekdays with `and`, and not with a comma")
  }

  var phrase = Phrase { offered: Slot { days: days.patterns, hours: read_hours(edit words) } }
  while words.eat(",") {
    if words.is_at("starting") or words.is_at("ending") {
      fail words.peek().mistake("this goes straight after the days that it limits, with no comma")
    }

    words.demand("except")
    phrase.exclusions.push(read_exclusion(edit words, named, phrase.offered))
  }

  if not words.is_at("") {
    fail words.peek().unexpected("`, except` or the end of the line")
  }

  Reading { phrase, is_incomplete: days.is_incomplete }
}
