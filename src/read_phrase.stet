// Reads what follows a volunteer's name.
import ./calendar { Pattern }
import ./intervals { minutes_per_day }
import ./read_days { NamedDays, looks_like_date, read_days, read_excluded_days, weekday_named }
import ./read_hours { read_hours }
import ./schedule { Hours, Phrase, Slot, all_day }
import ./small_hours { check_small_hours }
import ./words { Word, Words }

fn looks_like_time(word: Word) -> Bool {
  word.text == "noon"
    or word.text == "midnight"
    or (word.begins_with_digit() and not looks_like_date(word))
}

fn read_hours_of_days(edit words: Words) -> Hours {
  if looks_like_time(words.peek()) { fail words.peek().unexpected("`from` before the hours") }
  if words.eat("from") { read_hours(edit words) } else { all_day }
}

// People say "Friday through Sunday from 6pm to 9am" of a whole weekend, as well as of three
// nights.
fn check_range_of_nights(clause: [Word], hours: Hours) {
  if hours.end <= minutes_per_day { return }

  for at in 1..clause.size {
    // After `the`, it's a name for some days.
    if clause[at].text == "through" and clause[at - 1].text != "the" {
      fail clause[at].mistake(
        "with hours that go past midnight, this could be each night or one stretch: "
          + "for each night, use `and` or named days; for one stretch, "
          + "exclude the first evening, the whole days and the last morning separately"
      )
    }
  }
}

fn ends_with_bound(clause: [Word], keyword: Str) -> Bool {
  clause is [.., word, date] and word.text == keyword and looks_like_date(date)
}

// Finds the first word of the "starting DATE", "ending DATE" or both that end a clause. Alternate
// weeks can't do without their `starting`, so that doesn't count.
fn closing_bound(clause: [Word]) -> Word? {
  is_alternate = clause is [first, second, ..] and first.text == "every" and second.text == "other"
  var at = clause.size
  if ends_with_bound(clause, "ending") { at -= 2 }
  if ends_with_bound(clause[..at], "starting") and not is_alternate { at -= 2 }
  clause.get(at)
}

// In "except Saturday ending 2026-12-31", the date may be meant for the whole line. If reading
// stopped short of it, at `unread`, then that's the line's first mistake.
fn check_closing_bound(clause: [Word], unread: Word) {
  if closing_bound(clause) is some(word) and word.spot.start <= unread.spot.start {
    fail word.mistake(
      "this could limit the line or the exclusion: to limit the line, put it after the line's "
        + "own days; to limit the exclusion, use named days"
    )
  }
}

// Reads "2am to 3am", "Saturday" or "Saturday from 2am to 3am".
fn read_exclusion(edit words: Words, named: NamedDays) -> Slot {
  // The exclusion is just what was read.
  claim if succeeds {
    every read_excluded_days returned days { result.days == days.patterns }
  }

  claim if succeeds {
    every read_hours returned hours { result.hours == hours }
  }

  if looks_like_time(words.peek()) {
    return Slot { days: [Pattern { rhythm: :daily }], hours: read_hours(edit words) }
  }

  days = read_excluded_days(edit words, named)
  Slot { days: days.patterns, hours: read_hours_of_days(edit words) }
}

// Reads what follows `away`. It needs its days in full, since "away Friday" may mean just one.
pub fn read_away(edit words: Words, named: NamedDays) -> Slot {
  // No words are left over, and the time away is just what was read.
  claim if succeeds { words.is_at("") }
  claim if succeeds {
    every read_days returned days { result.days == days.patterns }
  }

  claim if succeeds {
    every read_hours returned hours { result.hours == hours }
  }

  claim if succeeds { check_range_of_nights(_, result.hours) returned _ }

  clause = words.peek_clause()
  days = read_days(edit words, named)
  hours = read_hours_of_days(edit words)
  check_range_of_nights(clause, hours)
  if not words.is_at("") { fail words.peek().unexpected("the end of the line") }
  Slot { days: days.patterns, hours }
}

// A phrase that was read. It's incomplete if the days that it offers are.
pub data Reading { phrase: Phrase, is_incomplete: Bool }

pub fn read_phrase(edit words: Words, named: NamedDays) -> Reading {
  // No words are left over, and no exclusion is dropped or goes unchecked.
  claim if succeeds { words.is_at("") }
  claim if succeeds {
    every read_exclusion returned exclusion { result.phrase.exclusions.has(exclusion) }
  }

  claim if succeeds {
    every exclusion in result.phrase.exclusions { check_small_hours(exclusion) returned _ }
  }

  claim if succeeds {
    every exclusion in result.phrase.exclusions {
      check_range_of_nights(_, exclusion.hours) returned _
    }
  }

  // What's offered was read, and whatever else was read is in an exclusion.
  claim if succeeds {
    (any read_days returned days { result.phrase.offered.days == days.patterns })
      and any read_hours returned hours { result.phrase.offered.hours == hours }
  }

  claim if succeeds {
    every read_days returned days {
      result.phrase.offered.days == days.patterns
        or any exclusion in result.phrase.exclusions { exclusion.days == days.patterns }
    }
  }

  claim if succeeds {
    every read_hours returned hours {
      result.phrase.offered.hours == hours
        or any exclusion in result.phrase.exclusions { exclusion.hours == hours }
    }
  }

  days = read_days(edit words, named)
  if not words.eat(",") { fail words.peek().unexpected("a comma and the hours") }
  if weekday_named(words.peek()) is not none {
    fail words.peek().mistake("join weekdays with `and`, and not with a comma")
  }

  var phrase = Phrase { offered: Slot { days: days.patterns, hours: read_hours(edit words) } }
  offers = [phrase.offered]
  while words.eat(",") {
    if words.is_at("starting") or words.is_at("ending") {
      fail words.peek().mistake("this goes straight after the days that it limits, with no comma")
    }

    words.demand("except")
    first_word = words.peek()
    clause = words.peek_clause()
    exclusion = read_exclusion(edit words, named)
    check_range_of_nights(clause, exclusion.hours)
    check_closing_bound(clause, words.peek())
    check_small_hours(exclusion, offers, [], words.since(first_word))
    phrase.exclusions.push(exclusion)
  }

  if not words.is_at("") {
    fail words.peek().unexpected("`, except` or the end of the line")
  }

  Reading { phrase, is_incomplete: days.is_incomplete }
}
