// Refuses time off whose wording can be read in two ways.
import ./intervals { minutes_per_day }
import ./schedule { Hours }
import ./words { Mistake, Spot, Word, Words }

// How some days were written, which their patterns don't show. The readers fill it in as they go.
pub data Wording {
  through: Spot? = none,  // The first `through` of a range.
  bound: Spot? = none,  // Where "starting DATE", "ending DATE" or both begin, if they come last.
  requires_starting: Bool = false,  // Then `starting` isn't a bound, as in alternate weeks.
  name: Word? = none,  // The name of the days, if it comes last.
}

pub fn Wording.eat_through(edit self, edit words: Words) -> Bool {
  if @through is none { @through = words.spot_if_at("through") }
  words.eat("through")
}

pub fn Wording.eat_bound(edit self, edit words: Words, keyword: Str) -> Bool {
  if @bound is none { @bound = words.spot_if_at(keyword) }
  words.eat(keyword)
}

// Once hours follow the days, nothing of the days comes last.
pub fn Wording.eat_from(edit self, edit words: Words) -> Bool {
  if not words.eat("from") { return false }
  @bound = none
  @name = none
  true
}

// People say "Friday through Sunday from 6pm to 9am" of a whole weekend, as well as of three
// nights.
pub fn check_range_of_nights(wording: Wording, hours: Hours) {
  if hours.end > minutes_per_day and wording.through is some(spot) {
    fail Mistake {
      spot,
      message: "with hours that go past midnight, this could be each night or one stretch: "
        + "for each night, use `and` or named days; for one stretch, "
        + "exclude the first evening, the whole days and the last morning separately",
    }
  }
}

// In "except Saturday ending 2026-12-31", the date may be meant for the whole line.
pub fn check_closing_bound(wording: Wording) {
  if wording.bound is some(spot) {
    fail Mistake {
      spot,
      message: "this could limit the line or the exclusion: to limit the line, put it after the "
        + "line's own days; to limit the exclusion, use named days",
    }
  }
}

const most_words_in_bound = 4  // starting DATE ending DATE

// Stray words are those that the readers left before the next comma. The line is wrong if it has
// any, so this only chooses its error. "10pm to 6am through Sunday" and "2027-01-09 ending
// 2027-01-31" are the same slips as above, and get the same advice.
pub fn Wording.note_strays(edit self, strays: [Word]) {
  if strays.is_empty() { return }

  @through = @through else stray_through(strays)
  @bound = @stray_bound(strays)

  // In "the ending 2027-01-31", the keyword was taken for a name.
  if @bound is none and @name is some(name) and strays.size < most_words_in_bound {
    @bound = @stray_bound([name] + strays)
  }
}

fn stray_through(strays: [Word]) -> Spot? {
  for at, word in strays {
    is_name = at > 0 and strays[at - 1].text == "the"
    if word.text == "through" and not is_name { return word.spot }
  }

  none
}

// Any other word among the strays is the mistake itself.
fn Wording.stray_bound(self, strays: [Word]) -> Spot? {
  var rest = strays[..]
  if not @requires_starting { rest = without_bound(rest, "starting") }
  if without_bound(rest, "ending").is_empty() { strays[0].spot } else { none }
}

fn without_bound(words: [Word], keyword: Str) -> [Word] {
  has_bound = words is [word, date, ..] and word.text == keyword and date.looks_like_date()
  if has_bound { words[2..] } else { words }
}
