// Splits a phrase into words, and keeps where each one was, so that an error can point to it.
import scan

// Byte offsets in a line. It's empty where something is missing.
pub data Spot { start: Size, end: Size } where start <= end

pub data Mistake { spot: Spot, message: Text }

// A comma, or a string of anything else but spaces, in lower case. It's empty at the end of the
// line.
pub data Word { text: Text, spot: Spot }

pub type Words { scanner: scan.Scanner, next_word: Word, last_end: Size }

pub fn Word.begins_with_digit(self) -> Bool {
  @text.bytes.first() is some(byte) and byte.is_digit()
}

// This is true of a date in a wrong form too, such as 1/8/2027, so that the error shows the right
// one.
pub fn Word.looks_like_date(self) -> Bool {
  @begins_with_digit() and @text.bytes.first_where(byte => not byte.is_digit()) is some('-' | '/')
}

pub fn Word.mistake(self, message: Str) -> Mistake { Mistake { spot: @spot, message } }

pub fn Word.unexpected(self, wanted: Str) -> Mistake {
  found = if @text.is_empty() { "the line ends" } else { "found `{@text}`" }
  @mistake("expected {wanted}, but {found}")
}

fn scan_word(edit scanner: scan.Scanner) -> Word {
  _ = scanner.eat_chars_while(c => c.is_space())
  start = scanner.offset()
  if not scanner.eat(",") {
    _ = scanner.eat_chars_while(c => c != ',' and not c.is_space())
  }

  Word {
    text: scanner.text_since(start).lower_ascii(),
    spot: Spot { start, end: scanner.offset() },
  }
}

// Reads the words of the line that come after `skipped`, which the line begins with.
pub fn Words.new(line: Str, skipped: Str = "") -> Words {
  require line.starts_with(skipped)

  var scanner = scan.new(line)
  _ = scanner.eat(skipped)
  next_word = scan_word(edit scanner)
  Words { scanner, next_word, last_end: skipped.size }
}

pub fn Words.peek(self) -> Word { @next_word }

pub fn Words.next(edit self) -> Word {
  following = scan_word(edit @scanner)
  @last_end = @next_word.spot.end
  replace(edit @next_word, following)
}

pub fn Words.is_at(self, text: Str) -> Bool { @next_word.text == text }

pub fn Words.spot_if_at(self, text: Str) -> Spot? {
  if @is_at(text) { @next_word.spot } else { none }
}

// Consumes the next word if it's this one.
pub fn Words.eat(edit self, text: Str) -> Bool {
  if not @is_at(text) { return false }
  _ = @next()
  true
}

// Consumes each of the words in `fixed`, or fails at the first that differs.
pub fn Words.demand(edit self, fixed: Str) {
  for text in fixed.words() {
    if not @eat(text) { fail @next_word.unexpected("`{fixed}`") }
  }
}

// Returns the words up to the next comma or the end of the line, without consuming them.
pub fn Words.peek_clause(self) -> List<Word> {
  var ahead = copy self, clause = List<Word>()
  while not ahead.is_at(",") and not ahead.is_at("") { clause.push(ahead.next()) }
  clause
}

// Returns the spot of all that has been consumed, from `first` on.
pub fn Words.since(self, first: Word) -> Spot { Spot { start: first.spot.start, end: @last_end } }

test "words end at spaces and commas" {
  var words = Words("Ana:  Every\u{a0}Friday,9am", skipped: "Ana:")
  first = words.next()
  expect first == Word { text: "every", spot: Spot { start: 6, end: 11 } }
  expect words.eat("friday") and words.eat(",")
  expect words.since(first) == Spot { start: 6, end: 20 }
  expect not words.eat("9") and words.eat("9am") and words.is_at("")
}

// The readers' claims take an empty word for the end of the line, so it mustn't come any sooner.
test "the words have all of a line but its spaces" (parts: List<Text>) {
  line = parts.join(each(" ", ",", "\u{a0}, "))
  var words = Words(line), joined = ""
  while not words.is_at("") {
    word = words.next()
    expect word.text == line[word.spot.start..word.spot.end].lower_ascii()
    joined.add(word.text)
  }

  expect joined.char_list() == line.lower_ascii().char_list().filter(c => not c.is_space())
}
