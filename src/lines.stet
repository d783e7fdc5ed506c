// A file's lines: which characters they may have, and what kind each one is.
import unicode
import ./names { Name, label_of }
import ./words { Mistake, Spot, Word, Words }

pub data LineMistake { number: Int, line: Text, mistake: Mistake }

pub const replacement_char: Char = '\u{fffd}'

// A file may begin with one, so joining files leaves them further in too.
pub const byte_order_mark = "\u{feff}"

// Bytes that aren't UTF-8 become `replacement_char`, so that an error can point to them.
pub fn text_of(file: [u8]) -> Text { file.utf8_lossy().replace(byte_order_mark, "") }

// Most lines have only these, which needn't be decoded to be checked.
const printable_ascii = ascii_set_where(c => c is ' '..='~')

// This covers comments too, since a stray CR in one would hide the phrase after it.
pub fn check_characters(line: Str) {
  skipped = line.skip(0, printable_ascii)
  for (at, c) in unicode.char_indices(line[skipped..]) {
    spot = Spot { start: skipped + at, end: skipped + at + c.utf8_size() }
    if c == replacement_char { fail Mistake { spot, message: "this isn't valid UTF-8" } }
    if c != '\t' and c.is_unsafe_to_print() {
      fail Mistake { spot, message: "this is a control character, U+{Int(c).hex(4).upper_ascii()}" }
    }
  }
}

// What a line is meant as, even if it's wrong. The words are those still to be read.
pub type LineKind =
  | blank
  | definition(heading: Str, Words)  // the holidays = ...
  | need(Name, Words)                // need 2: ...
  | offer(Name, Words)               // Ana: ...
  | away(Name, Words)                // Ana: away ...
  | nameless(first_word: Word)

// Skips a line's name or heading, and the : or = that ends it.
fn words_after(start: Str, line: Str) -> Words { Words(line, skipped: line[..start.size + 1]) }

// It's inline because a call would be much of the work for a blank line.
pub inline fn kind_of(line: Str) -> LineKind {
  (text, _) = line.cut('#')
  if text.chars.all(c => c.is_space()) { return :blank }
  if text.cut('=') is (heading, some(_)) and not heading.has(':') {
    return :definition(heading, words_after(heading, text))
  }

  match label_of(text) {
    :missing => :nameless(Words(text).peek())
    :need(name) => :need(name, words_after(name.written, text))
    :volunteer(name) => {
      var words = words_after(name.written, text)
      if words.eat("away") { :away(name, words) } else { :offer(name, words) }
    }
  }
}
