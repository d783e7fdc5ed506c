// The rules for names: where a line has one, which are the same, and which are allowed.
import unicode
import ./calendar { Ordinal }
import ./words { Mistake, Spot, Words }

// What the names of volunteers and of days are compared by. Invisible characters are left out.
// Otherwise two names that look the same would be two people, and one's time away wouldn't apply to
// the other.
pub fn name_key(name: Str) -> Text {
  var visible = ""
  for c in name.chars {
    if not unicode.is_default_ignorable(c) { visible.push_char(c) }
  }

  unicode.name_key(unicode.words(visible).join(" "))
}

// All that comes before a line's first colon, with its `name_key`.
pub type Name { pub readonly written: Str, pub readonly key: Text }

pub fn Name.shown(self) -> Text { unicode.words(@written).join(" ") }

pub fn Name.mistake(self, message: Str) -> Mistake {
  start = Words(@written).peek().spot.start
  Mistake { spot: Spot { start, end: start + unicode.trim(@written).size }, message }
}

// No volunteer's name has one of these words. Some make the line a need if they come first, so that
// slips such as "needs 2" and "need2" are told how to write one.
table ReservedWord | begins_a_need: Bool {
  need             | true
  needs            | true
  needed           | false
  away             | false
}

fn Name.is_meant_as_need(self) -> Bool {
  (first_letters, _) = unicode.split_prefix_where(@key, c => unicode.is_letter(c))
  ReservedWord.from_name(first_letters) is some(word) and word.begins_a_need
}

// What a line's name is meant as. It may still be refused, by `read_need` or `check_name`.
pub type Label = need(Name) | volunteer(Name) | missing

pub fn label_of(line: Str) -> Label {
  (before, some(after)) = line.cut(':') else return :missing
  name = Name { written: before, key: name_key(before) }

  // This comes first, since "need 2:2027-01-08" would look like a time.
  if name.is_meant_as_need() { return :need(name) }

  is_in_time = (before.bytes.last() is some(left) and left.is_digit())
    and (after.bytes.first() is some(right) and right.is_digit())
  if is_in_time or name.key.is_empty() { :missing } else { :volunteer(name) }
}

const advice = "write a need as `need 2: ...`, time away as `Ana: away ...`, or a comment after `#`"

fn Name.fault(self) -> Text? {
  if not (@key.chars.first() is some(first)
      and (unicode.is_letter(first) or unicode.is_digit(first))) {
    return "has to begin with a letter or a digit"
  }

  // The cover puts this between names.
  if @key.has(';') { return "can't contain `;`" }

  for word in unicode.split_where(@key, c => not unicode.is_letter(c)) {
    if ReservedWord.from_name(word) is not none { return "can't contain the word `{word}`" }
  }

  none
}

// Whatever passes for a volunteer's name is counted as on, so a slip such as "Ana away:" or
// "// Ana:" would hide a gap.
pub fn check_name(name: Name) {
  if name.fault() is some(fault) { fail name.mistake("a volunteer's name {fault}: {advice}") }
}

// Reads a definition's heading, such as "the holidays", and returns the key of that new name.
pub fn read_heading(before_equals: Str, is_taken: fn(Str) -> Bool) -> Text {
  var heading = Words(before_equals)
  if not heading.eat("the") {
    fail heading.peek().mistake("a definition begins like `the holidays =`")
  }

  name = heading.next()
  key = name_key(name.text)
  if key.is_empty() or key == "," or not heading.is_at("") {
    fail name.mistake("expected a name of one word, such as `holidays` or `spring-break`")
  }

  if Ordinal.from_name(key) is not none {
    fail name.mistake("this word counts weekdays of the month, so it can't be a name")
  }

  if is_taken(key) { fail name.mistake("this name is already defined") }

  key
}
