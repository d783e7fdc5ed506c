// Which names a volunteer can have. Whatever passes for a name is counted as on, so a slip such as
// "Ana away:" or "// Ana:" would hide a gap.
import unicode
import ./words { Mistake, Spot, name_key }

const reserved_words = ["need", "needs", "needed", "away"]

const advice = "write a need as `need 2: ...`, time away as `Ana: away ...`, or a comment after `#`"

fn fault_in(name: Str) -> Text? {
  key = name_key(name)
  if not (key.chars.first() is some(first)
      and (unicode.is_letter(first) or unicode.is_digit(first))) {
    return "has to begin with a letter or a digit"
  }

  // The cover puts this between names.
  if key.has(';') { return "can't contain `;`" }

  for word in unicode.split_where(key, c => not unicode.is_letter(c)) {
    if reserved_words.has(word) { return "can't contain the word `{word}`" }
  }

  none
}

pub fn check_name(name: Str, spot: Spot) {
  if fault_in(name) is some(fault) {
    fail Mistake { spot, message: "a volunteer's name {fault}: {advice}" }
  }
}
