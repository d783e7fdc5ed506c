// Reads a line such as "need 2: every Friday, 6pm to 8am".
import ./names { Name }
import ./read_days { NamedDays }
import ./read_phrase { read_phrase }
import ./schedule { Need, NeedCount }
import ./words { Words }

fn count_in(name: Name) -> NeedCount? {
  digits = try name.key.strip_prefix("need ")
  NeedCount.of(try digits.parse_digits(10))
}

// The name is what came before the colon, and the words are what follows it.
pub fn read_need(name: Name, edit words: Words, named: NamedDays) -> Need {
  // The need is just what was read.
  claim if succeeds { count_in(name) == result.count and read_phrase returned _ }
  claim if succeeds {
    every read_phrase returned reading { result.phrase == reading.phrase }
  }

  count = count_in(name) else fail name.mistake(
    "expected `need` and a number from 1 to 999 in digits, such as `need 2:`"
  )

  if words.is_at("away") {
    fail words.peek().mistake("a need can't be `away`: add `, except` to the line that gives it")
  }

  Need { count, phrase: read_phrase(edit words, named).phrase }
}
