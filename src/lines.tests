import ./helpers { mistakes_in }
import ./read_roster { read_roster }

test "a byte-order mark, tabs and CR LF are accepted" {
  expect read_roster("\u{feff}Ana:\tevery day, all day\r\n")
    == read_roster("Ana: every day, all day")
}

test "a byte-order mark is accepted where two files were joined" {
  expect mistakes_in("\u{feff}Ana: every day, all day\n\u{feff}# Night crew\n") == ""
}

test "joined files read the same with their byte-order marks as without" {
  starts = [
    "",
    "\n",
    "# crew\n",
    "the fair = 2027-01-08\n",
    "Ben: every day, all day\n",
    "Ana: away 2027-01-08\n",
  ]
  files = ["Ana: every day, all day\n", each(starts), each(starts)]
  (plain, marked) = (files.join(""), files.map(file => "\u{feff}{file}").join(""))
  expect mistakes_in(marked) == mistakes_in(plain)
  if mistakes_in(plain).is_empty() { expect read_roster(marked) == read_roster(plain) }
}

test "damaged text is refused, even in a comment" {
  expect mistakes_in("# crew\rAna: every day, all day")
    == "1 [\r] this is a control character, U+000D"
  expect mistakes_in(['Z', 'o', 0xeb, ':']) == "1 [\u{fffd}] this isn't valid UTF-8"
}

test "the first control character is pointed to, whatever comes before it" {
  before = each("", "# crew", "Zoë", "美咲: every day", "#\tnight crew")
  expect mistakes_in("{before}\u{202e} \u{7}") == "1 [\u{202e}] this is a control character, U+202E"
}

test "a stray = in a phrase is pointed to, and doesn't make it a definition" {
  expect mistakes_in("Ana: every Friday = all day").starts_with("1 [=] expected a comma")
}

test "a comment may have any ASCII character but a control character" {
  for code in 0..128 {
    byte = u8(code)
    is_control = (code < 32 or code == 127) and byte is not '\t' | '\n'
    expect mistakes_in(['#', byte, '#']).contains("this is a control character") == is_control
  }
}
