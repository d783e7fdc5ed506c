import ./helpers { mistakes_in }

test "a volunteer's lines are gathered, whatever the name's case and spacing" {
  volunteers = read_roster("""
    # The night crew

    Zoë  Park: every Friday, 10pm to 6am  # since May
    Ben: every day, noon to 1pm
      ZOË PARK : every Sunday, all day
    """)
  expect volunteers.map(v => "{v.name} {v.phrases.size}") == ["Zoë Park 2", "Ben 1"]
}

test "a byte-order mark, tabs and CR LF are accepted" {
  expect read_roster("\u{feff}Ana:\tevery day, all day\r\n")
    == read_roster("Ana: every day, all day")
}

test "an empty file has no volunteers" { expect read_roster("").is_empty() }

test "each line with a mistake is reported" {
  expect mistakes_in("Ana: every Fryday, all day\nBen: every day, all day\n\nCy:") == """
    1 [Fryday] expected a weekday, such as `Friday`, but found `fryday`
    4 [] expected days, such as `every Friday`, but the line ends
    """
}

test "a line needs a name" {
  line = each("every day, all day", "every day, 22:00 to 06:00")
  expect mistakes_in(line) == "1 [every] expected a name and a colon, such as `Ana:`"
  expect mistakes_in(" : {line}") == "1 [:] expected a name and a colon, such as `Ana:`"
}

test "damaged text is refused, even in a comment" {
  expect mistakes_in("# crew\rAna: every day, all day")
    == "1 [\r] this is a control character, U+000D"
  expect mistakes_in(['Z', 'o', 0xeb, ':']) == "1 [\u{fffd}] this isn't valid UTF-8"
}
