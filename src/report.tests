import ./helpers { day_of }
import ./read_roster { Rejected, read_roster }
import ./runs { listed_shifts }
import ./schedule { Span }

const sample = """
  the fair = every Dec 24 through Jan 1 and July 4 starting 2020-01-01 , 2027-01-16
  Zoë : every other Fri through Sun starting 2026-12-04 , 10pm to 6:30am , except the fair
  Zoë : the first and last Monday of each month ending 2028-01-01 , 08:00 to 08:00 next day
  Zoë : every day , all day , except noon to midnight , except Sat and Sun from 2am to 3am
  Zoë : away 2027-01-09 through 2027-01-11 from 9am to noon # exams
  need 2 : every Fri , 6pm to 8am , except the fair
  """

// Lays out the file's shifts or mistakes, and returns whether it was accepted.
fn lays_out(file: Str) -> Bool {
  schedule = read_roster(file) catch Rejected(rejected) {
    for found in rejected.mistakes {
      shown = mistake_text("crew.txt", found)
      expect shown.lines().size == 3 and shown.ends_with("^")
      expect shown.chars.all(c => c == '\n' or not c.is_unsafe_to_print())
    }

    return false
  }

  span = Span { first: day_of("2027-01-01"), last: day_of("2027-01-12") }
  for volunteer in schedule.volunteers {
    for shift in listed_shifts(volunteer, span) { expect interval_text(shift).contains(" to ") }
  }

  true
}

test "the sample is accepted" { expect lays_out(sample) }

test "any one word can be swapped for another, and the result is shifts or a pointed error" {
  odd = [
    "",
    "\u{a0}",
    "\u{1b}[2J",
    "\u{202e}",
    "é",
    "0000-01-01",
    "9999-12-31",
    "99999999999999999999",
  ]
  sample_words = sample.split(' ').list()
  replacements = Set.of(sample_words + odd[..]).keys()
  for at in 0..sample_words.size {
    for replacement in replacements {
      var changed = copy sample_words
      changed[at] = replacement
      _ = lays_out(changed.join(" "))
    }
  }
}

test "so can any text be put in anywhere" (at: u16, inserted: Text) {
  before = sample.first_bytes(Int(at) % (sample.size + 1))
  _ = lays_out(before)
  _ = lays_out("{before}{inserted}{sample[before.size..]}")
}
