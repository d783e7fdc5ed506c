// Reads a file of phrases, and gives its schedule or all of its mistakes.
import ./lines { LineMistake, byte_order_mark, text_of }
import ./read_need { read_need }
import ./read_phrase { read_away }
import ./roster { Roster, was_offered }
import ./schedule { Need, Phrase, Schedule, Slot }
import ./volunteer_lines { has_ambiguous_away }
import ./words { Mistake }

// Has the first mistake of each line that has any.
pub data Rejected { mistakes: List<LineMistake> }

fn in_line_order(take mistakes: List<LineMistake>) -> List<LineMistake> {
  claim every found in old mistakes { result.has(found) }

  mistakes.sort_by_int(found => found.number)
  mistakes
}

pub fn read_roster(file: [u8]) -> Schedule {
  spec lines = file.utf8_lossy().replace(byte_order_mark, "").lines()

  // No line is skipped.
  claim every line in lines { Roster.add_line(_, line, _) called }
  claim Roster.add_line.calls.size == lines.size

  // The file is rejected if any line is wrong, and only then. Each such line is reported.
  claim fails
    == (Roster.add_line failed _
      or any Roster.ambiguous_away_lines returned found { not found.is_empty() })
  claim if fails Rejected(rejected) {
    every Roster.add_line(_, line, _) failed mistake {
      any found in rejected.mistakes {
        found.line == line and found.mistake == mistake and lines.get(found.number - 1) == line
      }
    }
  }

  claim if fails Rejected(rejected) {
    every Roster.ambiguous_away_lines returned ambiguous {
      every found in ambiguous { rejected.mistakes.has(found) }
    }
  }

  // The volunteers have all the phrases and time away that were read, and no others.
  claim if succeeds {
    every phrase: Phrase {
      (any volunteer in result.volunteers { volunteer.phrases.has(phrase) }) == was_offered(phrase)
    }
  }

  claim if succeeds {
    every away: Slot {
      (any volunteer in result.volunteers { volunteer.away.has(away) }) == (read_away returned away)
    }
  }

  // Every need that was read is kept, and there are no others.
  claim if succeeds {
    every need: Need { result.needs.has(need) == (read_need returned need) }
  }

  // Nobody is left with time away that may mean "Friday night", whichever line their shift is on.
  claim if succeeds {
    every volunteer in result.volunteers { not has_ambiguous_away(volunteer) }
  }

  var roster = Roster(), mistakes = List<LineMistake>()
  text = text_of(file)
  for index, line in text.lines() {
    invariant mistakes.is_empty() == Roster.add_line never failed
    invariant if mistakes.is_empty() { roster.is_complete() }

    invariant every Roster.add_line(_, wrong, _) failed mistake {
      any found in mistakes {
        found.line == wrong and found.mistake == mistake and lines.get(found.number - 1) == wrong
      }
    }

    invariant every phrase: Phrase {
      (any key: Text { roster.has_phrase(key, phrase) }) == was_offered(phrase)
    }

    invariant every away: Slot {
      (any key: Text { roster.has_away(key, away) }) == (read_away returned away)
    }

    invariant every need: Need { roster.needs.has(need) == (read_need returned need) }

    roster.add_line(line, index + 1) catch Mistake(mistake) {
      mistakes.push(LineMistake { number: index + 1, line, mistake })
      roster.note_wrong_line(line)
    }
  }

  spec refused = mistakes
  mistakes.append(roster.ambiguous_away_lines())
  prove every found in refused { mistakes.has(found) }
  if not mistakes.is_empty() { fail Rejected { mistakes: in_line_order(mistakes) } }
  roster.schedule()
}
