// Reads a file of phrases.
import ./lines { LineMistake, byte_order_mark, check_characters, kind_of, text_of }
import ./names { Name, check_name, label_of, name_key, read_heading }
import ./read_days { Days, NamedDays, read_definition }
import ./read_need { read_need }
import ./read_phrase { Reading, read_away, read_phrase }
import ./schedule { Need, Phrase, Schedule, Slot }
import ./volunteer_lines { AwayLine, VolunteerLines, has_ambiguous_away }
import ./words { Mistake, Words }

// Has the first mistake of each line that has any.
pub data Rejected { mistakes: List<LineMistake> }

// Volunteers are kept by `name_key`, so that "ana" and "Ana" are one person.
type Roster {
  volunteers: Map<Text, VolunteerLines> = Map(),
  needs: List<Need> = [],
  named_days: NamedDays = Map(),
}

spec fn Roster.has_phrase(self, key: Text, phrase: Phrase) -> Bool {
  @volunteers.get(key) is some(lines) and lines.volunteer.phrases.has(phrase)
}

spec fn Roster.has_away(self, key: Text, away: Slot) -> Bool {
  @volunteers.get(key) is some(lines) and lines.volunteer.away.has(away)
}

spec fn Roster.is_complete(self) -> Bool {
  (every _, days in @named_days { not days.is_incomplete })
    and every _, lines in @volunteers { not lines.is_incomplete }
}

fn Roster.new_key(self, heading: Str) -> Text { read_heading(heading, key => @named_days.has(key)) }

fn Roster.add_definition(edit self, heading: Str, take words: Words) {
  key = @new_key(heading)
  @named_days[key] = read_definition(edit words, @named_days)
}

fn Roster.add_need(edit self, name: Name, take words: Words) {
  @needs.push(read_need(name, edit words, @named_days))
}

// A need has a phrase too, so claims use this name for the phrases that are volunteers'.
fn read_offer(edit words: Words, named: NamedDays) -> Reading {
  claim if succeeds { read_phrase returned result }

  read_phrase(edit words, named)
}

spec fn was_offered(phrase: Phrase) -> Bool {
  any read_offer returned offer { offer.phrase == phrase }
}

fn Roster.add_offer(edit self, name: Name, take words: Words) {
  check_name(name)
  offer = read_offer(edit words, @named_days)
  @volunteers.get_or_insert(name.key, VolunteerLines(name.shown())).add_offer(offer)
}

fn Roster.add_away(edit self, name: Name, take words: Words, line: Str, number: Int) {
  check_name(name)

  // A misspelled name would otherwise leave the real volunteer listed while they're away.
  edit known =
    @volunteers.get(name.key) else fail name.mistake("no line above gives hours for this name")

  first_word = words.peek()
  away = read_away(edit words, @named_days)
  known.add_away(AwayLine { away, number, line, spot: words.since(first_word) })
}

// The line has nothing but spaces before any comment.
spec fn says_nothing(line: Str) -> Bool { line.cut('#').0.chars.all(c => c.is_space()) }

fn Roster.add_line(edit self, line: Str, number: Int) {
  // No mistake is passed over.
  claim if succeeds { check_characters(line) returned _ }
  claim if succeeds {
    read_definition never failed and read_phrase never failed and read_away never failed
  }

  claim if succeeds { read_need never failed }

  // Nor is any line that has words.
  claim if succeeds and not says_nothing(line) {
    read_definition returned _
      or read_offer returned _
      or read_away returned _
      or read_need returned _
  }

  // What's read goes to the volunteer who's named and to nobody else, and nobody loses anything.
  spec text = line.cut('#').0
  spec named = name_key(text.cut(':').0)
  claim every key: Text {
    every phrase: Phrase {
      @has_phrase(key, phrase)
        == ((old self).has_phrase(key, phrase) or (key == named and was_offered(phrase)))
    }
  }

  claim every key: Text {
    every away: Slot {
      @has_away(key, away)
        == ((old self).has_away(key, away) or (key == named and read_away returned away))
    }
  }

  // Nobody is given hours under a name that's refused.
  claim before read_offer(_, _) {
    label_of(text) is :volunteer(name) and check_name(name) returned _
  }

  check_characters(line)
  match kind_of(line) {
    :blank => {}
    :definition(heading, words) => @add_definition(heading, words)
    :need(name, words) => @add_need(name, words)
    :offer(name, words) => @add_offer(name, words)
    :away(name, words) => @add_away(name, words, line, number)
    :nameless(first_word) => fail first_word.mistake("expected a name and a colon, such as `Ana:`")
  }
}

// The file is rejected now. This keeps the lines that rely on the wrong one from being blamed as
// well.
fn Roster.note_wrong_line(edit self, line: Str) {
  // Nothing is taken from the wrong line, and nothing that was read is lost.
  claim every key: Text {
    every phrase: Phrase {
      @has_phrase(key, phrase) == (old self).has_phrase(key, phrase)
    }
  }

  claim every key: Text {
    every away: Slot { @has_away(key, away) == (old self).has_away(key, away) }
  }

  match kind_of(line) {
    :definition(heading, _) => {
      key = @new_key(heading) catch Mistake(_) { return }
      @named_days[key] = Days { patterns: [], is_incomplete: true }
    }
    :offer(name, _) =>
      @volunteers.get_or_insert(name.key, VolunteerLines(name.shown())).mark_incomplete()
    :blank | :need(_, _) | :away(_, _) | :nameless(_) => {}
  }
}

fn Roster.ambiguous_away_lines(self) -> List<LineMistake> {
  claim result.is_empty() == every _, lines in @volunteers {
    lines.is_incomplete or not has_ambiguous_away(lines.volunteer)
  }

  var mistakes = List<LineMistake>()
  for _, lines in @volunteers { mistakes.append(lines.ambiguous_away_lines()) }
  mistakes
}

fn in_line_order(take mistakes: List<LineMistake>) -> List<LineMistake> {
  claim every found in old mistakes { result.has(found) }

  mistakes.sort_by_int(found => found.number)
  mistakes
}

pub fn read_roster(file: [u8]) -> Schedule {
  spec lines = file.utf8_lossy().replace(byte_order_mark, "").lines()

  // No line is skipped.
  claim every line in lines { Roster.add_line(_, line, _) called }
  claim Roster.add_line.calls.size == lines.size

  // The file is rejected if any line is wrong, and only then. Each such line is reported.
  claim fails
    == (Roster.add_line failed _
      or any Roster.ambiguous_away_lines returned found { not found.is_empty() })
  claim if fails Rejected(rejected) {
    every Roster.add_line(_, line, _) failed mistake {
      any found in rejected.mistakes {
        found.line == line and found.mistake == mistake and lines.get(found.number - 1) == line
      }
    }
  }

  claim if fails Rejected(rejected) {
    every Roster.ambiguous_away_lines returned ambiguous {
      every found in ambiguous { rejected.mistakes.has(found) }
    }
  }

  // The volunteers have all the phrases and time away that were read, and no others.
  claim if succeeds {
    every phrase: Phrase {
      (any volunteer in result.volunteers { volunteer.phrases.has(phrase) }) == was_offered(phrase)
    }
  }

  claim if succeeds {
    every away: Slot {
      (any volunteer in result.volunteers { volunteer.away.has(away) }) == (read_away returned away)
    }
  }

  // Every need that was read is kept, and there are no others.
  claim if succeeds {
    every need: Need { result.needs.has(need) == (read_need returned need) }
  }

  // Nobody is left with time away that may mean "Friday night", whichever line their shift is on.
  claim if succeeds {
    every volunteer in result.volunteers { not has_ambiguous_away(volunteer) }
  }

  var roster = Roster {}, mistakes = List<LineMistake>()
  text = text_of(file)
  for index, line in text.lines() {
    invariant mistakes.is_empty() == Roster.add_line never failed
    invariant if mistakes.is_empty() { roster.is_complete() }

    invariant every Roster.add_line(_, wrong, _) failed mistake {
      any found in mistakes {
        found.line == wrong and found.mistake == mistake and lines.get(found.number - 1) == wrong
      }
    }

    invariant every phrase: Phrase {
      (any key: Text { roster.has_phrase(key, phrase) }) == was_offered(phrase)
    }

    invariant every away: Slot {
      (any key: Text { roster.has_away(key, away) }) == (read_away returned away)
    }

    invariant every need: Need { roster.needs.has(need) == (read_need returned need) }

    roster.add_line(line, index + 1) catch Mistake(mistake) {
      mistakes.push(LineMistake { number: index + 1, line, mistake })
      roster.note_wrong_line(line)
    }
  }

  spec refused = mistakes
  mistakes.append(roster.ambiguous_away_lines())
  prove every found in refused { mistakes.has(found) }
  if not mistakes.is_empty() { fail Rejected { mistakes: in_line_order(mistakes) } }
  Schedule { volunteers: roster.volunteers.map((_, said) => said.volunteer), needs: roster.needs }
}
