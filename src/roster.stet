// Builds the schedule, a line at a time.
import ./lines { LineMistake, check_characters, kind_of }
import ./names { Name, check_name, label_of, name_key, read_heading }
import ./read_days { Definition, NamedDays, are_complete, read_definition }
import ./read_need { read_need }
import ./read_phrase { Reading, read_away, read_phrase }
import ./schedule { Need, Phrase, Schedule, Slot, Volunteer }
import ./volunteer_lines { AwayLine, VolunteerLines, has_ambiguous_away }
import ./words { Mistake, Words }

// Volunteers are kept by `name_key`, so that "ana" and "Ana" are one person.
pub type Roster {
  volunteers: Map<Text, VolunteerLines> = Map(),
  pub readonly needs: List<Need> = [],
  named_days: NamedDays = Map(),
}

pub fn Roster.new() -> Roster { Roster {} }

pub spec fn Roster.has_phrase(self, key: Text, phrase: Phrase) -> Bool {
  @volunteers.get(key) is some(lines) and lines.volunteer.phrases.has(phrase)
}

pub spec fn Roster.has_away(self, key: Text, away: Slot) -> Bool {
  @volunteers.get(key) is some(lines) and lines.volunteer.away.has(away)
}

pub spec fn Roster.is_complete(self) -> Bool {
  are_complete(@named_days) and every _, lines in @volunteers { not lines.is_incomplete }
}

fn Roster.key_to_define(self, heading: Str) -> Text {
  read_heading(heading, key => @named_days.has(key))
}

fn Roster.add_definition(edit self, heading: Str, take words: Words) {
  key = @key_to_define(heading)
  @named_days[key] = read_definition(edit words, @named_days)
}

fn Roster.add_need(edit self, name: Name, take words: Words) {
  @needs.push(read_need(name, edit words, @named_days))
}

// A need has a phrase too, so claims use this name for the phrases that are volunteers'.
fn read_offer(edit words: Words, named: NamedDays) -> Reading {
  claim if succeeds { read_phrase returned result }

  read_phrase(edit words, named)
}

pub spec fn was_offered(phrase: Phrase) -> Bool {
  any read_offer returned offer { offer.phrase == phrase }
}

fn Roster.add_offer(edit self, name: Name, take words: Words) {
  check_name(name)
  offer = read_offer(edit words, @named_days)
  @volunteers.get_or_insert(name.key, VolunteerLines(name.shown())).add_offer(offer)
}

fn Roster.add_away(edit self, name: Name, take words: Words, line: Str, number: Int) {
  check_name(name)

  // A misspelled name would otherwise leave the real volunteer listed while they're away.
  edit known =
    @volunteers.get(name.key) else fail name.mistake("no line above gives hours for this name")

  first_word = words.peek()
  away = read_away(edit words, @named_days)
  known.add_away(AwayLine { away, number, line, spot: words.since(first_word) })
}

// The line has nothing but spaces before any comment.
spec fn says_nothing(line: Str) -> Bool { line.cut('#').0.chars.all(c => c.is_space()) }

pub fn Roster.add_line(edit self, line: Str, number: Int) {
  // No mistake is passed over.
  claim if succeeds { check_characters(line) returned _ }
  claim if succeeds {
    read_definition never failed and read_phrase never failed and read_away never failed
  }

  claim if succeeds { read_need never failed }

  // Nor is any line that has words.
  claim if succeeds and not says_nothing(line) {
    read_definition returned _
      or read_offer returned _
      or read_away returned _
      or read_need returned _
  }

  // What's read goes to the volunteer who's named and to nobody else, and nobody loses anything.
  spec text = line.cut('#').0
  spec named = name_key(text.cut(':').0)
  claim every key: Text {
    every phrase: Phrase {
      @has_phrase(key, phrase)
        == ((old self).has_phrase(key, phrase) or (key == named and was_offered(phrase)))
    }
  }

  claim every key: Text {
    every away: Slot {
      @has_away(key, away)
        == ((old self).has_away(key, away) or (key == named and read_away returned away))
    }
  }

  claim every need: Need {
    @needs.has(need) == ((old @needs).has(need) or read_need returned need)
  }

  // Only a wrong line makes anything incomplete.
  claim if (old self).is_complete() { @is_complete() }

  // Nobody is given hours under a name that's refused.
  claim before read_offer(_, _) {
    label_of(text) is :volunteer(name) and check_name(name) returned _
  }

  check_characters(line)
  match kind_of(line) {
    :blank => {}
    :definition(heading, words) => @add_definition(heading, words)
    :need(name, words) => @add_need(name, words)
    :offer(name, words) => @add_offer(name, words)
    :away(name, words) => @add_away(name, words, line, number)
    :nameless(first_word) => fail first_word.mistake("expected a name and a colon, such as `Ana:`")
  }
}

// The file is rejected now. This keeps the lines that rely on the wrong one from being blamed as
// well.
pub fn Roster.note_wrong_line(edit self, line: Str) {
  // Nothing is taken from the wrong line, and nothing that was read is lost.
  claim every key: Text {
    every phrase: Phrase {
      @has_phrase(key, phrase) == (old self).has_phrase(key, phrase)
    }
  }

  claim every key: Text {
    every away: Slot { @has_away(key, away) == (old self).has_away(key, away) }
  }

  claim @needs == old @needs

  match kind_of(line) {
    :definition(heading, _) => {
      key = @key_to_define(heading) catch Mistake(_) { return }
      @named_days[key] = Definition { patterns: [], is_incomplete: true }
    }
    :offer(name, _) =>
      @volunteers.get_or_insert(name.key, VolunteerLines(name.shown())).mark_incomplete()
    :blank | :need(_, _) | :away(_, _) | :nameless(_) => {}
  }
}

pub fn Roster.ambiguous_away_lines(self) -> List<LineMistake> {
  claim result.is_empty() == every _, lines in @volunteers {
    lines.is_incomplete or not has_ambiguous_away(lines.volunteer)
  }

  var mistakes = List<LineMistake>()
  for _, lines in @volunteers { mistakes.append(lines.ambiguous_away_lines()) }
  mistakes
}

pub fn Roster.schedule(take self) -> Schedule {
  claim result.needs == old @needs

  // Everyone is in it, and nobody else.
  claim every _, lines in old @volunteers { result.volunteers.has(lines.volunteer) }
  claim every volunteer in result.volunteers {
    any _, lines in old @volunteers { lines.volunteer == volunteer }
  }

  var volunteers = List<Volunteer>()
  for _, lines in take @volunteers { volunteers.push(lines.volunteer) }
  Schedule { volunteers, needs: @needs }
}
