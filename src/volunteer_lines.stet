// What one volunteer's lines have said, and the check that has to wait for the last of them.
import ./lines { LineMistake }
import ./read_phrase { Reading }
import ./schedule { Slot, Volunteer }
import ./small_hours { check_small_hours, may_mean_next_morning, short_runs }
import ./words { Mistake, Spot }

// Time away, with where it was written.
pub data AwayLine { away: Slot, number: Int, line: Text, spot: Spot }

pub type VolunteerLines {
  pub readonly volunteer: Volunteer,
  pub readonly is_incomplete: Bool = false,  // A wrong line hides some of their hours.
  away_lines: List<AwayLine> = [],
}
  claim every away: Slot {
    @volunteer.away.has(away) == any written in @away_lines { written.away == away }
  }

pub fn VolunteerLines.new(take name: Text) -> VolunteerLines {
  VolunteerLines { volunteer: Volunteer { name } }
}

pub fn VolunteerLines.add_offer(edit self, take offer: Reading) {
  if offer.is_incomplete { @mark_incomplete() }
  @volunteer.phrases.push(offer.phrase)
}

pub fn VolunteerLines.add_away(edit self, take written: AwayLine) {
  @volunteer.away.push(written.away)
  @away_lines.push(written)
}

pub fn VolunteerLines.mark_incomplete(edit self) { @is_incomplete = true }

pub spec fn has_ambiguous_away(volunteer: Volunteer) -> Bool {
  any away in volunteer.away {
    may_mean_next_morning(away, volunteer.offers(), short_runs(volunteer.offers()))
  }
}

// Time away applies to the lines below it too, so this has to wait until they've all been read.
pub fn VolunteerLines.ambiguous_away_lines(self) -> List<LineMistake> {
  claim result.is_empty() == (@is_incomplete or not has_ambiguous_away(@volunteer))

  // The time away may be meant for the very hours that couldn't be read.
  if @is_incomplete or @away_lines.is_empty() { return [] }

  offers = @volunteer.offers()
  runs = short_runs(offers)
  var mistakes = List<LineMistake>()
  for at, written in @away_lines {
    invariant mistakes.is_empty()
      == every done in @away_lines[..at] { not may_mean_next_morning(done.away, offers, runs) }

    check_small_hours(written.away, offers, runs, written.spot) catch Mistake(mistake) {
      mistakes.push(LineMistake { number: written.number, line: written.line, mistake })
    }
  }

  mistakes
}
