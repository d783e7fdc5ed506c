// Compares what the program makes of drawn files with the slow model's answers.
import server/scenarios { CommandResult, run_command }
import ./drawn { At, Days, Entry, Line, ModelNeed, ModelTime, Time, date_text }
import ./drawn_file { File, abbreviated, crew_of, without_refused_exclusions }
import ./helpers { shifts_in }
import ./main
import ./slow_model {
  model_cover, model_gaps, model_list, model_minutes, model_shifts, texts_in_span,
}

test "the printed shifts are the model's" (lines: [Line; 2], time_away: Time?, edges: (At, At)) {
  (first, last) = (min(edges.0, edges.1), max(edges.0, edges.1))
  var file = File {}, away = List<Time>()
  for line in lines {
    file = file.with_phrase("Ana", without_refused_exclusions(line))
  }

  if time_away is some(time_off) {
    away.push(time_off)
    longer = file.with_away("Ana", time_off)
    if longer.is_accepted() { file = longer }
  }

  expect shifts_in(file.written(), date_text(first), date_text(last))
    == model_shifts(lines, away, first, last)
}

// These crowd into four days, and begin and end within a minute of the same four times. So they
// often touch or just miss, and many runs last about 24 hours.
type OneOfFour = Int where 0 <= it < 4
data CrowdedTime { quarter: OneOfFour, is_late: Bool }
data CrowdedShift { day: OneOfFour, start: CrowdedTime, end: CrowdedTime }

fn CrowdedTime.time(self) -> ModelTime {
  ModelTime { hour: @quarter * 6, past: if @is_late { 1 } else { 0 } }
}

fn CrowdedShift.line(self) -> Line {
  days: Days = :dates((@day + 3, @day + 3), [])
  offered = Time { days, hours: :twenty_four_hour(@start.time(), @end.time()) }
  Line { offered, exclusions: [] }
}

test "crowded shifts are joined as the model's are, in every span" (shifts: [CrowdedShift; 6]) {
  lines = shifts.map(shift => shift.line())
  var file = File {}
  for line in lines { file = file.with_phrase("Ana", line) }

  listed = model_list(lines, [])
  for first in 2..=7 {
    for last in first..=7 {
      expect shifts_in(file.written(), date_text(first), date_text(last))
        == texts_in_span(listed, first, last)
    }
  }
}

test "a whole crew's list is the model's" (entries: [Entry; 10], is_short: Bool, edges: (At, At))
    with scenarios {
  (file, crew) = crew_of(entries)
  input = if is_short { abbreviated(file.written()) } else { file.written() }

  scenarios.run(main.main, autostart: false, () => {
    for (first, last) in [(2, 119), (min(edges.0, edges.1), max(edges.0, edges.1))] {
      lists = crew.map(volunteer => {
        shifts = model_shifts(volunteer.lines, volunteer.away, first, last)
        "{volunteer.name}\n  {if shifts.is_empty() { "no shifts" } else { shifts.join("\n  ") }}\n"
      })

      expect run_command("- --from {date_text(first)} --to {date_text(last)}", input: input)
        == CommandResult { stdout: lists.join("\n") }
    }
  })
}

test "the cover and the gaps are the model's" (
  entries: [Entry; 8],
  needs: [ModelNeed; 3],
  edges: (At, At),
) with scenarios {
  (offers, crew) = crew_of(entries)
  var file = copy offers
  for need in needs { file = file.with_need(need) }
  minutes = model_minutes(crew, needs)

  scenarios.run(main.main, autostart: false, () => {
    for (first, last) in [(2, 119), (min(edges.0, edges.1), max(edges.0, edges.1))] {
      command = "- --from {date_text(first)} --to {date_text(last)}"
      in_span = minutes[first * 1440..(last + 1) * 1440]
      expect run_command("{command} --cover", input: file.written())
        == model_cover(crew, in_span, first)
      expect run_command("{command} --gaps", input: file.written()) == model_gaps(in_span, first)

      // The needs make no difference to the list.
      expect run_command(command, input: file.written())
        == run_command(command, input: offers.written())
    }
  })
}
