// shifts FILE --from DATE --to DATE [--cover]
import cli
import io
import time { Date }
import ./cover { Cover }
import ./report
import ./roster
import ./schedule { Schedule, Span, SpanDay, Volunteer }

const exit_bad_phrase: u8 = 1
const exit_unreadable: u8 = 2
const exit_output_lost: u8 = 3

type SpanDate = Date where 1 <= it.year <= 9998, "must be in the years 0001 to 9998"

// Lists each volunteer's dated shifts. FILE has lines like these, which README.md explains:
//
// the holidays = every December 24 through January 1
//
// Ana: every other Friday starting 2026-12-04, 10pm to 6am, except the holidays
//
// Ben: the last Tuesday of each month, 6pm to 9pm, except 7pm to 7:30pm
//
// Ben: away 2027-02-01 through 2027-02-28
//
// need 2: every Friday, 6pm to 8am
data Options {
  file: cli.FileOrDash,  // the phrases, or - for standard input
  first: SpanDate,       // the first day to list, as YYYY-MM-DD
  last: SpanDate,        // the last day to list
  cover: Bool,           // instead of the list, show who's on and how many are needed
} where first <= last, "--to is before --from"

Options is cli.Cli { file as "FILE", first as "--from DATE", last as "--to DATE" }

fn print_shifts(volunteers: [Volunteer], span: Span) {
  io.with_stdout(
    add => for index, volunteer in volunteers {
      if index > 0 { add("\n") }
      add("{volunteer.name}\n")
      shifts = volunteer.shifts(span)
      if shifts.is_empty() { add("  no shifts\n") }
      for shift in shifts { add("  {report.shift_text(shift)}\n") }
    }
  )
}

fn print_cover(schedule: Schedule, span: Span) {
  io.with_stdout(add => {
    var has_shown_any = false
    for stretch in Cover(schedule, span) {
      if stretch.need == 0 and stretch.people.is_empty() { continue }
      add(report.stretch_text(stretch, schedule.volunteers))
      add("\n")
      has_shown_any = true
    }

    if not has_shown_any { add("nothing needed or offered\n") }
  })
}

spec fn Options.asks_for(self, span: Span) -> Bool {
  span.first == @first.day_number() and span.last == @last.day_number()
}

fn main() -> u8 {
  // Nothing is listed unless the whole file was understood.
  claim before print_shifts(_, _) { roster.read_roster returned _ }
  claim before print_cover(_, _) { roster.read_roster returned _ }
  claim never uses Stdout except [print_shifts, print_cover, cli.read, cli.report]

  // What's listed is the whole roster, over the span that was asked for.
  claim before print_shifts(volunteers, _) {
    any roster.read_roster returned found { volunteers == found.volunteers }
  }

  claim before print_shifts(_, span) {
    any cli.read<Options> returned options { options.asks_for(span) and not options.cover }
  }

  claim before print_cover(schedule, span) {
    roster.read_roster returned schedule
      and any cli.read<Options> returned options { options.asks_for(span) and options.cover }
  }

  // A rejected file, or a list that's cut short, never passes for success.
  claim if roster.read_roster failed _ { result == 1 }
  claim if roster.read_roster returned _ {
    (result == 0) == (print_shifts returned _ or print_cover returned _)
  }

  options = cli.read<Options>("shifts") catch e { return cli.report(e) }
  file = io.reader_or_stdin(options.file.path()).read_all() catch e {
    return io.report(exit_unreadable, "shifts: {e}")
  }

  schedule = roster.read_roster(file) catch rejected {
    for found in rejected.mistakes {
      io.print_error(report.mistake_text(options.file.text(), found))
    }

    return exit_bad_phrase
  }

  span = Span { first: options.first.day_number(), last: options.last.day_number() }
  {
    if options.cover {
      print_cover(schedule, span)
    } else {
      print_shifts(schedule.volunteers, span)
    }
  } catch e {
    return io.report(exit_output_lost, "shifts: the list is incomplete: {e}")
  }

  0
}
