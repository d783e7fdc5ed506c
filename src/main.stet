// shifts FILE --from DATE --to DATE [--cover | --gaps]
import cli
import io
import time { Date }
import ./cover { Cover }
import ./gaps { Gap, find_gaps, minutes_short }
import ./read_roster { read_roster }
import ./report
import ./runs { listed_shifts }
import ./schedule { AskedSpan, Schedule, Span, Volunteer }

const exit_bad_phrase: u8 = 1
const exit_unreadable: u8 = 2
const exit_no_needs: u8 = 2
const exit_output_lost: u8 = 3
const exit_short: u8 = 4

type SpanDate = Date where 1 <= it.year <= 9998, "must be in the years 0001 to 9998"

// Lists each volunteer's dated shifts. FILE has lines like these, which README.md explains:
//
// the holidays = every December 24 through January 1
//
// Ana: every other Friday starting 2026-12-04, 10pm to 6am, except the holidays
//
// Ben: the last Tuesday of each month, 6pm to 9pm, except 7pm to 7:30pm
//
// Ben: away 2027-02-01 through 2027-02-28
//
// need 2: every Friday, 6pm to 8am
data Options {
  file: cli.FileOrDash,  // the phrases, or - for standard input
  first: SpanDate,       // the first day to list, as YYYY-MM-DD
  last: SpanDate,        // the last day to list
  cover: Bool,           // instead of the list, show who's on and how many are needed
  gaps: Bool,            // show just the time that's short of volunteers, and exit with 4 if any is
}
  where first <= last, "--to is before --from",
    not (cover and gaps), "--cover and --gaps can't both be given"

Options is cli.Cli { file as "FILE", first as "--from DATE", last as "--to DATE" }

fn print_shifts(volunteers: [Volunteer], span: AskedSpan) {
  io.with_stdout(
    add => for index, volunteer in volunteers {
      if index > 0 { add("\n") }
      add("{volunteer.name}\n")
      shifts = listed_shifts(volunteer, span)
      if shifts.is_empty() { add("  no shifts\n") }
      for shift in shifts { add("  {report.interval_text(shift)}\n") }
    }
  )
}

fn print_cover(schedule: Schedule, span: Span) {
  io.with_stdout(add => {
    var has_shown_any = false
    for stretch in Cover(schedule, span) {
      if stretch.need == 0 and stretch.people.is_empty() { continue }
      add(report.stretch_text(stretch, schedule.volunteers))
      add("\n")
      has_shown_any = true
    }

    if not has_shown_any { add("nothing needed or offered\n") }
  })
}

fn print_gaps(gaps: [Gap]) {
  io.with_stdout(add => {
    for gap in gaps { add("{report.gap_text(gap)}\n") }
    add(if gaps.is_empty() { "no gaps\n" } else { "{report.total_text(minutes_short(gaps))}\n" })
  })
}

// Prints what the options ask for, and returns the exit code.
fn print_answer(options: Options, schedule: Schedule, span: AskedSpan) -> u8 {
  if options.cover {
    print_cover(schedule, span)
  } else if options.gaps {
    if schedule.needs.is_empty() {
      return io.report(
        exit_no_needs,
        "shifts: a `need` line is missing, so --gaps can't tell what's short",
      )
    }

    gaps = find_gaps(schedule, span)
    print_gaps(gaps)
    if not gaps.is_empty() { return exit_short }
  } else {
    print_shifts(schedule.volunteers, span)
  }

  0
}

spec fn Options.asks_for(self, span: Span) -> Bool {
  span.first == @first.day_number() and span.last == @last.day_number()
}

fn main() -> u8 {
  // Nothing is listed unless the whole file was understood.
  claim before print_shifts(_, _) { read_roster returned _ }
  claim before print_cover(_, _) { read_roster returned _ }
  claim before print_gaps(_) { read_roster returned _ }
  claim never uses Stdout except [print_shifts, print_cover, print_gaps, cli.read, cli.report]

  // What's listed is the whole roster, over the span that was asked for.
  claim before print_shifts(volunteers, _) {
    any read_roster returned found { volunteers == found.volunteers }
  }

  claim before print_shifts(_, span) {
    any cli.read<Options> returned options {
      options.asks_for(span) and not options.cover and not options.gaps
    }
  }

  claim before print_cover(schedule, span) {
    read_roster returned schedule
      and any cli.read<Options> returned options { options.asks_for(span) and options.cover }
  }

  claim before find_gaps(schedule, span) {
    read_roster returned schedule
      and any cli.read<Options> returned options { options.asks_for(span) and options.gaps }
  }

  claim before print_gaps(gaps) {
    any find_gaps returned found { gaps == found }
  }

  // Nobody is told "no gaps" just because the file has no needs.
  claim before find_gaps(schedule, _) { not schedule.needs.is_empty() }

  // A rejected file, or a list that's cut short, never passes for success.
  claim if read_roster failed _ { result == 1 }
  claim if read_roster returned _ {
    (result == 0)
      == (print_shifts returned _
        or print_cover returned _
        or any print_gaps(gaps) returned _ { gaps.is_empty() })
  }

  claim if print_shifts failed _ or print_cover failed _ or print_gaps failed _ { result == 3 }

  // The alarm is raised just when gaps have been printed.
  claim if read_roster returned _ {
    (result == 4) == any print_gaps(gaps) returned _ { not gaps.is_empty() }
  }

  options = cli.read<Options>("shifts") catch e { return cli.report(e) }
  file = io.reader_or_stdin(options.file.path()).read_all() catch e {
    return io.report(exit_unreadable, "shifts: {e}")
  }

  schedule = read_roster(file) catch rejected {
    for found in rejected.mistakes {
      io.print_error(report.mistake_text(options.file.text(), found))
    }

    return exit_bad_phrase
  }

  span = Span { first: options.first.day_number(), last: options.last.day_number() }
  print_answer(options, schedule, span) catch e {
    io.report(exit_output_lost, "shifts: the list is incomplete: {e}")
  }
}
