// These tests run the real main on a simulated machine.
import server/scenarios { CommandResult, run_command, start_command }
import ./command { expect_printed, expect_refused_at, one_week }

fn with_file(text: Str, scene: fn()) {
  scenarios.run(main, autostart: false, files: [("crew.txt", text)], scene)
}

test "each volunteer's shifts are listed" with scenarios {
  crew = """
    Ana: every Friday, 10pm to 6am
    Ben: every Sunday, all day
    Ana: every Monday, 9am to 1:30pm
    """
  listed = """
    Ana
      Mon 2027-01-04 09:00 to 13:30
      Fri 2027-01-08 22:00 to Sat 2027-01-09 06:00

    Ben
      Sun 2027-01-10 00:00 to 24:00

    """
  with_file(crew, () => {
    expect run_command("crew.txt {one_week}") == CommandResult { stdout: listed }
    expect run_command("- {one_week}", input: crew) == CommandResult { stdout: listed }
    expect run_command("crew.txt --from 2027-01-05 --to 2027-01-05").stdout
      == "Ana\n  no shifts\n\nBen\n  no shifts\n"
  })
}

test "a shift that's carried on by another line is listed as one" with scenarios {
  expect_printed(
    "Ana: every Wednesday, 6pm to 10pm\nAna: 2027-01-06, 10pm to 1am\n",
    one_week,
    "Ana\n  Wed 2027-01-06 18:00 to Thu 2027-01-07 01:00",
  )
}

test "a run can have many shifts, but only one volunteer's" with scenarios {
  crew = """
    Ben: every Tuesday, 3pm to 6pm
    Chi: every Tuesday, 6pm to 9pm
    BEN: every Tuesday and Thursday, 9am to noon
    Ben: the first Tuesday of each month, 11am to 4pm
    Ben: 2027-01-05, 4:30pm to 5pm
    """
  listed = """
    Ben
      Tue 2027-01-05 09:00 to 18:00
      Thu 2027-01-07 09:00 to 12:00

    Chi
      Tue 2027-01-05 18:00 to 21:00
    """
  expect_printed(crew, one_week, listed)
}

test "shifts are joined at midnight, but not across a minute's break" with scenarios {
  crew = """
    Chi: every Friday, 6pm to midnight
    Chi: every Saturday, 00:00 to 2am
    Chi: every Saturday, 2:01am to 6am
    """
  listed = """
    Chi
      Fri 2027-01-08 18:00 to Sat 2027-01-09 02:00
      Sat 2027-01-09 02:01 to 06:00
    """
  expect_printed(crew, one_week, listed)
}

test "a run of more than 24 hours is listed shift by shift" with scenarios {
  crew = """
    Dev: every Tuesday, 8am to 8pm
    Dev: every Tuesday, 8pm to 8am
    Eve: every Tuesday, 8am to 2pm
    Eve: every Tuesday, 2pm to 8pm
    Eve: every Tuesday, 8pm to 8:01am
    Fay: every Wednesday and Thursday, all day
    """
  listed = """
    Dev
      Tue 2027-01-05 08:00 to Wed 2027-01-06 08:00

    Eve
      Tue 2027-01-05 08:00 to 14:00
      Tue 2027-01-05 14:00 to 20:00
      Tue 2027-01-05 20:00 to Wed 2027-01-06 08:01

    Fay
      Wed 2027-01-06 00:00 to 24:00
      Thu 2027-01-07 00:00 to 24:00
    """
  expect_printed(crew, one_week, listed)
}

test "exclusions and time away are taken out before shifts are joined" with scenarios {
  crew = """
    Fay: every Wednesday and Thursday, all day, except noon to 1pm
    Gus: every Friday, 6pm to 10pm, except 7pm to 8pm
    Gus: 2027-01-08, 7pm to 11pm
    Gus: away 2027-01-08 from 9pm to 9:30pm
    """
  listed = """
    Fay
      Wed 2027-01-06 00:00 to 12:00
      Wed 2027-01-06 13:00 to Thu 2027-01-07 12:00
      Thu 2027-01-07 13:00 to 24:00

    Gus
      Fri 2027-01-08 18:00 to 21:00
      Fri 2027-01-08 21:30 to 23:00
    """
  expect_printed(crew, one_week, listed)
}

test "joining makes no difference to the cover" with scenarios {
  crew = """
    need 1: every Wednesday, 6pm to 2am
    Ana: every Wednesday, 6pm to 10pm
    Ana: 2027-01-06, 9pm to 1am
    Needham: every Wednesday, 5pm to 6pm
    """
  with_file(crew, () => {
    expect run_command("crew.txt {one_week} --cover") == CommandResult {
      stdout: """
        Wed 2027-01-06 17:00 to 18:00  need 0, have 1: Needham
        Wed 2027-01-06 18:00 to Thu 2027-01-07 01:00  need 1, have 1: Ana
        Thu 2027-01-07 01:00 to 02:00  need 1, have 0, short 1

        """,
    }
  })
}

const weekday_crew = """
  need 1: every Monday through Friday, 9am to 5pm, except noon to 1pm, except Wednesday
  Needham: every Monday through Friday, 9am to noon
  Eve: every day, 1pm to 5pm, except Wednesday
  """

test "the list leaves needs out" with scenarios {
  with_file(weekday_crew, () => {
    expect run_command("crew.txt --from 2027-01-06 --to 2027-01-07") == CommandResult {
      stdout: """
        Needham
          Wed 2027-01-06 09:00 to 12:00
          Thu 2027-01-07 09:00 to 12:00

        Eve
          Thu 2027-01-07 13:00 to 17:00

        """,
    }
  })
}

test "a mistake is pointed to, and nobody's shifts are listed" with scenarios {
  crew = "Ana: every day, all day\n美咲:\tevery Friday, 10 to 6am\nCy: every Friday"
  with_file(crew, () => {
    expect run_command("crew.txt {one_week}") == CommandResult {
      exit_code: 1,
      stderr: """
        crew.txt:2:19: `10` could be morning or evening: add am or pm with no space, or write both times as 24-hour HH:MM
          美咲: every Friday, 10 to 6am
                              ^^
        crew.txt:3:17: expected a comma and the hours, but the line ends
          Cy: every Friday
                          ^

        """,
    }
  })
}

test "a wrong phrase prints nothing, whatever was asked for" with scenarios {
  with_file("Ana: every Friday, 10pm to 6am\nneed two: every Friday, 6pm to 8am\n", () => {
    ended = run_command("crew.txt {one_week} {each("--cover", "--gaps")}")
    expect ended.exit_code == 1 and ended.stdout.is_empty()
    expect ended.stderr.starts_with("crew.txt:2:1: ")
  })
}

test "a slip in a need's name is refused, and doesn't fill the gap" with scenarios {
  (first_line, slip, option) = each(("need 1", "need2", " --gaps"), ("Ana", "Needs-2", ""))
  with_file("{first_line}: every Friday, 6pm to 10pm\n{slip}: every Friday, 6pm to 10pm\n", () => {
    ended = run_command("crew.txt {one_week}{option}")
    expect ended.exit_code == 1 and ended.stdout.is_empty()
    expect ended.stderr.starts_with("crew.txt:2:1: expected `need` and a number")
  })
}

test "`away` before the colon doesn't make a volunteer" with scenarios {
  crew = """
    need 1: every Friday, 6pm to 10pm
    Ana: every Friday, 6pm to 10pm
    Ana away: 2027-01-08, all day
    """
  expect_refused_at("3:1", crew)
}

test "a mistyped comment or need doesn't fill the gap" with scenarios {
  slip = each("// Ana", "We need 2", "Needed 2")
  expect_refused_at("2:1", "need 1: every Friday, 10pm to 6am\n{slip}: every Friday, 10pm to 6am\n")
}

test "a weekend away isn't taken for three nights" with scenarios {
  crew = """
    need 1: every Saturday, 9am to 5pm
    Ana: every Saturday, 9am to 5pm
    Ana: away 2027-01-08 through 2027-01-10 from 6pm to 9am
    """
  expect_refused_at("3:22", crew)
}

test "hours repeat over a range that's named or offered, or if they end by midnight"
    with scenarios {
  crew = """
    the visit = 2027-01-08 through 2027-01-09
    Ana: every Friday through Sunday, 8am to 8pm
    Ana: away the visit from 6pm to 9am
    Ben: 2027-01-05 through 2027-01-06, 10pm to 6am
    Ben: away 2027-01-04 through 2027-01-05 from 6pm to midnight
    """
  listed = """
    Ana
      Fri 2027-01-08 08:00 to 18:00
      Sat 2027-01-09 09:00 to 18:00
      Sun 2027-01-10 09:00 to 20:00

    Ben
      Wed 2027-01-06 00:00 to 06:00
      Wed 2027-01-06 22:00 to Thu 2027-01-07 06:00
    """
  expect_printed(crew, one_week, listed)
}

test "a line's last date isn't taken as its exclusion's" with scenarios {
  expect_refused_at("1:49", "Ana: every Friday, 10pm to 6am, except Saturday ending 2026-12-31\n")
}

test "names and dates that only look like slips are accepted" with scenarios {
  crew = """
    the classes = every Saturday ending 2027-01-31
    Hathaway: every Friday, 10pm to 6am, except the classes
    Needham: every Friday ending 2026-12-31, 10pm to 6am, except Saturday
    2nd Street Crew: every Monday and Tuesday, 6pm to 9pm, except every other Monday starting 2026-12-21
    Émile (driver): every Friday, 10pm to 6am, except Saturday ending 2027-01-31 from 2am to 3am
    """
  listed = """
    Hathaway
      Fri 2027-01-08 22:00 to 24:00

    Needham
      no shifts

    2nd Street Crew
      Tue 2027-01-05 18:00 to 21:00

    Émile (driver)
      Fri 2027-01-08 22:00 to Sat 2027-01-09 02:00
      Sat 2027-01-09 03:00 to 06:00
    """
  expect_printed(crew, one_week, listed)
}

test "\"Friday night\" is noticed on a shift that's joined from two lines" with scenarios {
  crew = """
    need 1: every Friday, 10pm to 6am
    Chi: every Friday, 10pm to midnight
    Chi: every Saturday, 00:00 to 6am
    Chi: away 2027-01-08 from 2am to 6am
    """
  expect_refused_at("4:11", crew)
}

test "a right `away` line isn't blamed for a mistake in the hours" with scenarios {
  crew = """
    Ana: every Friday, 10pm to 6am
    Ana: every Thursday, 10 to 6am
    Ana: away 2027-01-08 from 2am to 6am
    """
  expect_refused_at("2:22", crew)
}

test "every wrong line is shown, however many there are" with scenarios {
  with_file("Ana: every day, all day\nBen: someday\n".repeat(200), () => {
    ended = run_command("crew.txt {one_week}")
    expect ended.exit_code == 1 and ended.stdout.is_empty()
    for pair in 1..=200 { expect ended.stderr.count("crew.txt:{2 * pair}:6: ") == 1 }
  })
}

test "a wrong command line or a missing file exits with 2" with scenarios {
  (arguments, message) = each(
    ("gone.txt --from 2027-01-04 --to 2027-01-10", "no such file"),
    ("crew.txt --from 2027-01-04", "--to"),
    ("crew.txt --from 2027-01-04 --to 2027-01-03", "--to is before --from"),
    ("crew.txt --from 2027-01-04 --to 2027-01-10 --cover --gaps", "can't both be given"),
    ("crew.txt --from 2027-02-29 --to 2027-03-01", "--from"),
    ("crew.txt --from 0000-12-31 --to 2027-03-01", "0001 to 9998"),
    ("crew.txt --from 2027-01-04 --to 9999-01-01", "0001 to 9998"),
  )
  with_file("Ana: every day, all day", () => {
    ended = run_command(arguments)
    expect ended.exit_code == 2 and ended.stdout.is_empty() and ended.stderr.contains(message)
  })
}

test "--gaps on a file with no need line exits with 2" with scenarios {
  with_file(each("", "Ana: every Friday, 10pm to 6am\n# need 1: every day, all day"), () => {
    expect run_command("crew.txt {one_week} --gaps") == CommandResult {
      exit_code: 2,
      stderr: "shifts: a `need` line is missing, so --gaps can't tell what's short\n",
    }
  })
}

test "overnight shifts cross the ends of the widest span" with scenarios {
  with_file("Ana: every day, 10pm to 6am", () => {
    expect run_command("crew.txt --from 0001-01-01 --to 0001-01-01").stdout
      .contains("Sun 0000-12-31 22:00 to Mon 0001-01-01 06:00")
    expect run_command("crew.txt --from 9998-12-31 --to 9998-12-31").stdout
      .contains("Thu 9998-12-31 22:00 to Fri 9999-01-01 06:00")
  })
}

test "a reader that goes away ends the tool with 141" with scenarios {
  with_file("Ana: every day, all day", () => {
    process = start_command("crew.txt {one_week}")
    process.close_output()
    expect process.wait_for_exit(1m) == 141
  })
}
