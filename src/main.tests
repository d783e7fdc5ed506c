// The command's own tests: its options, its input, how it shows mistakes, and its exit codes. They
// run the real main on a simulated machine.
import server/scenarios { CommandResult, run_command, start_command }
import ./command { one_week }

fn with_file(text: Str, scene: fn()) {
  scenarios.run(main, autostart: false, files: [("crew.txt", text)], scene)
}

test "each volunteer's shifts are listed" with scenarios {
  crew = """
    Ana: every Friday, 10pm to 6am
    Ben: every Sunday, all day
    Ana: every Monday, 9am to 1:30pm
    """
  listed = """
    Ana
      Mon 2027-01-04 09:00 to 13:30
      Fri 2027-01-08 22:00 to Sat 2027-01-09 06:00

    Ben
      Sun 2027-01-10 00:00 to 24:00

    """
  with_file(crew, () => {
    expect run_command("crew.txt {one_week}") == CommandResult { stdout: listed }
    expect run_command("- {one_week}", input: crew) == CommandResult { stdout: listed }
    expect run_command("crew.txt --from 2027-01-05 --to 2027-01-05").stdout
      == "Ana\n  no shifts\n\nBen\n  no shifts\n"
  })
}

test "a mistake is pointed to, and nobody's shifts are listed" with scenarios {
  crew = "Ana: every day, all day\n美咲:\tevery Friday, 10 to 6am\nCy: every Friday"
  with_file(crew, () => {
    expect run_command("crew.txt {one_week}") == CommandResult {
      exit_code: 1,
      stderr: """
        crew.txt:2:19: `10` could be morning or evening: add am or pm with no space, or write both times as 24-hour HH:MM
          美咲: every Friday, 10 to 6am
                              ^^
        crew.txt:3:17: expected a comma and the hours, but the line ends
          Cy: every Friday
                          ^

        """,
    }
  })
}

test "a wrong phrase prints nothing, whatever was asked for" with scenarios {
  with_file("Ana: every Friday, 10pm to 6am\nneed two: every Friday, 6pm to 8am\n", () => {
    ended = run_command("crew.txt {one_week} {each("--cover", "--gaps")}")
    expect ended.exit_code == 1 and ended.stdout.is_empty()
    expect ended.stderr.starts_with("crew.txt:2:1: ")
  })
}

test "every wrong line is shown, however many there are" with scenarios {
  with_file("Ana: every day, all day\nBen: someday\n".repeat(200), () => {
    ended = run_command("crew.txt {one_week}")
    expect ended.exit_code == 1 and ended.stdout.is_empty()
    for pair in 1..=200 { expect ended.stderr.count("crew.txt:{2 * pair}:6: ") == 1 }
  })
}

test "a wrong command line or a missing file exits with 2" with scenarios {
  (arguments, message) = each(
    ("gone.txt --from 2027-01-04 --to 2027-01-10", "no such file"),
    ("crew.txt --from 2027-01-04", "--to"),
    ("crew.txt --from 2027-01-04 --to 2027-01-03", "--to is before --from"),
    ("crew.txt --from 2027-01-04 --to 2027-01-10 --cover --gaps", "can't both be given"),
    ("crew.txt --from 2027-02-29 --to 2027-03-01", "--from"),
    ("crew.txt --from 0000-12-31 --to 2027-03-01", "0001 to 9998"),
    ("crew.txt --from 2027-01-04 --to 9999-01-01", "0001 to 9998"),
  )
  with_file("Ana: every day, all day", () => {
    ended = run_command(arguments)
    expect ended.exit_code == 2 and ended.stdout.is_empty() and ended.stderr.contains(message)
  })
}

test "--gaps on a file with no need line exits with 2" with scenarios {
  with_file(each("", "Ana: every Friday, 10pm to 6am\n# need 1: every day, all day"), () => {
    expect run_command("crew.txt {one_week} --gaps") == CommandResult {
      exit_code: 2,
      stderr: "shifts: a `need` line is missing, so --gaps can't tell what's short\n",
    }
  })
}

test "overnight shifts cross the ends of the widest span" with scenarios {
  with_file("Ana: every day, 10pm to 6am", () => {
    expect run_command("crew.txt --from 0001-01-01 --to 0001-01-01").stdout
      .contains("Sun 0000-12-31 22:00 to Mon 0001-01-01 06:00")
    expect run_command("crew.txt --from 9998-12-31 --to 9998-12-31").stdout
      .contains("Thu 9998-12-31 22:00 to Fri 9999-01-01 06:00")
  })
}

test "a reader that goes away ends the tool with 141" with scenarios {
  with_file("Ana: every day, all day", () => {
    process = start_command("crew.txt {one_week}")
    process.close_output()
    expect process.wait_for_exit(1m) == 141
  })
}
