// These tests run the real main on a simulated machine.
import server/scenarios { CommandResult, run_command }
import ./main

fn expect_gaps(file: Str, first: Str, last: Str, exit_code: u8, lines: [Str]) {
  scenarios.run(main.main, autostart: false, () => {
    expect run_command("- --from {first} --to {last} --gaps", input: file)
      == CommandResult { exit_code, stdout: "{lines.join("\n")}\n" }
  })
}

test "a handover doesn't split a gap, and overlapping shifts count once" with scenarios {
  file = """
    Ana: every Friday, 6pm to 11pm
    ANA: 2027-01-08, 8pm to midnight
    Ben: every Saturday, 00:00 to 8am, except 2am to 2:45am
    need 2: every Friday, 6pm to 8am
    """
  expect_gaps(file, "2027-01-04", "2027-01-10", 4, [
    "Fri 2027-01-08 18:00 to Sat 2027-01-09 02:00  need 2, have 1, short 1",
    "Sat 2027-01-09 02:00 to 02:45  need 2, have 0, short 2",
    "Sat 2027-01-09 02:45 to 08:00  need 2, have 1, short 1",
    "volunteer time short: 14h 45m",
  ])
}

test "a gap lasts for days, and needs aren't added" with scenarios {
  file = "need 2: every day, all day\nneed 2: every Friday, 8am to 8am next day\n"
  expect_gaps(file, "2026-12-31", "2027-01-02", 4, [
    "Thu 2026-12-31 00:00 to Sat 2027-01-02 24:00  need 2, have 0, short 2",
    "volunteer time short: 144h 00m",
  ])
}

test "a gap ends when the numbers change, even if it's just as short" with scenarios {
  file = """
    need 1: every day, 09:00 to 09:04
    need 2: every day, 09:01 to 09:02
    Ana: every day, 09:01 to 09:03
    """
  expect_gaps(file, "2027-01-08", "2027-01-08", 4, [
    "Fri 2027-01-08 09:00 to 09:01  need 1, have 0, short 1",
    "Fri 2027-01-08 09:01 to 09:02  need 2, have 1, short 1",
    "Fri 2027-01-08 09:03 to 09:04  need 1, have 0, short 1",
    "volunteer time short: 0h 03m",
  ])
}

test "if nothing is short, there are no gaps" with scenarios {
  staffed = """
    need 1: every Monday through Friday, 9am to 5pm, except noon to 1pm, except Wednesday
    Needham: every Monday through Friday, 9am to noon
    Eve: every day, 1pm to 5pm, except Wednesday
    """
  file = each(staffed, "need 1: 2027-01-03 and 2027-01-11, all day")
  expect_gaps(file, "2027-01-04", "2027-01-10", 0, ["no gaps"])
}
