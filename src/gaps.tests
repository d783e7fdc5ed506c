import server/scenarios
import ./command { expect_printed }

test "a handover doesn't split a gap, and overlapping shifts count once" with scenarios {
  file = """
    Ana: every Friday, 6pm to 11pm
    ANA: 2027-01-08, 8pm to midnight
    Ben: every Saturday, 00:00 to 8am, except 2am to 2:45am
    need 2: every Friday, 6pm to 8am
    """
  printed = """
    Fri 2027-01-08 18:00 to Sat 2027-01-09 02:00  need 2, have 1, short 1
    Sat 2027-01-09 02:00 to 02:45  need 2, have 0, short 2
    Sat 2027-01-09 02:45 to 08:00  need 2, have 1, short 1
    volunteer time short: 14h 45m
    """
  expect_printed(file, "--from 2027-01-04 --to 2027-01-10 --gaps", printed, exit_code: 4)
}

test "a gap lasts for days, and needs aren't added" with scenarios {
  file = "need 2: every day, all day\nneed 2: every Friday, 8am to 8am next day\n"
  printed = """
    Thu 2026-12-31 00:00 to Sat 2027-01-02 24:00  need 2, have 0, short 2
    volunteer time short: 144h 00m
    """
  expect_printed(file, "--from 2026-12-31 --to 2027-01-02 --gaps", printed, exit_code: 4)
}

test "a gap ends when the numbers change, even if it's just as short" with scenarios {
  file = """
    need 1: every day, 09:00 to 09:04
    need 2: every day, 09:01 to 09:02
    Ana: every day, 09:01 to 09:03
    """
  printed = """
    Fri 2027-01-08 09:00 to 09:01  need 1, have 0, short 1
    Fri 2027-01-08 09:01 to 09:02  need 2, have 1, short 1
    Fri 2027-01-08 09:03 to 09:04  need 1, have 0, short 1
    volunteer time short: 0h 03m
    """
  expect_printed(file, "--from 2027-01-08 --to 2027-01-08 --gaps", printed, exit_code: 4)
}

test "if nothing is short, there are no gaps" with scenarios {
  staffed = """
    need 1: every Monday through Friday, 9am to 5pm, except noon to 1pm, except Wednesday
    Needham: every Monday through Friday, 9am to noon
    Eve: every day, 1pm to 5pm, except Wednesday
    """
  file = each(staffed, "need 1: 2027-01-03 and 2027-01-11, all day")
  expect_printed(file, "--from 2027-01-04 --to 2027-01-10 --gaps", "no gaps")
}
