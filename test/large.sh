#!/bin/sh
# Runs the built program, $PROGRAM, on the widest span and on a large file.
set -eu

expect_count() {
  if [ "$2" -ne "$3" ]; then
    echo "$1: expected $2, but got $3"
    exit 1
  fi
}

# There are 3,651,694 days in the span, which begins on a Monday.
cat > crew.txt <<'END'
Ana: every other Monday starting 0001-01-01, 10pm to 6am, except 2am to 3am
Ben: the last Tuesday of each month, 9am to noon
END
"$PROGRAM" crew.txt --from 0001-01-01 --to 9998-12-31 > out
expect_count "alternate Mondays" $(((3651694 + 13) / 14)) "$(grep -c '22:00 to Tue' out)"
expect_count "last Tuesdays" $((9998 * 12)) "$(grep -c '09:00 to 12:00' out)"

# Each of Ana's nights is joined, from the one before the span. Ben's one run lasts for all of it.
cat > crew.txt <<'END'
Ana: every day, 10pm to midnight
Ana: every day, 00:00 to 6am
Ben: every day, all day
END
(
  ulimit -t 60
  counts=$("$PROGRAM" crew.txt --from 0001-01-01 --to 9998-12-31 |
    awk '/22:00 to .* 06:00$/ { nights++ } /00:00 to 24:00$/ { days++ } END { print nights, days }')
  expect_count "joined nights" $((3651694 + 1)) "${counts% *}"
  expect_count "days on call" 3651694 "${counts#* }"
)

# Of the 53 Fridays in 2027, three are holidays and two are in the fortnight away.
awk 'BEGIN {
  print "the holidays = every December 24 through January 1"
  for (n = 1; n <= 20000; n++) {
    print "Volunteer " n ": every Friday, 6pm to 9pm, except the holidays"
    print "Volunteer " n ": away 2027-07-01 through 2027-07-14"
  }
}' > crew.txt
"$PROGRAM" crew.txt --from 2027-01-01 --to 2027-12-31 > out
expect_count "Fridays" $((20000 * (53 - 3 - 2))) "$(grep -c '^  Fri' out)"

# To list all of a file's dates, people ask for the widest span. That mustn't take minutes.
awk 'BEGIN {
  for (n = 1; n <= 20000; n++) print "Volunteer " n ": 2027-01-08, 6pm to 9pm"
}' > crew.txt
(
  ulimit -t 20
  "$PROGRAM" crew.txt --from 0001-01-01 --to 9998-12-31 > out
)
expect_count "single dates" 20000 "$(grep -c '^  Fri 2027-01-08' out)"

# Nor must the cover or the gaps, though the span has five billion minutes.
echo 'need 999: 2027-01-08, 5pm to 9pm' >> crew.txt
(
  ulimit -t 20
  "$PROGRAM" crew.txt --from 0001-01-01 --to 9998-12-31 --cover > out
  expect_count "names on one line" 20000 "$(tail -n 1 out | tr ';' '\n' | wc -l)"
  code=0
  "$PROGRAM" crew.txt --from 0001-01-01 --to 9998-12-31 --gaps > out || code=$?
  expect_count "exit code" 4 "$code"
  grep -qx 'volunteer time short: 999h 00m' out
)

# A year for 1,000 volunteers. One begins an hour's shift at each minute from 00:00 to 16:39, so the
# people change at each of the day's first 1,060 minutes, and 60 are on at most.
awk 'BEGIN {
  print "need 60: every day, all day"
  for (n = 0; n < 1000; n++) {
    printf "V%d: every day, %02d:%02d to %02d:%02d\n", n, n / 60, n % 60, n / 60 + 1, n % 60
  }
}' > crew.txt
(
  ulimit -t 10
  lines=$("$PROGRAM" crew.txt --from 2027-01-01 --to 2027-12-31 --cover | wc -l)
  expect_count "lines of cover" $((365 * 1060)) "$lines"
  code=0
  "$PROGRAM" crew.txt --from 2027-01-01 --to 2027-12-31 --gaps > out || code=$?
  expect_count "exit code" 4 "$code"
  grep -qx "volunteer time short: $((365 * (60 * 24 - 1000)))h 00m" out
)
