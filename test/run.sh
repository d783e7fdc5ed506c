#!/bin/sh
# Tests the output and exit codes of the built program, $PROGRAM. It runs in an empty folder.
set -eu

# Runs the program, saves what it prints in the files out and err, and checks its exit code.
expect_exit() {
  expected_code=$1
  shift
  code=0
  "$PROGRAM" "$@" > out 2> err || code=$?
  if [ "$code" != "$expected_code" ]; then
    echo "$*: expected exit code $expected_code, but got $code: $(cat err)"
    exit 1
  fi
}

# The clocks go forward in the US on the night of 2027-03-13. The shift still ends at 06:00.
echo 'Ana: every Saturday, 10pm to 6am' > crew.txt
printf 'Ana\n  Sat 2027-03-13 22:00 to Sun 2027-03-14 06:00\n' > expected
for TZ in UTC0 EST5EDT,M3.2.0,M11.1.0; do
  export TZ
  expect_exit 0 crew.txt --from 2027-03-08 --to 2027-03-14
  diff expected out
done

echo 'need 1: every Saturday, 9pm to 6am' >> crew.txt
expect_exit 4 crew.txt --from 2027-03-08 --to 2027-03-14 --gaps
grep -qx 'volunteer time short: 1h 00m' out

# Every write to /dev/full fails, as on a full disk. Not every system has it.
if [ -c /dev/full ]; then
  for option in '' --cover --gaps; do
    code=0
    "$PROGRAM" crew.txt --from 2027-03-08 --to 2027-03-14 $option > /dev/full 2> err || code=$?
    test "$code" = 3
    grep -q 'the list is incomplete' err
  done
fi

echo 'Ben: every Friday, 10 to 6' >> crew.txt
expect_exit 1 crew.txt --from 2027-03-08 --to 2027-03-14
grep -q '^crew.txt:3:20: ' err
test ! -s out

expect_exit 2 missing.txt --from 2027-03-08 --to 2027-03-14
grep -q 'no such file or folder' err

expect_exit 0 --help
grep -q usage out
grep -q -e --cover out
grep -q -e --gaps out
