#!/bin/sh
# Runs the bank's year through the built program, on real cores. The checksums are those of the plan,
# and of the report that the program gave before it was tuned, when it applied every pair in full.
# judge.py then holds every line of that report to the rules.
set -eu
here=$(dirname "$0")

expect_checksum() {
  [ "$(cksum < "$1")" = "$2" ] || { echo "$1: expected checksum $2, but got $(cksum < "$1")"; exit 1; }
}

expect_report() {
  code=0
  "$@" > report || code=$?
  [ "$code" = 1 ]
  expect_checksum report '2895710287 3317850'
}

python3 "$here/../bench/bank.py" > plan
expect_checksum plan '2901246282 4709970'
expect_report "$PROGRAM" plan
expect_report env STET_CORES=1 "$PROGRAM" plan
cat plan | expect_report "$PROGRAM"
python3 "$here/judge.py" plan report

# A mistake is placed by its line in the whole plan, however that was cut into pieces.
echo 'change CHG-7 from 2027-01-16T22:00Z to 2027-01-16T23:00Z stops dns' >> plan
code=0
"$PROGRAM" plan > report 2> error || code=$?
[ "$code" = 2 ]
[ ! -s report ]
echo "collide: line 68253: 'CHG-7' is declared twice" | diff - error
