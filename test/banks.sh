#!/bin/sh
# Judges the built program's reports on smaller banks, whose plans are more crowded than the year's.
. "$(dirname "$0")/helpers.sh"

check_bank() {
  echo "bank.py $*"
  print_bank "$@" > plan
  expect_exit 1 "$PROGRAM" plan
  judge_report
}

for uplinks in 1 2 3; do
  check_bank --seed "$uplinks" --uplinks "$uplinks" --apps 200 --changes 1500 --nights 2

  # These nights are so close together that slots run into later batches.
  check_bank --seed "$uplinks" --uplinks "$uplinks" --apps 25 --changes 1500 --nights 8 --hours-apart 15
done
