#!/bin/sh
# Judges the built program's reports on smaller banks, whose plans are more crowded than the year's.
set -eu
here=$(dirname "$0")

judge() {
  python3 "$here/../bench/bank.py" "$@" > plan
  code=0
  "$PROGRAM" plan > report || code=$?
  [ "$code" = 1 ] && python3 "$here/judge.py" plan report || { echo "failed on bank.py $*"; exit 1; }
}

for uplinks in 1 2 3; do
  judge --seed "$uplinks" --uplinks "$uplinks" --apps 200 --changes 1500 --nights 2

  # These nights are so close together that slots run into later batches.
  judge --seed "$uplinks" --uplinks "$uplinks" --apps 25 --changes 1500 --nights 8 --hours-apart 15
done
