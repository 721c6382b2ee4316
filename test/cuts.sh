#!/bin/sh
# Cuts the bank's year short within a line. It's read in pieces on real cores, so some of the cuts
# are where a piece is likely to end.
set -eu
here=$(dirname "$0")

refuses() {
  code=0
  "$@" > report 2> error || code=$?
  [ "$code" = 2 ] || { echo "cut to $size bytes: expected exit code 2, but got $code"; exit 1; }
  [ ! -s report ]
  diff expected error
}

# The comment is longer than a piece.
{ python3 "$here/../bench/bank.py"; printf '# %04000000d\n' 0; } > whole
for size in 4709969 4709971 8388607 8388608 8388609; do
  head -c "$size" whole > plan
  words='the last line has no line break, so the plan may have been cut short'
  echo "collide: line $(($(wc -l < plan) + 1)): $words" > expected
  refuses "$PROGRAM" plan
  refuses env STET_CORES=1 "$PROGRAM" plan
  cat plan | refuses "$PROGRAM"
done
