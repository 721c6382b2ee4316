#!/bin/sh
# Cuts the bank's year short within a line. It's read in pieces on real cores, so some of the cuts
# are where a piece is likely to end.
. "$(dirname "$0")/helpers.sh"

# The comment is longer than a piece.
{ print_bank; printf '# %04000000d\n' 0; } > whole
for size in 4709969 4709971 8388607 8388608 8388609; do
  echo "cut to $size bytes"
  head -c "$size" whole > plan
  words='the last line has no line break, so the plan may have been cut short'
  expect_refusal "line $(($(wc -l < plan) + 1)): $words"
done
