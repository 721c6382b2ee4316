#!/bin/sh
# Puts services that stand in for themselves into large plans, which are read in pieces on real cores.
set -eu
here=$(dirname "$0")

refuses() {
  code=0
  timeout 15 "$@" > report 2> error || code=$?
  [ "$code" = 2 ] || { echo "expected exit code 2 within 15 s, but got $code"; exit 1; }
  [ ! -s report ]
  diff expected error
}

# The refusal is the same however the plan is cut into pieces.
expect_refusal() {
  echo "collide: line $1: '$2' can't be one of its own alternatives" > expected
  refuses "$PROGRAM" plan
  refuses env STET_CORES=1 "$PROGRAM" plan
  cat plan | refuses "$PROGRAM"
}

# One comes after all of the bank's changes. Then another comes before it, in a different piece.
python3 "$here/../bench/bank.py" > plan
echo 'service late needs dns, ldap | late' >> plan
expect_refusal 68253 late
sed 's/^service app-2000-web needs app-2000$/& | app-2000-web/' plan > edited
mv edited plan
expect_refusal "$(grep -n '^service app-2000-web ' plan | cut -d: -f1)" app-2000-web

# This one is the last of 300,001 alternatives, on a line that's longer than a piece.
awk 'BEGIN {
  for (h = 0; h < 300000; h++) print "service host-" h
  printf "service pool needs "
  for (h = 0; h < 300000; h++) printf "host-%d | ", h
  print "pool"
}' > plan
expect_refusal 300001 pool
