#!/bin/sh
# Puts mistakes into large plans, which are read in pieces on real cores. Each has to be placed by its
# line in the whole plan.
. "$(dirname "$0")/helpers.sh"

# Takes the line and the name of a service that stands in for itself.
expect_stand_in() { expect_refusal "line $1: '$2' can't be one of its own alternatives"; }

print_bank > bank
{ cat bank; echo 'change CHG-7 from 2027-01-16T22:00Z to 2027-01-16T23:00Z stops dns'; } > plan
expect_refusal "line 68253: 'CHG-7' is declared twice"

# A stand-in comes after all of the bank's changes. Then another comes before it, in a different piece.
{ cat bank; echo 'service late needs dns, ldap | late'; } > plan
expect_stand_in 68253 late
sed 's/^service app-2000-web needs app-2000$/& | app-2000-web/' plan > edited
mv edited plan
expect_stand_in "$(grep -n '^service app-2000-web ' plan | cut -d: -f1)" app-2000-web

# This one is the last of 300,001 alternatives, on a line that's longer than a piece.
awk 'BEGIN {
  for (h = 0; h < 300000; h++) print "service host-" h
  printf "service pool needs "
  for (h = 0; h < 300000; h++) printf "host-%d | ", h
  print "pool"
}' > plan
expect_stand_in 300001 pool
