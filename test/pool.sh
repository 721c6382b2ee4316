#!/bin/sh
# Runs a cluster of 1,000 hosts in two racks, on any of which each of 100 applications can run. The
# racks are changed together once a month. That takes well under a second.
. "$(dirname "$0")/helpers.sh"

awk 'BEGIN {
  print "service rack-0\nservice rack-1"
  for (h = 0; h < 1000; h++) {
    print "service host-" h " needs rack-" int(h / 500)
    hosts = hosts (h ? " | " : "") "host-" h
  }
  for (a = 0; a < 100; a++) print "service app-" a " needs " hosts
  for (month = 1; month <= 12; month++)
    for (r = 0; r < 2; r++)
      printf "change CHG-%d-%d from 2027-%02d-01T20:00Z to 2027-%02d-01T21:00Z stops rack-%d\n", month, r, month, month, r
}' > plan

expect_exit 1 env STET_CORES=1 "$PROGRAM" plan
[ "$(grep -c '^  CHG-.*-1 from 2027-..-01T21:00Z to 2027-..-01T22:00Z$' report)" = 12 ]
expect_last_line '12 collisions among 24 changes and 1,102 services.'
