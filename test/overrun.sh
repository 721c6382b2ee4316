#!/bin/sh
# Runs a year of routine changes during two that were given the wrong year for their end. Those two
# collide, and one of them also takes 30,000 applications down alone. That takes well under a second.
. "$(dirname "$0")/helpers.sh"

awk 'function at(n) { return sprintf("2027-%02d-%02dT%02d:%02dZ", 1 + int(n / 4032), 1 + int(n / 144) % 28, int(n / 6) % 24, n % 6 * 10) }
BEGIN {
  print "service dns-a\nservice dns-b\nservice dns needs dns-a | dns-b\nservice ldap\nservice printer"
  for (a = 0; a < 30000; a++) print "service app-" a " needs dns, ldap"
  print "change LONG-1 from 2027-01-01T00:00Z to 2028-01-01T02:00Z stops dns-a, ldap"
  print "change LONG-2 from 2027-01-01T00:00Z to 2028-01-01T02:00Z stops dns-b"
  for (n = 0; n < 40000; n++) print "change CHG-" n " from " at(n) " to " at(n + 6) " stops printer"
}' > plan

expect_exit 1 "$PROGRAM" plan
grep -qx '  Endangered: dns' report
expect_last_line '1 collision among 40,002 changes and 30,005 services.'
