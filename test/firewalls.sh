#!/bin/sh
# Runs a year of nightly changes to two firewalls, which each of 28,000 applications names itself.
# Each plan takes a few seconds at most. The checksums are those of the reports that the program gave
# when it looked through the whole year for each application, less their last lines.
. "$(dirname "$0")/helpers.sh"

# Takes a line of the calendar, and the times at which fw-b is stopped and started again.
write_plan() {
  awk -v calendar="$1" -v from="$2" -v to="$3" 'BEGIN {
    print "service fw-a\nservice fw-b\n" calendar
    for (a = 0; a < 28000; a++) print "service app-" a " needs fw-a | fw-b"
    for (n = 0; n < 336; n++) {
      day = sprintf("2027-%02d-%02dT", 1 + int(n / 28), 1 + n % 28)
      print "change A-" n " from " day "20:00Z to " day "21:00Z stops fw-a"
      print "change B-" n " from " day from " to " day to " stops fw-b"
    }
  }' > plan
}

# Takes the counts in the report's last line, and the checksum of the rest.
expect_report() {
  expect_exit 1 "$PROGRAM" plan
  expect_last_line "$1 among 672 changes and 28,002 services."
  expect_checksum "$2" head -n -1 report
  rm report
}

write_plan 'hours nights Mon-Fri 20:00-06:00 in Europe/London' 22:00Z 23:00Z
expect_report '0 collisions and 192 breaches' '3746040416 14124'

write_plan 'freeze january from 2027-01-01T00:00Z to 2027-02-01T00:00Z' 22:00Z 23:00Z
expect_report '0 collisions and 56 breaches' '3028907927 4092'

write_plan '' 20:30Z 21:30Z
expect_report '336 collisions' '3067232769 368921759'
