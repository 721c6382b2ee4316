#!/bin/sh
# Runs banks with a calendar through the built program. The whole year has to take a few seconds at
# most, however many changes move. judge.py is slower, so it gets a smaller bank.
. "$(dirname "$0")/helpers.sh"

nights='hours nights Mon-Fri 20:00-06:00, Sat-Sun 00:00-00:00 in Europe/London'
office="$nights
hours us Fri-Mon 17:00-01:30, Tue-Thu 18:00-02:00 in America/New_York for app-17, app-3
freeze spring from 2027-03-10T00:00Z to 2027-03-29T00:00Z for app-40-web, app-9, dns
freeze summer from 2027-07-01T00:00Z to 2027-07-09T01:00Z
margin 30 minutes"

# Adds some lines to the bank's plan, and expects a report within the time limit.
check() {
  echo "with: $1" | head -n 5
  { cat bank; echo "$1"; } > plan
  expect_exit 1 "$PROGRAM" plan
}

expect_lines() {
  count=$(grep -c "$2" report)
  [ "$count" -ge "$1" ] || fail "expected at least $1 lines like '$2', but got $count"
}

without_slots() { sed '/^Later slots to try:$/,/^$/d' "$1"; }

# With every slot taken, the plan is clear.
expect_slots_to_clear() {
  take_every_slot
  expect_exit 0 "$PROGRAM" plan
  tail -n 1 report | grep -q '^0 collisions and 0 breaches among'
}

print_bank --apps 50 --changes 3000 --nights 160 --hours-apart 48 > bank
check "$office"
judge_report

check "$office
round slots to 60 minutes"
judge_report

print_bank --nights 364 --hours-apart 24 > bank
check "$office"
expect_lines 5000 '^  CHG-[0-9]* from'
mv report on_all_cores
expect_exit 1 env STET_CORES=1 "$PROGRAM" plan
cmp on_all_cores report
expect_slots_to_clear

# Rounding changes nothing but the slots.
without_slots on_all_cores > other_sections
check "$office
round slots to 20 minutes"
without_slots report | cmp - other_sections
expect_lines 5000 '^  CHG-[0-9]* from [^ ]*:[024]0Z to'
expect_slots_to_clear

# No mark is ever within these hours.
check 'hours short Mon-Sun 20:10-20:50 in Europe/London
round slots to 60 minutes'
expect_lines 40000 'has no safe slot on a 60-minute mark within its hours in the next 366 days$'

check "$nights
freeze year from 2027-01-01T00:00Z to 2028-01-02T00:00Z
margin 1440 minutes"
expect_lines 39000 '^  CHG-[0-9]* breaks year$'

check "$(seq 0 2999 | awk '{ print "hours h" $1, "Mon-Sun 2" $1 % 3 ":00-0" 4 + $1 % 2 ":00 in Europe/London for app-" $1 }')"
expect_slots_to_clear

check 'hours london Mon-Sun 20:00-02:00 in Europe/London
hours tokyo Mon-Sun 22:00-04:00 in Asia/Tokyo'
expect_lines 40000 'has no safe slot within its hours in the next 366 days$'
