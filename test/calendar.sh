#!/bin/sh
# Runs banks with a calendar through the built program. The whole year has to take a few seconds at
# most, however many changes move. judge.py is slower, so it gets a smaller bank.
set -eu
here=$(dirname "$0")

nights='hours nights Mon-Fri 20:00-06:00, Sat-Sun 00:00-00:00 in Europe/London'
office="$nights
hours us Fri-Mon 17:00-01:30, Tue-Thu 18:00-02:00 in America/New_York for app-17, app-3
freeze spring from 2027-03-10T00:00Z to 2027-03-29T00:00Z for app-40-web, app-9, dns
freeze summer from 2027-07-01T00:00Z to 2027-07-09T01:00Z
margin 30 minutes"

# Adds some lines to the bank's plan, and expects a report within the time limit.
check() {
  { cat bank; echo "$1"; } > plan
  code=0
  timeout 15 "$PROGRAM" plan > report || code=$?
  [ "$code" = 1 ] || { echo "expected exit code 1 within 15 s, but got $code for: $1"; exit 1; }
}

expect_lines() {
  count=$(grep -c "$2" report)
  [ "$count" -ge "$1" ] || { echo "expected at least $1 lines like '$2', but got $count"; exit 1; }
}

# With every slot taken, the plan is clear.
expect_slots_to_clear() {
  awk 'NR == FNR { if ($2 == "from") { from[$1] = $3; to[$1] = $5 }; next }
    $1 == "change" && $2 in from { $4 = from[$2]; $6 = to[$2] }
    { print }' report plan > revised
  "$PROGRAM" revised > second
  tail -n 1 second | grep -q '^0 collisions and 0 breaches among'
}

python3 "$here/../bench/bank.py" --apps 50 --changes 3000 --nights 160 --hours-apart 48 > bank
check "$office"
python3 "$here/judge.py" plan report

check "$office
round slots to 60 minutes"
python3 "$here/judge.py" plan report

python3 "$here/../bench/bank.py" --nights 364 --hours-apart 24 > bank
check "$office"
expect_lines 5000 '^  CHG-[0-9]* from'
expect_slots_to_clear
STET_CORES=1 "$PROGRAM" plan | cmp - report

# Rounding changes nothing but the slots.
sed '/^Later slots to try:$/,/^$/d' report > unrounded
check "$office
round slots to 20 minutes"
sed '/^Later slots to try:$/,/^$/d' report | cmp - unrounded
expect_lines 5000 '^  CHG-[0-9]* from [^ ]*:[024]0Z to'
expect_slots_to_clear

# No mark is ever within these hours.
check 'hours short Mon-Sun 20:10-20:50 in Europe/London
round slots to 60 minutes'
expect_lines 40000 'has no safe slot on a 60-minute mark within its hours in the next 366 days$'

check "$nights
freeze year from 2027-01-01T00:00Z to 2028-01-02T00:00Z
margin 1440 minutes"
expect_lines 39000 '^  CHG-[0-9]* breaks year$'

check "$(seq 0 2999 | awk '{ print "hours h" $1, "Mon-Sun 2" $1 % 3 ":00-0" 4 + $1 % 2 ":00 in Europe/London for app-" $1 }')"
expect_slots_to_clear

check 'hours london Mon-Sun 20:00-02:00 in Europe/London
hours tokyo Mon-Sun 22:00-04:00 in Asia/Tokyo'
expect_lines 40000 'has no safe slot within its hours in the next 366 days$'
