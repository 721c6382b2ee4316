#!/bin/sh
# Runs a large plan through the built program, and so through the real vector instructions.
. "$(dirname "$0")/helpers.sh"

# Each of 100 systems has a redundant pair under a ring of 198 services. Their lines are interleaved,
# so that a system's bits are spread over a whole row. The halves are changed in turn, back to back,
# 48 times. Then two last changes overlap.
awk 'function at(hour) { return sprintf("2027-01-%02dT%02d:00Z", 1 + int(hour / 24), hour % 24) }
function change(name, from, to, stops) {
  print "change", name, "from", at(from), "to", at(to), "stops", stops > "plan"
}
BEGIN {
  for (s = 0; s < 100; s++) {
    print "service a" s "\nservice b" s > "plan"
    print "service s" s "-0 needs a" s " | b" s ", s" s "-197" > "plan"
  }
  for (n = 1; n < 198; n++)
    for (s = 0; s < 100; s++) print "service s" s "-" n " needs s" s "-" (n - 1) > "plan"

  for (s = 0; s < 100; s++) {
    for (h = 0; h < 48; h++) change("turn" s "-" h, h, h + 1, (h % 2 ? "b" : "a") s)
    change("early" s, 48, 50, "a" s)
    change("late" s, 49, 52, "b" s)

    print "Collision of early" s " + late" s " from " at(49) " to " at(50) > "expected"
    ring = "s" s "-0"
    for (n = 1; n < 198; n++) ring = ring ", s" s "-" n
    print "  Endangered: " ring > "expected"
  }
  for (s = 0; s < 100; s++) print "  late" s " from " at(50) " to " at(53) > "expected"
  print "100 collisions among 5,000 changes and 20,000 services." > "expected"
}'

expect_exit 1 "$PROGRAM" plan
grep -E '^(Collision|  Endangered|  late|[0-9])' report | diff expected -

# With every suggestion taken, the plan is clear.
take_every_slot
expect_exit 0 "$PROGRAM" plan
echo '0 collisions among 5,000 changes and 20,000 services.' | diff - report
