#!/bin/sh
# Runs the bank's year through the built program, on real cores. The checksums are those of the plan,
# and of the report that the program gave before it was tuned, when it applied every pair in full.
# judge.py then holds every line of that report to the rules.
. "$(dirname "$0")/helpers.sh"

print_bank > plan
expect_checksum '2901246282 4709970' cat plan
expect_each_way 1 expect_checksum '2895710287 3317850' cat report
judge_report
