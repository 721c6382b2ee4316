#!/bin/sh
# Tests the output and exit codes of the built program.
. "$(dirname "$0")/helpers.sh"

expect_text() {
  grep -qF -- "$2" "$1" || fail "expected '$2' in $1, but got: $(cat "$1")"
}

cat > plan <<END
service a
service b
service db needs a | b
change first from 2027-01-16T22:00Z to 2027-01-16T23:00Z stops a
END
expect_exit 0 "$PROGRAM" plan
expect_text report '0 collisions'

echo 'change second from 2027-01-16T22:30Z to 2027-01-16T23:30Z stops b' >> plan
expect_exit 1 "$PROGRAM" < plan
expect_text report 'Collision of first + second from 2027-01-16T22:30Z to 2027-01-16T23:00Z'

expect_exit 2 "$PROGRAM" missing
expect_text error 'no such file or folder'

expect_exit 0 "$PROGRAM" --help
expect_text report usage
