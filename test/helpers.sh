# What the shell scripts here share, as helpers.py does for those in Python. A script starts in an
# empty folder, where it keeps its plan in the file `plan`. The built program is $PROGRAM.
set -eu
here=$(dirname "$0")

# Each run gets this many seconds of processor time, since other scripts run beside it. The clock
# only stops a run that hangs.
time_limit=15
hang_limit=120

fail() {
  echo "$*" >&2
  exit 1
}

print_bank() { python3 "$here/../bench/bank.py" "$@"; }

judge_report() { python3 "$here/judge.py" plan report; }

# Takes an exit code, and a command that has to end with it. The command's output goes to the file
# `report`, and its messages to `error`.
expect_exit() {
  expected_code=$1
  shift
  code=0
  (ulimit -t "$time_limit"; exec timeout "$hang_limit" "$@" > report 2> error) || code=$?
  [ "$code" = "$expected_code" ] ||
    fail "$*: expected exit code $expected_code within $time_limit s, but got $code: $(cat error)"
}

# Takes an exit code and a check, which have to hold however the plan is cut into pieces: from a
# file, on one core and from a pipe.
expect_each_way() {
  each_code=$1
  shift
  expect_exit "$each_code" "$PROGRAM" plan
  "$@"
  expect_exit "$each_code" env STET_CORES=1 "$PROGRAM" plan
  "$@"
  cat plan | expect_exit "$each_code" "$PROGRAM"
  "$@"
}

# The plan is refused with this message, each way that it's read.
expect_refusal() { expect_each_way 2 expect_only_message "$1"; }

expect_only_message() {
  [ ! -s report ] || fail "a plan that's refused got a report"
  echo "collide: $1" | diff - error
}

expect_last_line() {
  [ "$(tail -n 1 report)" = "$1" ] || fail "expected '$1', but got '$(tail -n 1 report)'"
}

# Takes a checksum, and a command whose output has to have it.
expect_checksum() {
  expected_sum=$1
  shift
  sum=$("$@" | cksum)
  [ "$sum" = "$expected_sum" ] || fail "$*: expected checksum $expected_sum, but got $sum"
}

# Moves each change of the plan to the slot that the report suggests.
take_every_slot() {
  awk 'NR == FNR { if ($2 == "from") { from[$1] = $3; to[$1] = $5 }; next }
    $1 == "change" && $2 in from { $4 = from[$2]; $6 = to[$2] }
    { print }' report plan > revised
  mv revised plan
}
