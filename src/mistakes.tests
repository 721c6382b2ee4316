import ./parser

fn refusal(plan: [u8]) -> Text {
  _ = parser.parse(plan) catch problem { return problem.message() }
  "accepted"
}

test refusal {
  "service a uses b"      => "line 1: expected 'service NAME' or 'service NAME needs A, B | C'"
  "change c"              => "line 1: expected 'change NAME from TIME to TIME stops A, B'"
  "service a|b"           => "line 1: 'a|b' isn't a name, which is one word without ',', '|' or '#'"
  "service a\nservice a"  => "line 2: 'a' is declared twice"
  "service a needs a | a" => "line 1: 'a' is listed twice"
  [255]                   => "the plan isn't UTF-8"
}

expect refusal("server a")
  == "line 1: expected 'service', 'change', 'hours', 'freeze', 'margin' or 'round'"

test "a need with no alternative is refused" {
  needs = each("", ",", "a,", ", a", "a, , a", "|")
  expect refusal("service a needs {needs}") == "line 1: a name is missing"
}

test "a bad window is refused" {
  expect refusal("service a\nchange c from 2027-01-16T22:00Z to 2027-01-16T22:00Z stops a")
    == "line 2: a window has to end after it starts"
  expect refusal("service a\nchange c from noon to 2027-01-16T22:00Z stops a")
    == "line 2: 'noon' isn't a time like 2027-01-16T22:00Z or 2027-01-16T23:00:30+01:00"
}

test "a bad freeze is refused" {
  expect refusal("freeze f from 2027-01-16T22:00Z")
    == "line 1: expected 'freeze NAME from TIME to TIME', and perhaps 'for A, B'"
  expect refusal("freeze f from 2027-01-16T22:00Z to 2027-01-16T22:00Z")
    == "line 1: a freeze has to end after it starts"
}

test "bad hours are refused" {
  expect refusal("hours h Mon 20:00-06:00")
    == "line 1: expected 'hours NAME PERIOD, PERIOD in ZONE', and perhaps 'for A, B'"
  expect refusal("hours h Mon 20:00-24:00 in UTC")
    == "line 1: 'Mon 20:00-24:00' isn't a period like Sat 22:00-06:00 or Mon-Fri 00:00-23:59"
  expect refusal("hours h Mon 20:00-06:00 in London") == "line 1: no time zone is named 'London'"
}

test "a bad margin is refused, and so is a second one" {
  rest = each(
    "",
    "30",
    "30 hours",
    "1441 minutes",
    "-1 minutes",
    "1.5 minutes",
    "{"9".repeat(30)} minutes",
    "5 minutes for a",
  )
  expect refusal("margin {rest}")
    == "line 1: expected 'margin N minutes', where N is a whole number from 0 to 1440"
  expect refusal("margin 0 minutes\nservice a\nmargin 0 minutes\nmargin 1 minutes")
    == "line 3: a plan can only have one margin"
  expect refusal("service a\nmargin 1440 minutes\n") == "accepted"
}

test "a bad rounding is refused, and so is a second one" {
  rest = each(
    "",
    "slots to 15",
    "to 15 minutes",
    "changes to 15 minutes",
    "slots to 1 minute",
    "slots to 1 hours",
    "slots to -15 minutes",
    "slots to +15 minutes",
    "slots to 7.5 minutes",
    "slots to {"9".repeat(30)} minutes",
    "slots to 15 minutes for a",
  )
  numbers = "1, 2, 3, 4, 5, 6, 10, 12, 15, 20, 30 or 60"
  expect refusal("round {rest}")
    == "line 1: expected 'round slots to N minutes', where N is {numbers}"
  line = "round slots to 1 minutes"
  expect refusal("margin 0 minutes\n{line}\nservice a\n{line}\n{line}")
    == "line 4: a plan can only have one 'round slots' line"
}
