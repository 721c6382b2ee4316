// Plans with mistakes in them, which mustn't get a report.
import server/scenarios { run_command, write_file }
import ./helpers { one_night, refusal, run_plan, with_tool }

test "a name with a # in it doesn't hide the rest of its line" with scenarios {
  input = """
    service db-a
    service db-b
    service billing-c# needs db-a | db-b
    change first from 2027-01-16T22:00Z to 2027-01-16T23:00Z stops db-a
    change second from 2027-01-16T22:00Z to 2027-01-16T23:00Z stops db-b
    """
  with_tool(() => {
    expect run_command("", input: input)
      == refusal("line 3: 'billing-c#' isn't a name, which is one word without ',', '|' or '#'")
  })
}

test "lines that end in a carriage return don't vanish into a comment" with scenarios {
  services = "service a\nservice b\nservice db needs a | b\n"
  night = "from 2027-01-16T22:00Z to 2027-01-16T23:00Z"
  changes = "# January\rchange first {night} stops a\rchange second {night} stops b\r"
  with_tool(() => {
    expect run_command("", input: "{services}{changes}")
      == refusal("line 4: a comment runs on past a line break that isn't LF or CR LF")
  })
}

test "a service that stands in for itself doesn't hide the loss of a pair" with scenarios {
  services = "service db-a\nservice db-b\nservice db needs db | db-a | db-b"
  expect run_plan(one_night(services, "db-a", "db-b"))
    == refusal("line 3: 'db' can't be one of its own alternatives")
}

test "a service can't stand in for itself in its last need, even with no changes" with scenarios {
  cards = "service cards needs network, hsm-1 | hsm-2, mq|cards  # last"
  others = "service hsm-1\r\nservice hsm-2\r\nservice mq\r\n"
  with_tool(() => {
    write_file("march.plan", "# Cards\r\n\r\nservice network\r\n{cards}\r\n{others}")
    expect run_command("march.plan")
      == refusal("line 4: 'cards' can't be one of its own alternatives")
  })
}

test "a comment that hides a line comes before a service that's declared twice" with scenarios {
  input = """
    service a
    service a
    # January\rservice b
    """
  expect run_plan(input)
    == refusal("line 3: a comment runs on past a line break that isn't LF or CR LF")
}

test "a service that's declared twice comes before other mistakes on earlier lines" with scenarios {
  input = """
    service a
    service db needs a | nowhere
    margin 5 minutes
    margin 5 minutes
    service a
    """
  expect run_plan(input) == refusal("line 5: 'a' is declared twice")
}

test "of other mistakes the earliest is given, and a stand-in comes after them all" with scenarios {
  input = """
    margin 0 minutes
    service a
    service db needs db | a
    round slots to 5 minutes
    margin 0 minutes
    round slots to 5 minutes
    change C from 2027-01-16T22:00Z to 2027-01-16T23:00Z stops nowhere
    """
  expect run_plan(input) == refusal("line 5: a plan can only have one margin")
}
