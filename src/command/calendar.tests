// What the command says about plans with freezes, hours or a margin.
import server/scenarios { run_command, write_file }
import ./helpers { ledger, refusal, report, run_plan, with_tool }

const month_end = "freeze month-end from 2027-01-29T00:00Z to 2027-02-02T00:00Z"

test "a plan that keeps its calendar is clear" with scenarios {
  input = """
    {ledger}
    hours quiet Fri-Mon 20:00-06:00, Sat-Sun 00:00-00:00 in Europe/Berlin for ledger
    freeze audit from 2027-01-18T05:00Z to 2027-01-18T19:00Z
    change C1 from 2027-01-15T21:00Z to 2027-01-18T05:00Z stops db-a
    change C2 from 2027-01-18T19:00Z to 2027-01-19T05:00Z stops db-b
    """
  expect run_plan(input) == report(0, "0 collisions and 0 breaches among 2 changes and 3 services.")
}

test "a breach is enough for the exit code to be 1" with scenarios {
  input = """
    {month_end} for ledger
    {ledger}
    change C1 from 2027-01-30T22:00Z to 2027-01-30T23:00Z stops db-a
    """
  expected = """
    Outside the calendar:
      C1 breaks month-end for ledger

    Later slots to try:
      C1 from 2027-02-02T00:00Z to 2027-02-02T01:00Z

    0 collisions and 1 breach among 1 change and 3 services.
    """
  expect run_plan(input) == report(1, expected)
  expect run_plan("{ledger}\n{month_end}")
    == report(0, "0 collisions and 0 breaches among 0 changes and 3 services.")
}

test "breaches are listed in the order of the plan, and slots by their changes' starts"
    with scenarios {
  input = """
    service san-a
    service db-a needs san-a
    service db-b
    service payments needs db-a | db-b
    service cards
    service app needs payments
    service intranet
    freeze month-end from 2027-01-29T00:00Z to 2027-02-02T00:00Z for cards, payments
    hours nights Mon-Sun 20:00-06:00 in Europe/London
    change C1 from 2027-01-28T22:00Z to 2027-01-29T00:00Z stops db-b
    change C2 from 2027-01-30T22:00Z to 2027-01-31T00:00Z stops db-b
    change C3 from 2027-01-29T12:00Z to 2027-01-29T13:00Z stops san-a
    change C4 from 2027-01-30T22:00Z to 2027-01-30T23:00Z stops app, intranet
    """
  expected = """
    Outside the calendar:
      C2 breaks month-end for payments
      C3 breaks month-end for payments
      C3 breaks nights

    Later slots to try:
      C3 from 2027-02-02T00:00Z to 2027-02-02T01:00Z
      C2 from 2027-02-02T01:00Z to 2027-02-02T03:00Z

    Down under one change alone, and taken as planned:
      C3 also takes down db-a

    0 collisions and 3 breaches among 4 changes and 7 services.
    """
  expect run_plan(input) == report(1, expected)
}

test "a slot keeps clear of the changes of a later night" with scenarios {
  input = """
    {ledger}
    freeze month-end from 2027-01-29T00:00Z to 2027-02-05T22:00Z for db-a
    change C1 from 2027-01-30T22:00Z to 2027-01-31T00:00Z stops db-a
    change C2 from 2027-02-05T23:00Z to 2027-02-06T01:00Z stops db-b
    change C3 from 2027-02-20T22:00Z to 2027-02-21T00:00Z stops db-b
    change C4 from 2027-02-20T23:00Z to 2027-02-21T00:30Z stops db-a
    """
  expected = """
    Collision of C3 + C4 from 2027-02-20T23:00Z to 2027-02-21T00:00Z
      Endangered: ledger
      Chains:
        ledger -> db-a | db-b
        db-a (stopped by C4)
        db-b (stopped by C3)

    Outside the calendar:
      C1 breaks month-end for db-a

    Later slots to try:
      C1 from 2027-02-06T01:00Z to 2027-02-06T03:00Z
      C4 from 2027-02-21T00:00Z to 2027-02-21T01:30Z

    1 collision and 1 breach among 4 changes and 3 services.
    """
  with_tool(() => {
    write_file("february.plan", "{input}\n")
    expect run_command("february.plan") == report(1, expected)
  })
}

test "a change with a breach moves in place of the one that it collides with" with scenarios {
  input = """
    {ledger}
    hours nights Mon-Sun 20:00-06:00 in Europe/London
    margin 30 minutes
    change C1 from 2027-01-16T19:00Z to 2027-01-16T23:00Z stops db-a
    change C2 from 2027-01-16T21:00Z to 2027-01-16T23:30Z stops db-b
    """
  expected = """
    Collision of C1 + C2 from 2027-01-16T21:00Z to 2027-01-16T23:00Z
      Endangered: ledger
      Chains:
        ledger -> db-a | db-b
        db-a (stopped by C1)
        db-b (stopped by C2)

    Outside the calendar:
      C1 breaks nights

    Later slots to try:
      C1 from 2027-01-17T00:00Z to 2027-01-17T04:00Z

    1 collision and 1 breach among 2 changes and 3 services.
    """
  expect run_plan(input) == report(1, expected)
}

test "a freeze for a misspelled service is refused" with scenarios {
  input = """
    {ledger}
    {month_end} for legder
    change C1 from 2027-01-30T22:00Z to 2027-01-30T23:00Z stops db-a
    """
  with_tool(() => {
    expect run_command("", input: input) == refusal("line 4: no service is named 'legder'")
  })
}

test "a slot that would run into the day waits for the next night" with scenarios {
  input = """
    {ledger}
    hours nights Mon-Sun 20:00-06:00 in Europe/London
    change C1 from 2027-01-16T22:00Z to 2027-01-17T04:00Z stops db-a
    change C2 from 2027-01-16T23:00Z to 2027-01-17T02:00Z stops db-b
    """
  expected = """
    Collision of C1 + C2 from 2027-01-16T23:00Z to 2027-01-17T02:00Z
      Endangered: ledger
      Chains:
        ledger -> db-a | db-b
        db-a (stopped by C1)
        db-b (stopped by C2)

    Later slots to try:
      C2 from 2027-01-17T20:00Z to 2027-01-17T23:00Z

    1 collision and 0 breaches among 2 changes and 3 services.
    """
  expect run_plan(input) == report(1, expected)
}

test "a change that's too long for its hours waits for the clocks to go back, or has no slot"
    with scenarios {
  input = """
    service mainframe
    service san
    service network
    hours saturday Sat 22:00-06:00 in Europe/London
    change C1 from 2027-03-27T22:00Z to 2027-03-28T06:00Z stops mainframe
    change C2 from 2027-04-10T21:00Z to 2027-04-11T06:00Z stops san
    change C3 from 2027-04-17T21:00Z to 2027-04-18T07:00Z stops network
    """
  expected = """
    Outside the calendar:
      C1 breaks saturday
      C2 breaks saturday
      C3 breaks saturday

    Later slots to try:
      C1 from 2027-04-03T21:00Z to 2027-04-04T05:00Z
      C2 from 2027-10-30T21:00Z to 2027-10-31T06:00Z
      C3 has no safe slot within its hours in the next 366 days

    0 collisions and 3 breaches among 3 changes and 3 services.
    """
  expect run_plan(input) == report(1, expected)
}

test "a change keeps the hours of every service that depends on it" with scenarios {
  input = """
    {ledger}
    service uk-app needs ledger
    service us-app needs ledger
    hours uk Mon-Fri 20:00-06:00 in Europe/London for uk-app
    hours us Mon-Fri 20:00-06:00 in America/New_York for us-app
    margin 30 minutes
    change C1 from 2027-01-18T21:00Z to 2027-01-18T23:00Z stops db-a
    change C2 from 2027-01-19T02:00Z to 2027-01-19T03:30Z stops db-b
    change C3 from 2027-01-18T21:00Z to 2027-01-18T23:00Z stops uk-app
    """
  expected = """
    Outside the calendar:
      C1 breaks us for us-app

    Later slots to try:
      C1 from 2027-01-19T04:00Z to 2027-01-19T06:00Z

    0 collisions and 1 breach among 3 changes and 5 services.
    """
  expect run_plan(input) == report(1, expected)
}

test "applications that each name one pair get slots that keep its halves apart" with scenarios {
  input = """
    service fw-a
    service fw-b
    service app-1 needs fw-a | fw-b
    service app-2 needs fw-a | fw-b
    service app-3 needs fw-a | fw-b
    hours nights Mon-Fri 20:00-06:00 in Europe/London
    change A-1 from 2027-01-02T20:00Z to 2027-01-02T21:00Z stops fw-a
    change B-1 from 2027-01-02T22:00Z to 2027-01-02T23:00Z stops fw-b
    change A-2 from 2027-01-04T21:00Z to 2027-01-04T22:00Z stops fw-a
    change B-2 from 2027-01-04T22:00Z to 2027-01-04T23:00Z stops fw-b
    """
  expected = """
    Outside the calendar:
      A-1 breaks nights
      B-1 breaks nights

    Later slots to try:
      A-1 from 2027-01-04T20:00Z to 2027-01-04T21:00Z
      B-1 from 2027-01-04T22:00Z to 2027-01-04T23:00Z

    0 collisions and 2 breaches among 4 changes and 5 services.
    """
  expect run_plan(input) == report(1, expected)
}

test "a slot keeps clear of the one service in a crowd that has another alternative"
    with scenarios {
  pairs = ["fw-a | fw-b", "fw-b | fw-a"]
  apps = List.filled_by(20, at => "service app-{at + 1} needs {pairs[at % 2]}")
  input = """
    service fw-a
    service fw-b
    service vpn
    {apps.join("\n")}
    service remote needs fw-a | vpn
    freeze audit from 2027-01-16T00:00Z to 2027-01-17T00:00Z
    margin 15 minutes
    change A from 2027-01-16T20:00Z to 2027-01-16T21:00Z stops fw-a
    change B from 2027-01-16T22:00Z to 2027-01-16T23:00Z stops fw-b
    change V from 2027-01-17T00:30Z to 2027-01-17T01:00Z stops vpn
    """
  expected = """
    Outside the calendar:
      A breaks audit
      B breaks audit

    Later slots to try:
      A from 2027-01-17T01:15Z to 2027-01-17T02:15Z
      B from 2027-01-17T00:00Z to 2027-01-17T01:00Z

    0 collisions and 2 breaches among 3 changes and 24 services.
    """
  expect run_plan(input) == report(1, expected)
}

test "a slot keeps its margin on both sides, though planned windows needn't" with scenarios {
  input = """
    {ledger}
    margin 30 minutes
    change C1 from 2027-01-16T22:00Z to 2027-01-17T01:00Z stops db-a
    change C2 from 2027-01-16T23:00Z to 2027-01-17T01:00Z stops db-b
    change C3 from 2027-01-17T03:45Z to 2027-01-17T04:00Z stops db-a
    change C4 from 2027-01-16T21:00Z to 2027-01-16T22:00Z stops db-b
    """
  expected = """
    Collision of C1 + C2 from 2027-01-16T23:00Z to 2027-01-17T01:00Z
      Endangered: ledger
      Chains:
        ledger -> db-a | db-b
        db-a (stopped by C1)
        db-b (stopped by C2)

    Later slots to try:
      C2 from 2027-01-17T04:30Z to 2027-01-17T06:30Z

    1 collision among 4 changes and 3 services.
    """
  expect run_plan(input) == report(1, expected)
}
