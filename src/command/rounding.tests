// What the command says about plans whose slots are rounded.
import server/scenarios { run_command, write_file }
import ./helpers { ledger, refusal, report, run_plan, with_tool }

const between_marks = """
  change C1 from 2027-01-16T22:03Z to 2027-01-17T01:07Z stops db-a
  change C2 from 2027-01-17T01:07Z to 2027-01-17T02:11Z stops db-b
  """

test "a slot between two marks is put off to the next" with scenarios {
  input = """
    {ledger}
    round slots to 15 minutes
    change C1 from 2027-01-16T22:00Z to 2027-01-17T01:07Z stops db-a
    change C2 from 2027-01-16T23:10Z to 2027-01-17T01:30Z stops db-b
    """
  expected = """
    Collision of C1 + C2 from 2027-01-16T23:10Z to 2027-01-17T01:07Z
      Endangered: ledger
      Chains:
        ledger -> db-a | db-b
        db-a (stopped by C1)
        db-b (stopped by C2)

    Later slots to try:
      C2 from 2027-01-17T01:15Z to 2027-01-17T03:35Z

    1 collision among 2 changes and 3 services.
    """
  with_tool(() => {
    write_file("night.plan", "{input}\n")
    expect run_command("night.plan") == report(1, expected)
  })
}

test "a slot that starts on a mark stays there, and planned windows aren't rounded" with scenarios {
  input = """
    {ledger}
    change C1 from 2027-01-16T22:03Z to 2027-01-17T00:40Z stops db-a
    change C2 from 2027-01-16T23:10Z to 2027-01-17T00:15Z stops db-b
    round slots to 20 minutes  # for the booking form
    """
  expected = """
    Collision of C1 + C2 from 2027-01-16T23:10Z to 2027-01-17T00:15Z
      Endangered: ledger
      Chains:
        ledger -> db-a | db-b
        db-a (stopped by C1)
        db-b (stopped by C2)

    Later slots to try:
      C2 from 2027-01-17T00:40Z to 2027-01-17T01:45Z

    1 collision among 2 changes and 3 services.
    """
  expect run_plan(input) == report(1, expected)
}

test "a planned window between marks is no breach" with scenarios {
  input = "{ledger}\nround slots to 15 minutes\n{between_marks}"
  expect run_plan(input) == report(0, "0 collisions among 2 changes and 3 services.")
}

test "a slot is put off for a second, after its margin" with scenarios {
  input = """
    round slots to 30 minutes
    margin 30 minutes
    {ledger}
    change C1 from 2027-01-16T22:00Z to 2027-01-17T01:00:01Z stops db-a
    change C2 from 2027-01-16T23:00Z to 2027-01-16T23:45:30Z stops db-b
    """
  expected = """
    Collision of C1 + C2 from 2027-01-16T23:00Z to 2027-01-16T23:45:30Z
      Endangered: ledger
      Chains:
        ledger -> db-a | db-b
        db-a (stopped by C1)
        db-b (stopped by C2)

    Later slots to try:
      C2 from 2027-01-17T02:00Z to 2027-01-17T02:45:30Z

    1 collision among 2 changes and 3 services.
    """
  expect run_plan(input) == report(1, expected)
}

test "a slot is rounded to a whole minute after a freeze" with scenarios {
  input = """
    {ledger}
    freeze month-end from 2027-01-29T00:00Z to 2027-01-31T23:59:59Z for ledger
    round slots to 1 minutes
    change C1 from 2027-01-30T22:00Z to 2027-01-31T00:00Z stops db-a
    """
  expected = """
    Outside the calendar:
      C1 breaks month-end for ledger

    Later slots to try:
      C1 from 2027-02-01T00:00Z to 2027-02-01T02:00Z

    0 collisions and 1 breach among 1 change and 3 services.
    """
  expect run_plan(input) == report(1, expected)
}

test "marks go by UTC, and not by the zone of the hours" with scenarios {
  input = """
    {ledger}
    hours nights Mon-Fri 22:00-06:00 in Asia/Kolkata
    round slots to 60 minutes
    change C1 from 2027-01-18T09:00Z to 2027-01-18T11:00Z stops db-a
    """
  expected = """
    Outside the calendar:
      C1 breaks nights

    Later slots to try:
      C1 from 2027-01-18T17:00Z to 2027-01-18T19:00Z

    0 collisions and 1 breach among 1 change and 3 services.
    """
  expect run_plan(input) == report(1, expected)
}

test "a change that only fits its hours between marks is told of the marks" with scenarios {
  input = """
    service a
    hours n Mon-Sun 22:00-02:00 in Asia/Kolkata
    round slots to 60 minutes
    change A from 2027-01-16T02:00Z to 2027-01-16T06:00Z stops a
    change B from 2027-01-16T03:00Z to 2027-01-16T06:00Z stops a
    """
  expected = """
    Outside the calendar:
      A breaks n
      B breaks n

    Later slots to try:
      A has no safe slot on a 60-minute mark within its hours in the next 366 days
      B from 2027-01-16T17:00Z to 2027-01-16T20:00Z

    0 collisions and 2 breaches among 2 changes and 1 service.
    """
  expect run_plan(input) == report(1, expected)
}

test "marks are named even if they're a minute apart, and weren't in the way" with scenarios {
  input = """
    service mainframe
    round slots to 1 minutes
    freeze retired from 2027-01-01T00:00Z to 9999-12-31T23:30Z
    change A from 2027-01-16T02:00Z to 2027-01-16T06:00Z stops mainframe
    """
  expected = """
    Outside the calendar:
      A breaks retired

    Later slots to try:
      A has no safe slot on a 1-minute mark before the end of the year 9999

    0 collisions and 1 breach among 1 change and 1 service.
    """
  expect run_plan(input) == report(1, expected)
}

test "marks that don't divide an hour are refused, and so is a second rounding" with scenarios {
  numbers = "1, 2, 3, 4, 5, 6, 10, 12, 15, 20, 30 or 60"
  line = "round slots to 15 minutes"
  expect run_plan("{ledger}\nround slots to 45 minutes\n{between_marks}")
    == refusal("line 4: expected 'round slots to N minutes', where N is {numbers}")
  expect run_plan("{ledger}\n{line}\n{between_marks}\n{line}")
    == refusal("line 7: a plan can only have one 'round slots' line")
}
