// These tests run the real main on a simulated machine.
import random
import server/scenarios { CommandResult, run_command, start_command, write_file }
import ./command/helpers { ledger, one_night, refusal, report, run_plan, with_tool }
import ./model

const bank_plan: [u8] = embed "../examples/bank.plan"
const bank_report: [u8] = embed "../examples/bank.report"

test "the bank's plan gets its report, from a file or standard input" with scenarios {
  expected = report(1, bank_report.utf8_lossy().trim_suffix("\n"))
  with_tool(() => {
    write_file("bank.plan", bank_plan)
    expect run_command("bank.plan") == expected
    expect run_command("-", input: bank_plan) == expected
  })
}

test "the halves of a pair may be changed back to back" with scenarios {
  input = """
    service a
    service b
    service db needs a | b
    change first from 2027-01-16T22:00Z to 2027-01-16T23:00Z stops a
    change second from 2027-01-16T18:00-05:00 to 2027-01-16T19:00-05:00 stops b
    """
  expect run_plan(input) == report(0, "0 collisions among 2 changes and 3 services.")
}

test "a plan that's missing, empty or wrong is refused" with scenarios {
  with_tool(() => {
    expect run_command("x") == refusal("\"x\": no such file or folder")
    expect run_command("", input: "") == refusal("the plan has no services")
    expect run_command("", input: "\nservice a needs b")
      == refusal("line 2: no service is named 'b'")
  })
}

test "a report that's lost isn't taken for a verdict" with scenarios {
  with_tool(() => {
    write_file("bank.plan", bank_plan)
    process = start_command("bank.plan")
    process.close_output()
    expect process.wait_for_exit(1m) == 3
  })
}

test "a name with a # in it doesn't hide the rest of its line" with scenarios {
  input = """
    service db-a
    service db-b
    service billing-c# needs db-a | db-b
    change first from 2027-01-16T22:00Z to 2027-01-16T23:00Z stops db-a
    change second from 2027-01-16T22:00Z to 2027-01-16T23:00Z stops db-b
    """
  with_tool(() => {
    expect run_command("", input: input)
      == refusal("line 3: 'billing-c#' isn't a name, which is one word without ',', '|' or '#'")
  })
}

test "lines that end in a carriage return don't vanish into a comment" with scenarios {
  services = "service a\nservice b\nservice db needs a | b\n"
  night = "from 2027-01-16T22:00Z to 2027-01-16T23:00Z"
  changes = "# January\rchange first {night} stops a\rchange second {night} stops b\r"
  with_tool(() => {
    expect run_command("", input: "{services}{changes}")
      == refusal("line 4: a comment runs on past a line break that isn't LF or CR LF")
  })
}

test "a service that stands in for itself doesn't hide the loss of a pair" with scenarios {
  services = "service db-a\nservice db-b\nservice db needs db | db-a | db-b"
  expect run_plan(one_night(services, "db-a", "db-b"))
    == refusal("line 3: 'db' can't be one of its own alternatives")
}

test "a service can't stand in for itself in its last need, even with no changes" with scenarios {
  cards = "service cards needs network, hsm-1 | hsm-2, mq|cards  # last"
  others = "service hsm-1\r\nservice hsm-2\r\nservice mq\r\n"
  with_tool(() => {
    write_file("march.plan", "# Cards\r\n\r\nservice network\r\n{cards}\r\n{others}")
    expect run_command("march.plan")
      == refusal("line 4: 'cards' can't be one of its own alternatives")
  })
}

fn lost_database(first_half: Str) -> CommandResult {
  expected = """
    Collision of C1 + C2 from 2027-01-16T23:00Z to 2027-01-17T01:00Z
      Endangered: db
      Chains:
        db -> {first_half} | db-b
        {first_half} (stopped by C1)
        db-b (stopped by C2)

    Later slots to try:
      C2 from 2027-01-17T01:00Z to 2027-01-17T04:00Z

    1 collision among 2 changes and 3 services.
    """
  report(1, expected)
}

test "a need that's only the service itself is accepted, and hides nothing" with scenarios {
  services = "service db-a\nservice db-b\nservice db needs db, db-a | db-b"
  expect run_plan(one_night(services, "db-a", "db-b")) == lost_database("db-a")
}

test "an alternative whose name differs only in case is another service" with scenarios {
  services = "service DB\nservice db-b\nservice db needs DB | db-b"
  expect run_plan(one_night(services, "DB", "db-b")) == lost_database("DB")
}

// README.md gives this limit, and the next test's way round it.
test "two nodes that each need a witness or the other keep each other up" with scenarios {
  services = """
    service witness-a
    service witness-b
    service node-a needs witness-a | node-b
    service node-b needs witness-b | node-a
    """
  expect run_plan(one_night(services, "witness-a", "witness-b"))
    == report(0, "0 collisions among 2 changes and 4 services.")
}

test "two routers that each need an uplink or the way through the other lose both" with scenarios {
  services = """
    service uplink-a
    service uplink-b
    service router-a needs uplink-a | via-b
    service router-b needs uplink-b | via-a
    service via-a needs router-a, uplink-a
    service via-b needs router-b, uplink-b
    """
  expected = """
    Collision of C1 + C2 from 2027-01-16T23:00Z to 2027-01-17T01:00Z
      Endangered: router-a, router-b
      Chains:
        router-a -> uplink-a | via-b
        uplink-a (stopped by C1)
        via-b -> uplink-b (stopped by C2)
        router-b -> uplink-b | via-a
        via-a -> uplink-a (see above)

    Later slots to try:
      C2 from 2027-01-17T01:00Z to 2027-01-17T04:00Z

    Down under one change alone, and taken as planned:
      C1 also takes down via-a
      C2 also takes down via-b

    1 collision among 2 changes and 6 services.
    """
  expect run_plan(one_night(services, "uplink-a", "uplink-b")) == report(1, expected)
}

const month_end = "freeze month-end from 2027-01-29T00:00Z to 2027-02-02T00:00Z"

test "a breach is enough for the exit code to be 1" with scenarios {
  input = """
    {month_end} for ledger
    {ledger}
    change C1 from 2027-01-30T22:00Z to 2027-01-30T23:00Z stops db-a
    """
  expected = """
    Outside the calendar:
      C1 breaks month-end for ledger

    Later slots to try:
      C1 from 2027-02-02T00:00Z to 2027-02-02T01:00Z

    0 collisions and 1 breach among 1 change and 3 services.
    """
  expect run_plan(input) == report(1, expected)
  expect run_plan("{ledger}\n{month_end}")
    == report(0, "0 collisions and 0 breaches among 0 changes and 3 services.")
}

test "a freeze for a misspelled service is refused" with scenarios {
  input = """
    {ledger}
    {month_end} for legder
    change C1 from 2027-01-30T22:00Z to 2027-01-30T23:00Z stops db-a
    """
  with_tool(() => {
    expect run_command("", input: input) == refusal("line 4: no service is named 'legder'")
  })
}

test "a slot that would run into the day waits for the next night" with scenarios {
  input = """
    {ledger}
    hours nights Mon-Sun 20:00-06:00 in Europe/London
    change C1 from 2027-01-16T22:00Z to 2027-01-17T04:00Z stops db-a
    change C2 from 2027-01-16T23:00Z to 2027-01-17T02:00Z stops db-b
    """
  expected = """
    Collision of C1 + C2 from 2027-01-16T23:00Z to 2027-01-17T02:00Z
      Endangered: ledger
      Chains:
        ledger -> db-a | db-b
        db-a (stopped by C1)
        db-b (stopped by C2)

    Later slots to try:
      C2 from 2027-01-17T20:00Z to 2027-01-17T23:00Z

    1 collision and 0 breaches among 2 changes and 3 services.
    """
  expect run_plan(input) == report(1, expected)
}

test "breaches are listed in the order of the plan, and slots by their changes' starts"
    with scenarios {
  input = """
    service san-a
    service db-a needs san-a
    service db-b
    service payments needs db-a | db-b
    service cards
    service app needs payments
    service intranet
    freeze month-end from 2027-01-29T00:00Z to 2027-02-02T00:00Z for cards, payments
    hours nights Mon-Sun 20:00-06:00 in Europe/London
    change C1 from 2027-01-28T22:00Z to 2027-01-29T00:00Z stops db-b
    change C2 from 2027-01-30T22:00Z to 2027-01-31T00:00Z stops db-b
    change C3 from 2027-01-29T12:00Z to 2027-01-29T13:00Z stops san-a
    change C4 from 2027-01-30T22:00Z to 2027-01-30T23:00Z stops app, intranet
    """
  expected = """
    Outside the calendar:
      C2 breaks month-end for payments
      C3 breaks month-end for payments
      C3 breaks nights

    Later slots to try:
      C3 from 2027-02-02T00:00Z to 2027-02-02T01:00Z
      C2 from 2027-02-02T01:00Z to 2027-02-02T03:00Z

    Down under one change alone, and taken as planned:
      C3 also takes down db-a

    0 collisions and 3 breaches among 4 changes and 7 services.
    """
  expect run_plan(input) == report(1, expected)
}

test "a change that's too long for its hours waits for the clocks to go back, or has no slot"
    with scenarios {
  input = """
    service mainframe
    service san
    service network
    hours saturday Sat 22:00-06:00 in Europe/London
    change C1 from 2027-03-27T22:00Z to 2027-03-28T06:00Z stops mainframe
    change C2 from 2027-04-10T21:00Z to 2027-04-11T06:00Z stops san
    change C3 from 2027-04-17T21:00Z to 2027-04-18T07:00Z stops network
    """
  expected = """
    Outside the calendar:
      C1 breaks saturday
      C2 breaks saturday
      C3 breaks saturday

    Later slots to try:
      C1 from 2027-04-03T21:00Z to 2027-04-04T05:00Z
      C2 from 2027-10-30T21:00Z to 2027-10-31T06:00Z
      C3 has no safe slot within its hours in the next 366 days

    0 collisions and 3 breaches among 3 changes and 3 services.
    """
  expect run_plan(input) == report(1, expected)
}

test "a plan that keeps its calendar is clear" with scenarios {
  input = """
    {ledger}
    hours quiet Fri-Mon 20:00-06:00, Sat-Sun 00:00-00:00 in Europe/Berlin for ledger
    freeze audit from 2027-01-18T05:00Z to 2027-01-18T19:00Z
    change C1 from 2027-01-15T21:00Z to 2027-01-18T05:00Z stops db-a
    change C2 from 2027-01-18T19:00Z to 2027-01-19T05:00Z stops db-b
    """
  expect run_plan(input) == report(0, "0 collisions and 0 breaches among 2 changes and 3 services.")
}

test "a change with a breach moves in place of the one that it collides with" with scenarios {
  input = """
    {ledger}
    hours nights Mon-Sun 20:00-06:00 in Europe/London
    margin 30 minutes
    change C1 from 2027-01-16T19:00Z to 2027-01-16T23:00Z stops db-a
    change C2 from 2027-01-16T21:00Z to 2027-01-16T23:30Z stops db-b
    """
  expected = """
    Collision of C1 + C2 from 2027-01-16T21:00Z to 2027-01-16T23:00Z
      Endangered: ledger
      Chains:
        ledger -> db-a | db-b
        db-a (stopped by C1)
        db-b (stopped by C2)

    Outside the calendar:
      C1 breaks nights

    Later slots to try:
      C1 from 2027-01-17T00:00Z to 2027-01-17T04:00Z

    1 collision and 1 breach among 2 changes and 3 services.
    """
  expect run_plan(input) == report(1, expected)
}

test "a slot keeps its margin on both sides, though planned windows needn't" with scenarios {
  input = """
    {ledger}
    margin 30 minutes
    change C1 from 2027-01-16T22:00Z to 2027-01-17T01:00Z stops db-a
    change C2 from 2027-01-16T23:00Z to 2027-01-17T01:00Z stops db-b
    change C3 from 2027-01-17T03:45Z to 2027-01-17T04:00Z stops db-a
    change C4 from 2027-01-16T21:00Z to 2027-01-16T22:00Z stops db-b
    """
  expected = """
    Collision of C1 + C2 from 2027-01-16T23:00Z to 2027-01-17T01:00Z
      Endangered: ledger
      Chains:
        ledger -> db-a | db-b
        db-a (stopped by C1)
        db-b (stopped by C2)

    Later slots to try:
      C2 from 2027-01-17T04:30Z to 2027-01-17T06:30Z

    1 collision among 4 changes and 3 services.
    """
  expect run_plan(input) == report(1, expected)
}

test "a change keeps the hours of every service that depends on it" with scenarios {
  input = """
    {ledger}
    service uk-app needs ledger
    service us-app needs ledger
    hours uk Mon-Fri 20:00-06:00 in Europe/London for uk-app
    hours us Mon-Fri 20:00-06:00 in America/New_York for us-app
    margin 30 minutes
    change C1 from 2027-01-18T21:00Z to 2027-01-18T23:00Z stops db-a
    change C2 from 2027-01-19T02:00Z to 2027-01-19T03:30Z stops db-b
    change C3 from 2027-01-18T21:00Z to 2027-01-18T23:00Z stops uk-app
    """
  expected = """
    Outside the calendar:
      C1 breaks us for us-app

    Later slots to try:
      C1 from 2027-01-19T04:00Z to 2027-01-19T06:00Z

    0 collisions and 1 breach among 3 changes and 5 services.
    """
  expect run_plan(input) == report(1, expected)
}

test "a slot between two marks is put off to the next" with scenarios {
  input = """
    {ledger}
    round slots to 15 minutes
    change C1 from 2027-01-16T22:00Z to 2027-01-17T01:07Z stops db-a
    change C2 from 2027-01-16T23:10Z to 2027-01-17T01:30Z stops db-b
    """
  expected = """
    Collision of C1 + C2 from 2027-01-16T23:10Z to 2027-01-17T01:07Z
      Endangered: ledger
      Chains:
        ledger -> db-a | db-b
        db-a (stopped by C1)
        db-b (stopped by C2)

    Later slots to try:
      C2 from 2027-01-17T01:15Z to 2027-01-17T03:35Z

    1 collision among 2 changes and 3 services.
    """
  with_tool(() => {
    write_file("night.plan", "{input}\n")
    expect run_command("night.plan") == report(1, expected)
  })
}

test "a slot that starts on a mark stays there, and planned windows aren't rounded" with scenarios {
  input = """
    {ledger}
    change C1 from 2027-01-16T22:03Z to 2027-01-17T00:40Z stops db-a
    change C2 from 2027-01-16T23:10Z to 2027-01-17T00:15Z stops db-b
    round slots to 20 minutes  # for the booking form
    """
  expected = """
    Collision of C1 + C2 from 2027-01-16T23:10Z to 2027-01-17T00:15Z
      Endangered: ledger
      Chains:
        ledger -> db-a | db-b
        db-a (stopped by C1)
        db-b (stopped by C2)

    Later slots to try:
      C2 from 2027-01-17T00:40Z to 2027-01-17T01:45Z

    1 collision among 2 changes and 3 services.
    """
  expect run_plan(input) == report(1, expected)
}

test "a slot is put off for a second, after its margin" with scenarios {
  input = """
    round slots to 30 minutes
    margin 30 minutes
    {ledger}
    change C1 from 2027-01-16T22:00Z to 2027-01-17T01:00:01Z stops db-a
    change C2 from 2027-01-16T23:00Z to 2027-01-16T23:45:30Z stops db-b
    """
  expected = """
    Collision of C1 + C2 from 2027-01-16T23:00Z to 2027-01-16T23:45:30Z
      Endangered: ledger
      Chains:
        ledger -> db-a | db-b
        db-a (stopped by C1)
        db-b (stopped by C2)

    Later slots to try:
      C2 from 2027-01-17T02:00Z to 2027-01-17T02:45:30Z

    1 collision among 2 changes and 3 services.
    """
  expect run_plan(input) == report(1, expected)
}

test "a slot is rounded to a whole minute after a freeze" with scenarios {
  input = """
    {ledger}
    freeze month-end from 2027-01-29T00:00Z to 2027-01-31T23:59:59Z for ledger
    round slots to 1 minutes
    change C1 from 2027-01-30T22:00Z to 2027-01-31T00:00Z stops db-a
    """
  expected = """
    Outside the calendar:
      C1 breaks month-end for ledger

    Later slots to try:
      C1 from 2027-02-01T00:00Z to 2027-02-01T02:00Z

    0 collisions and 1 breach among 1 change and 3 services.
    """
  expect run_plan(input) == report(1, expected)
}

test "marks go by UTC, and not by the zone of the hours" with scenarios {
  input = """
    {ledger}
    hours nights Mon-Fri 22:00-06:00 in Asia/Kolkata
    round slots to 60 minutes
    change C1 from 2027-01-18T09:00Z to 2027-01-18T11:00Z stops db-a
    """
  expected = """
    Outside the calendar:
      C1 breaks nights

    Later slots to try:
      C1 from 2027-01-18T17:00Z to 2027-01-18T19:00Z

    0 collisions and 1 breach among 1 change and 3 services.
    """
  expect run_plan(input) == report(1, expected)
}

const between_marks = """
  change C1 from 2027-01-16T22:03Z to 2027-01-17T01:07Z stops db-a
  change C2 from 2027-01-17T01:07Z to 2027-01-17T02:11Z stops db-b
  """

test "a planned window between marks is no breach" with scenarios {
  input = "{ledger}\nround slots to 15 minutes\n{between_marks}"
  expect run_plan(input) == report(0, "0 collisions among 2 changes and 3 services.")
}

test "marks that don't divide an hour are refused, and so is a second rounding" with scenarios {
  numbers = "1, 2, 3, 4, 5, 6, 10, 12, 15, 20, 30 or 60"
  line = "round slots to 15 minutes"
  expect run_plan("{ledger}\nround slots to 45 minutes\n{between_marks}")
    == refusal("line 4: expected 'round slots to N minutes', where N is {numbers}")
  expect run_plan("{ledger}\n{line}\n{between_marks}\n{line}")
    == refusal("line 7: a plan can only have one 'round slots' line")
}

// Without its last two bytes, B stops db-1, and nothing collides.
const export = """
  service db-1
  service db-12
  service db-2
  service ledger needs db-2 | db-12
  change A from 2027-01-16T22:00Z to 2027-01-16T23:00Z stops db-2
  change B from 2027-01-16T22:00Z to 2027-01-16T23:00Z stops db-12\n
  """

fn cut_short(line: Int) -> CommandResult {
  refusal("line {line}: the last line has no line break, so the plan may have been cut short")
}

test "an export that's cut within its last name isn't called safe" with scenarios {
  with_tool(() => {
    expect run_command("", input: export[..export.size - 2]) == cut_short(6)
  })
}

test "an export that's cut in a comment, in spaces or after a CR is refused" with scenarios {
  with_tool(() => {
    write_file("export.plan", "{export}\n# The second wee")
    expect run_command("export.plan") == cut_short(8)
    expect run_command("", input: "{export}  ") == cut_short(7)
    expect run_command("-", input: export.replace("\n", "\r\n").trim_suffix("\n")) == cut_short(6)
  })
}

test "a cut export with another mistake is refused for that one" with scenarios {
  input = export[..export.size - 2].replace("needs db-2", "needs db-3")
  with_tool(() => {
    expect run_command("", input: input) == refusal("line 4: no service is named 'db-3'")
    expect run_command("", input: "# Janu") == refusal("the plan has no services")
  })
}

test "a whole export may end in CR LF" with scenarios {
  expected = """
    Collision of A + B from 2027-01-16T22:00Z to 2027-01-16T23:00Z
      Endangered: ledger
      Chains:
        ledger -> db-2 | db-12
        db-2 (stopped by A)
        db-12 (stopped by B)

    Later slots to try:
      B from 2027-01-16T23:00Z to 2027-01-17T00:00Z

    1 collision among 2 changes and 4 services.
    """
  expect run_plan("{export.replace("\n", "\r\n")}# The end\r") == report(1, expected)
}

// This doesn't use the plain version, which could share a slip.
test "a plan that ends in the middle of a line never gets a report" (seed: u64) with scenarios {
  var rng = random.new(seed), read_so_far = ""
  drawn = model.with_calendar(model.without_stand_ins(model.random_plan(seed)), seed)
  plan = model.with_rounding(model.with_hours(model.with_margin(drawn, seed), seed), seed, 60)
  with_tool(() => {
    for index, statement in "{model.text_of(plan)}\n".lines() {
      line = "{statement}{["", "  ", " # why", "\r"][rng.below(4)]}"
      if not line.is_empty() {
        kept = if rng.chance(0.3) { line.size } else { rng.between(1, line.size) }
        input = "{read_so_far}{line[..kept]}"
        ended = run_command("", input: "{input}\n")
        expected = if ended.exit_code == 2 { ended } else { cut_short(index + 1) }
        write_file("cut.plan", input)
        expect run_command(["-", "cut.plan"][rng.below(2)], input: input) == expected
        expect expected.stdout.is_empty()
      }

      read_so_far.add("{line}\n")
    }
  })
}

test "a change that only fits its hours between marks is told of the marks" with scenarios {
  input = """
    service a
    hours n Mon-Sun 22:00-02:00 in Asia/Kolkata
    round slots to 60 minutes
    change A from 2027-01-16T02:00Z to 2027-01-16T06:00Z stops a
    change B from 2027-01-16T03:00Z to 2027-01-16T06:00Z stops a
    """
  expected = """
    Outside the calendar:
      A breaks n
      B breaks n

    Later slots to try:
      A has no safe slot on a 60-minute mark within its hours in the next 366 days
      B from 2027-01-16T17:00Z to 2027-01-16T20:00Z

    0 collisions and 2 breaches among 2 changes and 1 service.
    """
  expect run_plan(input) == report(1, expected)
}

test "marks are named even if they're a minute apart, and weren't in the way" with scenarios {
  input = """
    service mainframe
    round slots to 1 minutes
    freeze retired from 2027-01-01T00:00Z to 9999-12-31T23:30Z
    change A from 2027-01-16T02:00Z to 2027-01-16T06:00Z stops mainframe
    """
  expected = """
    Outside the calendar:
      A breaks retired

    Later slots to try:
      A has no safe slot on a 1-minute mark before the end of the year 9999

    0 collisions and 1 breach among 1 change and 1 service.
    """
  expect run_plan(input) == report(1, expected)
}

test "applications that each name one pair get slots that keep its halves apart" with scenarios {
  input = """
    service fw-a
    service fw-b
    service app-1 needs fw-a | fw-b
    service app-2 needs fw-a | fw-b
    service app-3 needs fw-a | fw-b
    hours nights Mon-Fri 20:00-06:00 in Europe/London
    change A-1 from 2027-01-02T20:00Z to 2027-01-02T21:00Z stops fw-a
    change B-1 from 2027-01-02T22:00Z to 2027-01-02T23:00Z stops fw-b
    change A-2 from 2027-01-04T21:00Z to 2027-01-04T22:00Z stops fw-a
    change B-2 from 2027-01-04T22:00Z to 2027-01-04T23:00Z stops fw-b
    """
  expected = """
    Outside the calendar:
      A-1 breaks nights
      B-1 breaks nights

    Later slots to try:
      A-1 from 2027-01-04T20:00Z to 2027-01-04T21:00Z
      B-1 from 2027-01-04T22:00Z to 2027-01-04T23:00Z

    0 collisions and 2 breaches among 4 changes and 5 services.
    """
  expect run_plan(input) == report(1, expected)
}
