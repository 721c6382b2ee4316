// What the command says about plans with no calendar.
import server/scenarios { CommandResult }
import ./helpers { ledger, one_night, report, run_plan }

fn lost_database(first_half: Str) -> CommandResult {
  expected = """
    Collision of C1 + C2 from 2027-01-16T23:00Z to 2027-01-17T01:00Z
      Endangered: db
      Chains:
        db -> {first_half} | db-b
        {first_half} (stopped by C1)
        db-b (stopped by C2)

    Later slots to try:
      C2 from 2027-01-17T01:00Z to 2027-01-17T04:00Z

    1 collision among 2 changes and 3 services.
    """
  report(1, expected)
}

test "the halves of a pair may be changed back to back" with scenarios {
  input = """
    service a
    service b
    service db needs a | b
    change first from 2027-01-16T22:00Z to 2027-01-16T23:00Z stops a
    change second from 2027-01-16T18:00-05:00 to 2027-01-16T19:00-05:00 stops b
    """
  expect run_plan(input) == report(0, "0 collisions among 2 changes and 3 services.")
}

test "three changes collide though their times are written with different offsets" with scenarios {
  input = """
    service hsm-1
    service hsm-2
    service hsm-3
    service cards needs hsm-1 | hsm-2 | hsm-3
    service atm needs cards
    change H1 from 2027-01-23T20:00Z to 2027-01-23T23:00Z stops hsm-1
    change H2 from 2027-01-23T22:00+01:00 to 2027-01-24T01:00+01:00 stops hsm-2
    change H3 from 2027-01-23T17:00-05:00 to 2027-01-23T19:00-05:00 stops hsm-3
    """
  expected = """
    Collision of H1 + H2 + H3 from 2027-01-23T22:00Z to 2027-01-23T23:00Z
      Endangered: cards, atm
      Chains:
        atm -> cards -> hsm-1 | hsm-2 | hsm-3
        hsm-1 (stopped by H1)
        hsm-2 (stopped by H2)
        hsm-3 (stopped by H3)

    Later slots to try:
      H3 from 2027-01-23T23:00Z to 2027-01-24T01:00Z

    1 collision among 3 changes and 5 services.
    """
  expect run_plan(input) == report(1, expected)
}

test "a change that stops a service outright doesn't hide a collision over it" with scenarios {
  input = """
    {ledger}
    change L from 2027-01-16T21:00Z to 2027-01-17T03:00Z stops ledger
    change A from 2027-01-16T22:00Z to 2027-01-17T00:00Z stops db-a
    change B from 2027-01-16T22:00Z to 2027-01-16T23:00Z stops db-b
    """
  expected = """
    Collision of A + B from 2027-01-16T22:00Z to 2027-01-16T23:00Z
      Endangered: ledger
      Chains:
        ledger -> db-a | db-b
        db-a (stopped by A)
        db-b (stopped by B)

    Later slots to try:
      B from 2027-01-17T00:00Z to 2027-01-17T01:00Z

    1 collision among 3 changes and 3 services.
    """
  expect run_plan(input) == report(1, expected)
}

test "one change that stops both halves of a pair is no collision" with scenarios {
  input = """
    \u{feff}{ledger}
    service café needs ledger
    change BOTH from 2027-01-16T22:00Z to 2027-01-17T01:00Z stops db-b, db-a
    change ONE from 2027-01-16T23:00Z to 2027-01-17T02:00Z stops db-a
    """
  expected = """
    Down under one change alone, and taken as planned:
      BOTH also takes down ledger, café

    0 collisions among 2 changes and 4 services.
    """
  expect run_plan(input) == report(0, expected)
}

test "a need that's only the service itself is accepted, and hides nothing" with scenarios {
  services = "service db-a\nservice db-b\nservice db needs db, db-a | db-b"
  expect run_plan(one_night(services, "db-a", "db-b")) == lost_database("db-a")
}

test "an alternative whose name differs only in case is another service" with scenarios {
  services = "service DB\nservice db-b\nservice db needs DB | db-b"
  expect run_plan(one_night(services, "DB", "db-b")) == lost_database("DB")
}

// README.md gives this limit, and the next test's way round it.
test "two nodes that each need a witness or the other keep each other up" with scenarios {
  services = """
    service witness-a
    service witness-b
    service node-a needs witness-a | node-b
    service node-b needs witness-b | node-a
    """
  expect run_plan(one_night(services, "witness-a", "witness-b"))
    == report(0, "0 collisions among 2 changes and 4 services.")
}

test "two routers that each need an uplink or the way through the other lose both" with scenarios {
  services = """
    service uplink-a
    service uplink-b
    service router-a needs uplink-a | via-b
    service router-b needs uplink-b | via-a
    service via-a needs router-a, uplink-a
    service via-b needs router-b, uplink-b
    """
  expected = """
    Collision of C1 + C2 from 2027-01-16T23:00Z to 2027-01-17T01:00Z
      Endangered: router-a, router-b
      Chains:
        router-a -> uplink-a | via-b
        uplink-a (stopped by C1)
        via-b -> uplink-b (stopped by C2)
        router-b -> uplink-b | via-a
        via-a -> uplink-a (see above)

    Later slots to try:
      C2 from 2027-01-17T01:00Z to 2027-01-17T04:00Z

    Down under one change alone, and taken as planned:
      C1 also takes down via-a
      C2 also takes down via-b

    1 collision among 2 changes and 6 services.
    """
  expect run_plan(one_night(services, "uplink-a", "uplink-b")) == report(1, expected)
}
