# collide

Finds planned changes that are safe alone but cause an outage together, as when two teams each take
down half of a redundant pair on the same night. It prints the endangered services, the dependency
chains responsible and a later slot to try.

    stet build -o tmp/collide
    tmp/collide examples/bank.plan

With no file, or `-`, it reads standard input. It exits with 0 if nothing collides, 1 for a
collision, 2 for a plan that it can't read or refuses, and 3 if its output was lost.

## The plan

    service network
    service db-a
    service db-b
    service ledger needs network, db-a | db-b   # the network, and either database

    change CHG-1 from 2027-01-16T22:00Z to 2027-01-17T01:00Z stops db-a
    change CHG-2 from 2027-01-17T00:30+01:00 to 2027-01-17T03:00+01:00 stops db-b

A service is down if a change stops it, or if every alternative for one of its needs is down. A
change may stop several, as in `stops db-a, network`. Lines can come in any order, and dependencies
may form cycles. Times are ISO 8601, in whole seconds, and need `Z` or an offset.

## The report

This is the report on examples/bank.plan. Its times are in UTC, and `a -> b` means that a needs b.

    Collision of CHG-101 + CHG-102 from 2027-01-16T23:00Z to 2027-01-17T01:00Z
      Endangered: ledger, payments, fraud, mobile-app
      Chains:
        mobile-app -> payments -> ledger -> db-a | db-b
        db-a -> san-a (stopped by CHG-101)
        db-b (stopped by CHG-102)
        fraud -> payments (see above)

    Collision of CHG-201 + CHG-202 + CHG-203 from 2027-01-23T22:00Z to 2027-01-23T23:00Z
      Endangered: cards
      Chains:
        cards -> hsm-1 | hsm-2 | hsm-3
        hsm-1 (stopped by CHG-201)
        hsm-2 (stopped by CHG-202)
        hsm-3 (stopped by CHG-203)

    Later slots to try:
      CHG-102 from 2027-01-17T02:30Z to 2027-01-17T04:30Z
      CHG-203 from 2027-01-23T23:00Z to 2027-01-24T01:00Z

    Down under one change alone, and taken as planned:
      CHG-101 also takes down db-a

    2 collisions among 6 changes and 12 services.

You can take any of the suggested slots and leave the rest, without creating a new outage. If you
take them all, no collision is left. What a change takes down alone isn't a collision: it doesn't
affect the exit code, and it happens in whichever slot the change runs.

## How it works

1. src/matrix.stet closes the dependency matrix by Boolean products, in SIMD and on all cores.
2. src/risks.stet gets each change's reach from the closure, and intersects the reach of every pair
   by one more product.
3. src/collisions.stet applies the pairs that intersect and overlap, and then sweeps through time
   for outages that take three changes or more.
4. src/postponements.stet chooses which changes move, and src/slots.stet finds their slots.

On four cores, 20,000 services and 5,000 changes over 90 nights take about 0.5 s and 230 MB, or 3 s
if they're packed into four nights. Memory grows with the square of the number of services: 50,000
of them, with 20,000 changes, take 7 s and 1.6 GB.

## What's proved, and what's tested

Proved, for every input:
- Two windows overlap just if they share a second, so those that only touch don't.
- The search for a slot only gives one that starts later than the planned window and is just as
  long. Every second of it passes the outage check, with all of the bookings that the search was
  given for that second. The check itself, and gathering the bookings, are only tested.

Only tested, against plain models on random inputs and on cases written by hand:
- The closure equals a plain graph search, even with cycles.
- No endangered service or colliding pair is missed, there are no false alarms, and the chains are
  enough to explain each outage.
- No choice of suggestions creates a new outage, and taking them all leaves no collision.

Reading the plan and wording the report are tested on examples. test/large.sh runs a plan of 20,000
services, whose answer is known, through the real vector instructions.
