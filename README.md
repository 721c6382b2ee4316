# collide

Two teams may each take down half of a redundant pair on the same night. Each change is safe alone,
but together they cause an outage. `collide` is a command that finds such *collisions* for a change
office, before they happen.

You give it a *plan*, which lists your services, what each one needs, and the planned changes. It
prints the services that are endangered, the chains of dependencies responsible, and a later *slot*
to try. It can also hold the changes and their slots to your calendar.

## Running it

Build the program, and give it a plan:

    stet build -o tmp/collide
    tmp/collide <<END
    service db-a
    service db-b
    service ledger needs db-a | db-b
    change CHG-1 from 2027-01-16T22:00Z to 2027-01-17T01:00Z stops db-a
    change CHG-2 from 2027-01-16T23:00Z to 2027-01-17T02:00Z stops db-b
    END

The ledger needs either database, and both are down for two hours. So it prints this report:

    Collision of CHG-1 + CHG-2 from 2027-01-16T23:00Z to 2027-01-17T01:00Z
      Endangered: ledger
      Chains:
        ledger -> db-a | db-b
        db-a (stopped by CHG-1)
        db-b (stopped by CHG-2)

    Later slots to try:
      CHG-2 from 2027-01-17T01:00Z to 2027-01-17T04:00Z

    1 collision among 2 changes and 3 services.

To read the plan from a file, name it, as in `tmp/collide examples/bank.plan`. With no file, or `-`,
the program reads standard input. It exits with 0 if all is clear, 1 for a collision or a breach of
the calendar, 2 for a plan that it can't read or refuses, and 3 if its output was lost.

Before you rely on a report, read the [warnings](#warnings).

## The plan

    service network
    service db-a
    service db-b
    service ledger needs network, db-a | db-b   # the network, and either database

    change CHG-1 from 2027-01-16T22:00Z to 2027-01-17T01:00Z stops db-a
    change CHG-2 from 2027-01-17T00:30+01:00 to 2027-01-17T03:00+01:00 stops db-b

A comma separates a service's needs, and a bar separates the alternatives for one need. A service is
down if a change stops it, or if every alternative for one of its needs is down. A change may stop
several, as in `stops db-a, network`. The time from its start to its end is its *window*.

Lines can come in any order, and dependencies may form cycles. Times are ISO 8601, in whole seconds,
and need `Z` or an offset. A `#` begins a comment if it's at the start of a line or after a space.
Anywhere else it's a mistake.

The last line has to end in a line feed, even if it's a comment or only spaces. Otherwise the plan
may have been cut short, and it's refused.

A service can't be one of several alternatives for itself, as in `service db needs db | db-a | db-b`.
That would keep db up with both databases down, so the plan is refused. A need that's only the
service itself, as in `service db needs db, db-a | db-b`, hides nothing and is accepted.

## The report

Changes *endanger* a service if they take it down together, though none of them does alone. That's
judged for each service, and it may take any number of changes. This is the report on
examples/bank.plan. Its times are in UTC, and `a -> b` means that a needs b.

    Collision of CHG-101 + CHG-102 from 2027-01-16T23:00Z to 2027-01-17T01:00Z
      Endangered: ledger, payments, fraud, mobile-app
      Chains:
        mobile-app -> payments -> ledger -> db-a | db-b
        db-a -> san-a (stopped by CHG-101)
        db-b (stopped by CHG-102)
        fraud -> payments (see above)

    Collision of CHG-201 + CHG-202 + CHG-203 from 2027-01-23T22:00Z to 2027-01-23T23:00Z
      Endangered: cards
      Chains:
        cards -> hsm-1 | hsm-2 | hsm-3
        hsm-1 (stopped by CHG-201)
        hsm-2 (stopped by CHG-202)
        hsm-3 (stopped by CHG-203)

    Later slots to try:
      CHG-102 from 2027-01-17T02:30Z to 2027-01-17T04:30Z
      CHG-203 from 2027-01-23T23:00Z to 2027-01-24T01:00Z

    Down under one change alone, and taken as planned:
      CHG-101 also takes down db-a

    2 collisions among 6 changes and 12 services.

A slot is the earliest time for its change that's later, just as long, and safe. You can take any of
the suggested slots and leave the rest, without creating a new outage. If you take them all, no
collision is left, unless the report says that a change has no safe slot.

What a change takes down alone isn't a collision, even if it stops both halves of a pair. That doesn't
affect the exit code, and it happens in whichever slot the change runs.

## The calendar

These lines are optional, and can go anywhere in a plan:

    hours nights Mon-Fri 20:00-06:00, Sat-Sun 00:00-00:00 in Europe/London
    freeze month-end from 2027-01-29T00:00Z to 2027-02-02T00:00Z for payments, cards
    margin 30 minutes

Hours and freezes are *rules*, and there may be many, all named differently. One that ends with `for`
binds each change that stops one of those services, or anything that one depends on, however
indirectly, even one alternative of several. Without `for`, it binds every change.

- A window breaks a **freeze** if they overlap. Touching is fine.
- A window breaks **hours** if any second of it is outside all their periods, as the clocks in that
  IANA zone show it. So a night is shorter when the clocks go forward, and longer when they go back.
  A period starts on one day, or on each day of a range, which may wrap, as in `Fri-Mon`. Times run
  from 00:00 to 23:59. A period includes its start but not its end, and an end that's no later than
  its start is on the next day.
- With a **margin**, of 0 to 1440 minutes, a slot also has to be safe for that long before and after,
  as if its change ran then too. Other changes count in their planned windows and in the slots that
  are listed before it, without margins. A margin may fall outside the calendar, and never makes
  planned windows collide.

A planned window that breaks a rule is a *breach*. The report lists those between the collisions and
the slots, and if the plan has any rules, its last line counts them too. After `for` is the first
service in the rule's list through which it binds the change.

    Outside the calendar:
      C2 breaks nights
      C2 breaks month-end for payments

A change with a breach has to move, so it makes no other change move, though its collisions are still
listed. A slot breaks no rule that binds its change, so no breach is left once every such change has
taken one. If any hours bind a change, its slot has to start within 366 days of the planned start.

## Rounded slots

If your booking form only takes some starts, add one line like this, anywhere in a plan:

    round slots to 15 minutes

The number is 1, 2, 3, 4, 5, 6, 10, 12, 15, 20, 30 or 60. It sets *marks* that many minutes apart,
from each whole hour in UTC, whatever zone your hours are in. A slot that would start between two
marks is put off to the next, and its end by just as much. So 01:07 to 03:27 becomes 01:15 to 03:35.

**If it wouldn't be safe there, or would break a rule, it goes on to the first mark that will do.**
Its margin counts too. So a slot may move by more than rounding it by hand would, even to another
night, and a change that only fits its hours between marks has no slot. Only marks are tried, so a
line that says there's no slot always names them, whatever was in the way:

    A has no safe slot on a 60-minute mark within its hours in the next 366 days
    A has no safe slot on a 60-minute mark before the end of the year 9999

The line changes only the slots. Planned windows aren't rounded, and may start between marks.

## Warnings

**A longer cycle keeps itself up, and can hide an outage.** Two cluster nodes that each need a
witness or the other node do survive losing the witnesses. Two routers that each need their own
uplink or the other router don't survive losing both uplinks. But the two are written alike, so the
routers are called safe too. To have their outage found, make the way through each router a service
of its own, which needs that router's uplink:

    service uplink-a
    service uplink-b
    service router-a needs uplink-a | via-b
    service router-b needs uplink-b | via-a
    service via-a needs router-a, uplink-a
    service via-b needs router-b, uplink-b

**An export that's cut between two lines can be called safe.** A plan has no end marker, and one with
no changes is accepted. So compare the counts of changes and services in the report's last line with
your export's. The counts don't show a lost `hours`, `freeze`, `margin` or `round slots` line, so
have your export put those first.

**The time zones can go out of date.** They're built into the program, from Stet's copy of IANA's
database. If a country changes its clocks' rules, build the program again with a newer Stet.

**Four kinds of plan are slow.** A large bank's year takes well under a second, but these take much
longer than their size suggests:
- A collision that takes very many changes is worked out again without each. One of 2,000 changes,
  to the hosts of 100 applications, takes 1.5 s.
- While a collision lasts, what depends on it but is down under one change alone is judged again at
  each other collision. In the bank, one that lasts a year during 5,000 others takes 5 s.
- At each collision that has taken down a change's other alternative, the search for its slot looks
  through all the later ones. Moving 100 changes past 3,650 of those takes 20 s or more.
- If a change takes alternatives from thousands of services, and what's left to each is down at
  different times, its search looks through the later changes for each. Give each of those 28,000
  services a pair of its own, behind the nightly pair and on 3,000 hosts that are changed too, and it
  takes 15 s. Give each a third alternative with its own change, and freeze the year, and it's 90 s.

## What's proved, and what's only tested

Stet's compiler proves some statements about the code that the command runs, for every possible plan.
The rest is tested, which means that it held for the plans that were tried.

### Proved

1. **No outage from changes together is missed.** In every second that changes endanger a service,
   however many it takes, a collision is found with that service and that second. So if a report
   counts no collision, nothing is ever endangered.
2. **Every breach of the calendar is found, and none is made up.** A report counts no breach just if
   there's none.
3. **No slot creates an outage,** whichever suggestions you take. A service is only down if the
   changes that stayed take it down anyway, or if one change does so alone.
4. **No slot falls in a collision** over a service that depends on its change and survives that change
   alone.
5. **Each slot is later than its planned window, and just as long.** It breaks no rule that binds its
   change, and it starts on a mark if slots are rounded.
6. **No indirect dependency is missed or made up,** even with cycles. They're just those that a plain
   search of the dependencies finds.
7. **What goes down is worked out exactly,** for each change alone and for a group of changes.
8. **Two windows overlap just if they share a second,** so those that only touch don't.
9. **No service stands in for itself.** A plan in which a service is one of several alternatives for
   itself never gets a report. So a service that has lost all the other alternatives of a need is down.

### Where the proofs stop

- They go by the plan as it's written, so **they don't cover an outage that a longer cycle hides,** as
  with the routers above.
- They begin once the plan has been read, and end with the collisions, breaches and slots that are
  found. Reading the plan and printing the report are only tested.
- They're about runs that finish. That the program never crashes or hangs is only tested.
- They take Stet's word for each zone's offsets from UTC, and that work on several cores gives the
  results that one core would.
- A few steps aren't proved, but are checked on every run. The main one picks the changes to blame
  for a service. If a check failed, the program would stop before the report's last line.

### Only tested

These are tested on cases written by hand, and against slow, plain versions on random plans:

- A plan is read as it's written, and one with a mistake is refused with the right line and words. An
  odd character or line break never makes part of a plan go unread.
- A plan that ends in the middle of a line never gets a report.
- There are no false alarms. Each collision names the right changes, its chains explain the outage,
  and every pair that collides is listed.
- The right changes are told to move, and each gets a slot if there is one. That slot is the earliest,
  and taking them all leaves no collision or breach.
- A slot is safe for its margin too, and keeps to the limit of 366 days.
- A rounded slot is at the first mark that will do, and rounding changes nothing but the slots.
- A given second is within some hours just if their zone's clocks show it so. The proofs share the
  code that works that out, so they can't catch a slip in it.
- The report prints just what was found, in the right words and order, and the exit code agrees.

### Where to find the proofs

src/meaning.stet and src/safety.stet define the words that the claims use. `stet prove --list-claims`
prints every claim, and these are the ones behind the list above:

| Item | Claims |
|-|-|
| 1 | `check` in src/batches.stet, and `write_report` |
| 2 | `Risks`, and `write_report` |
| 3 | `write_report`, and `no_choice_creates_an_outage` |
| 4 | `write_report`, and `no_slot_falls_in_a_collision` |
| 5 | `write_report` |
| 6 | `close`, and `multiply` for the vector code that applies it |
| 7 | `Reach.new`, which also covers the alternatives that a change takes away, and `Outage.apply` |
| 8 | `Window.overlaps` |
| 9 | The claim in src/main.stet, `Plan.first_stand_in` and `no_service_keeps_itself_up` |

The claim on `Needs` adds that every need has at least one alternative. These are the checks that are
made on every run:

- When src/culprits.stet finds a service safe, a proved check in src/survivors.stet confirms that.
  When it blames some changes for a service that no collision explains yet, their collision has to
  have that service at that time.
- The windows of a collision's changes overlap.
- The plan's lists agree in their sizes, each grouped list gets the items that were counted for it,
  and every batch's results arrive, in order.

## Working on it

A change has to pass `stet prove --thorough`, and then `stet test --thorough --scripts`. NOTES.md has
the rules that must always hold, and the finer ones that this page leaves out.

### How it works

1. src/parser.stet reads the plan in pieces, on all cores, and src/draft.stet joins them. If the plan
   has several mistakes, src/flaws.stet decides which it's refused for.
2. src/reach.stet finds each change's reach by Boolean matrix products in SIMD, 128 columns at a
   time. That's all that it takes down, however indirectly, and the *links* that it cuts, which are
   the alternatives that it takes from services that survive. src/breaches.stet multiplies the changes
   by the whole dependency closure (src/closure.stet, also in SIMD) to see which rules bind them.
3. src/timetable.stet divides the changes at quiet times, into batches that are checked on all
   cores. Each batch's part of the report is written as soon as its turn comes.
4. src/collisions.stet sweeps through a batch. It intersects each change's reach with those of all
   the others under way, and src/chains.stet examines the pairs that meet. The same sweep finds
   outages that take three changes or more, and src/postponements.stet chooses which changes move.
5. src/slots.stet finds their slots. It multiplies those changes by the closure to see which
   collisions each has to avoid, and src/search.stet looks for a time that's clear of those and
   of the calendar (src/obstacles.stet). Links that are cut alike are followed through time just once
   (src/twins.stet). If a slot or its margin runs into a later batch, src/batches.stet checks
   those batches again as one.
6. src/report.stet writes the report's sections in order, in the words of src/wording.stet.

### The tests

A module's tests are beside it, and those in src/command/ run the whole command. src/random_plans.tests
draws plans of up to 640 services. The program's answers are compared with the model in src/model.tests,
and its reports byte for byte with the plain version's in src/plain/. Those and test/judge.py repeat
the program's work on purpose, so keep them apart from it.

The scripts in test/ run large plans through the real vector instructions and on real cores, each
within a limit on processor time. They also check that a large plan is refused at the right line.
test/judge.py works from the plan alone. It checks every collision, chain and slot in a bank's year and
in six more crowded banks, and that no collision is missing, but not that a slot is the earliest. It
also checks the breaches and slots of a bank with a calendar by Python's own time zones, with and
without rounding, but not their margins.

### Speed

`python3 bench/bank.py` prints a large bank's year, with 28,000 services, 40,000 changes and 1,853
collisions. On four cores that takes about 10 ms and 17 MB, or 45 ms and 60 MB if it's packed into
four nights. Ten times the services and changes take 160 ms and 120 MB. A plan with no quiet times
is one batch, which is swept on one core. Memory grows with the plan, with what each change reaches,
and with the links cut and the collisions found in a batch.

With the calendar above, and a freeze each month, that year takes under 0.1 s. It takes 0.5 s if all
40,000 changes have to move, and 1 to 3 s with thousands of rules. Slots that run into later batches
are found on one core, so moving 330,000 changes of the larger bank past one freeze takes 20 s.

Many services may name the same pair. With 28,000 of them, and both halves changed nightly for a year,
the slots take about 1 s and 450 MB. It's 3 s and 800 MB if they collide every night, which makes a
report of 370 MB.
