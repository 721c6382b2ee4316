# Reviews

## 2027-01-09, at 9046bdf: no bug found

What I tried, on the built program:
- 102,000 random plans of up to 25 changes, and 79 of up to 300, against a Python model that I
  wrote for this review. They mixed cycles, margins, every rounding, freezes, and hours in twelve
  zones as their clocks change. The collisions, chains, breaches and exit codes were right, and each
  slot was the earliest that would do. The model needs the program's zone data, 2026f: the 2025b
  data differs from it in Cuba, Morocco, Moldova and parts of Canada.
- Forty ways to write a time, odd zones, keywords as names, malformed calendar lines, and the years
  0 and 9999. CR LF, a byte order mark, UTF-16, accented names, and input that comes a byte at a time.
- A plan given twice, cut short or reached through a link, a folder, its own report, and a full disk.
- Forty large plans, with retirements, year-long outages, 3,650 freezes, pools of 1,000 hosts and a
  graph 50,000 deep. None panicked. All took under 5 s but for those in 3 below, and one with a
  550 MB report, which took 16 s.

### For the owner to decide

README.md or NOTES.md names each of these gaps. I saw each one, and each could hurt. Worst first:

1. **An export that's cut short can be called safe even when its counts match.** README.md's remedy
   is to compare the counts, but they miss a cut within the last line. This plan has a collision.
   Without its last two bytes it stops `db-1`, and gets `0 collisions among 2 changes and 4 services.`
   and exit code 0. The counts also miss a lost freeze or hours line, as rules aren't counted.
   Should a plan be able to ask for an end marker?

       service db-1
       service db-12
       service db-2
       service ledger needs db-2 | db-12
       change A from 2027-01-16T22:00Z to 2027-01-16T23:00Z stops db-2
       change B from 2027-01-16T22:00Z to 2027-01-16T23:00Z stops db-12

2. **Two plain outages exit with 0.** With `ra needs ua | rb` and `rb needs ub | ra`, stopping `ua`
   and `ub` together gets `0 collisions`, with no hint that only the cycle keeps them up. And one
   change that stops both halves of a pair is listed under "Down under one change alone", but a
   script that reads only the exit code passes it.
3. **Two of the slow kinds of plan were slower than README.md's figures.** With 100 services that
   each need any one of 2,000 hosts, and a change for each host in one window, it took 4.4 s. With
   5,000 hosts it took 45 s. With `p needs a | b` and `q needs p | c`, moving 100 changes to `c` past
   3,650 collisions of `a` and `b` took 33 s.
4. **With rounding, "no safe slot" doesn't say that the marks are why.** Take `Mon-Sun 22:00-02:00 in
   Asia/Kolkata`, `round slots to 60 minutes` and a four-hour change outside those hours. It "has no
   safe slot within its hours in the next 366 days", though 16:30Z would do on any day.
5. **Some slots can't be booked, and nothing says so.** A collision in January 2026 gets a slot in
   January 2026. A change that collides with a retirement "until 9999" gets a slot in the year 9999.

A later slot can also complete a three-change outage within an earlier slot's margin. I saw that,
but the last ticket settles it, so it needs no decision.

## 2027-01-09, at 077014d: one bug, of speed

### Bug: slots take minutes when many services each name the same redundant pair

This plan has 28,000 applications behind two firewalls, which are changed in turn on most nights:

    awk 'BEGIN {
      print "service fw-a\nservice fw-b"
      print "hours nights Mon-Fri 20:00-06:00 in Europe/London"
      for (a = 0; a < 28000; a++) print "service app-" a " needs fw-a | fw-b"
      for (n = 0; n < 336; n++) {
        day = sprintf("2027-%02d-%02dT", 1 + int(n / 28), 1 + n % 28)
        print "change A-" n " from " day "20:00Z to " day "21:00Z stops fw-a"
        print "change B-" n " from " day "22:00Z to " day "23:00Z stops fw-b"
      }
    }' > plan

**The right answer** is a 13 KB report, with 192 breaches and their slots, within seconds. The plan
has as many services as README.md's bank, and 672 changes to its 40,000, and README.md gives that bank
0.5 s when every change has to move. It writes its needs as README.md's first example does. It has
no collision, so it's none of the three kinds of plan that README.md calls slow.

**The program** printed the right report, but took **109 s and 890 MB** on an idle machine with four
cores. With `service fw needs fw-a | fw-b`, and each application needing `fw`, it prints the same
breaches and slots in 0.01 s and 13 MB. Other forms of the same plan:

| Plan | Changes that move | Time |
|-|-|-|
| without the hours | 0 | 0.2 s |
| with a freeze for January 2027 in place of the hours | 56 | 70 s |
| without the hours, and each `B` starting at 20:30, so that it collides | 336 | 204 s, or 1 s with `fw` |
| with 10,000 applications | 192 | 16 s |

It shows in the bank's year too (`--nights 364 --hours-apart 24`, with hours, a freeze and a margin).
With `fw-a | fw-b` added to its hosts, arrays and applications' services, and those two changed
nightly, it took 6 s, or 12 s with one retirement "until 9999". With `fw`, both take about 0.1 s.

### What else I tried, and found nothing in

- 1,290 random banks of up to 4,000 changes, with calendars, margins and rounding, and 740,000 slots
  in all. Each report stayed the same on one core, with up to 400,000 idle services added to change
  the batches, with its kinds of line interleaved and respaced, and with long accented names. Those
  without hours were also moved back 400 years. Where every change that had to move got a slot, taking
  them all cleared the plan. A mistake put at a random line was always refused at that line.
- Pipes that don't block, stopping and resuming the program, closed input or output, output that hits
  a size limit, a report added to its own plan, odd arguments, and lines of only Unicode spaces.
- A plan replaced while it was read, 100 times by renaming and 100 by rewriting. Each run gave the
  right report or was refused. A rewrite can still be read cut short, which is gap 1 above.
- Other large shapes: rings, ladders, grids, waves of 100 hosts, the core switches changed 700 times,
  and 40,000 changes to one pair. Each took under 5 s.

The five gaps above are still for the owner to decide. I have none to add.

Since then, the owner has settled gaps 1 and 4, as README.md describes, and this bug has been fixed.
