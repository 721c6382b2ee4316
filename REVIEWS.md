# Reviews

## 2027-01-09, at 9046bdf: no bug found

What I tried, on the built program:
- 102,000 random plans of up to 25 changes, and 79 of up to 300, against a Python model that I
  wrote for this review. They mixed cycles, margins, every rounding, freezes, and hours in twelve
  zones as their clocks change. The collisions, chains, breaches and exit codes were right, and each
  slot was the earliest that would do. The model needs the program's zone data, 2026f: the 2025b
  data differs from it in Cuba, Morocco, Moldova and parts of Canada.
- Forty ways to write a time, odd zones, keywords as names, malformed calendar lines, and the years
  0 and 9999. CR LF, a byte order mark, UTF-16, accented names, and input that comes a byte at a time.
- A plan given twice, cut short or reached through a link, a folder, its own report, and a full disk.
- Forty large plans, with retirements, year-long outages, 3,650 freezes, pools of 1,000 hosts and a
  graph 50,000 deep. None panicked. All took under 5 s but for those in 3 below, and one with a
  550 MB report, which took 16 s.

### For the owner to decide

README.md or NOTES.md names each of these gaps. I saw each one, and each could hurt. Worst first:

1. **An export that's cut short can be called safe even when its counts match.** README.md's remedy
   is to compare the counts, but they miss a cut within the last line. This plan has a collision.
   Without its last two bytes it stops `db-1`, and gets `0 collisions among 2 changes and 4 services.`
   and exit code 0. The counts also miss a lost freeze or hours line, as rules aren't counted.
   Should a plan be able to ask for an end marker?

       service db-1
       service db-12
       service db-2
       service ledger needs db-2 | db-12
       change A from 2027-01-16T22:00Z to 2027-01-16T23:00Z stops db-2
       change B from 2027-01-16T22:00Z to 2027-01-16T23:00Z stops db-12

2. **Two plain outages exit with 0.** With `ra needs ua | rb` and `rb needs ub | ra`, stopping `ua`
   and `ub` together gets `0 collisions`, with no hint that only the cycle keeps them up. And one
   change that stops both halves of a pair is listed under "Down under one change alone", but a
   script that reads only the exit code passes it.
3. **Two of the slow kinds of plan were slower than README.md's figures.** With 100 services that
   each need any one of 2,000 hosts, and a change for each host in one window, it took 4.4 s. With
   5,000 hosts it took 45 s. With `p needs a | b` and `q needs p | c`, moving 100 changes to `c` past
   3,650 collisions of `a` and `b` took 33 s.
4. **With rounding, "no safe slot" doesn't say that the marks are why.** Take `Mon-Sun 22:00-02:00 in
   Asia/Kolkata`, `round slots to 60 minutes` and a four-hour change outside those hours. It "has no
   safe slot within its hours in the next 366 days", though 16:30Z would do on any day.
5. **Some slots can't be booked, and nothing says so.** A collision in January 2026 gets a slot in
   January 2026. A change that collides with a retirement "until 9999" gets a slot in the year 9999.

A later slot can also complete a three-change outage within an earlier slot's margin. I saw that,
but the last ticket settles it, so it needs no decision.
