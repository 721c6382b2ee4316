# Notes

## Rules that must always hold
1. No indirect dependency is missed or made up: the closure is just what a plain graph search finds,
   even with cycles, and for a service that simply needs itself.
2. Windows overlap only if they share a moment. One that ends as another begins doesn't overlap it.
3. Every breach of hours or a freeze is reported. So is every service that changes take down together
   though each is safe for it alone, however many changes it takes. A cycle of two or more services
   keeps itself up, as README.md describes.
4. There are no false alarms: each outage that's reported would happen, takes every change that's
   named, and follows the chains that are printed.
5. A suggested slot is later than its planned window and just as long, breaks no rule that binds its
   change, and starts on a mark if slots are rounded. It never creates a new outage, with everything
   else that's under way then, whichever of the other suggestions are taken.
6. If every change that has to move gets a slot, and all are taken, no collision or breach is left.
7. A plan with a mistake in it is refused, and never gets a report. That includes a misspelled
   service, a service that's one of several alternatives for itself, and a plan that ends in the
   middle of a line.

## Other rules

### Reading a plan
- Names are case-sensitive single words, without `,`, `|`, `#` or control characters. Hours and
  freezes share one set of names, apart from those of services and of changes.
- Days and zones are case-sensitive, times of day have two digits each side of the colon, and a
  margin or rounding is always in `minutes`, even if it's 1.
- A plan is UTF-8, and may begin with a byte order mark. Lines end in LF or CR LF. A comment that goes
  on past any other line break, such as a bare CR, is refused, since an editor may show the rest as
  lines of the plan.
- These are mistakes too: a name that's declared twice, a repeat among alternatives, stops or a rule's
  services, an empty window, a second margin or rounding, and a plan with no services.
- A refusal gives one mistake. It's the earliest in the plan of the first kind here: text that isn't
  UTF-8, a comment that hides a line, a service declared with a bad or repeated name, any other
  mistake in a line, a service that's one of its own alternatives, no services, and a last line with
  no line feed. So a cut in a word may be refused as that word's mistake.

### Collisions
- Every pair that collides is listed. There can be exponentially many larger groups, so only enough
  are listed to cover each endangered service at each moment, and each change that collides with
  earlier ones that stay, whether or not it has a breach.
- A collision is listed even if another change stops the same service outright at that time.
- Collisions are listed by their start, and names in the order of the plan. Where a service is down
  for several reasons, its chain shows one.
- The report is written as it's worked out, but only after the whole plan has been read and accepted.
  It's complete only if it ends with the line that counts the collisions.

### Slots and the calendar
- Of changes that collide and have no breach, the one that starts last is the one to move, or in a
  tie the one that's listed last.
- A time is safe for a slot if no service is endangered then that depends on the change and survives
  it alone. Other changes count in both their planned windows and any slots already suggested, but
  without their margins. So where an outage takes three changes, a later slot may complete it within
  an earlier slot's margin.
- Unless hours bind its change, a slot may fall at any hour. With no margin, it may begin the moment
  that another change ends.
- Every window has an end, and a slot is just as long, even for a retirement "until 9999". A slot
  never ends after the year 9999. If it would have to, the report says that there's none.
- The 366 days within which a change with hours has to start are of 24 hours each. If such a change
  has no slot, its line is the one about 366 days, whatever was in the way.
- A rounded slot's margin, the 366 days and the year 9999 go by its rounded times, and so do the slots
  that are suggested after it.
- If a period of hours ends in the hour that the clocks repeat, it opens again when they go back.
  `Mon-Mon` is Monday alone.
- Today's date plays no part, so changes in the past are checked like any others, and their slots
  may be in the past too.
