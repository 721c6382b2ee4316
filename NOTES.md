# Notes

## Open questions
None.

## Rules that must always hold
1. No indirect dependency is missed or made up: the closure is just what a plain graph search finds,
   even with cycles, and for a service that simply needs itself.
2. Windows overlap only if they share a moment. One that ends as another begins doesn't overlap it.
3. If changes that are each safe for a service take it down together, I'm told, however many changes
   it takes. A cycle of two or more services keeps itself up, as README.md describes.
4. There are no false alarms: each outage that's reported would happen, takes every change that's
   named, and follows the chains that are printed.
5. A suggested slot is later, is just as long, and never creates a new outage, with everything else
   that's under way then, whichever of the other suggestions I take.
6. If every change that has to move gets a slot, and I take them all, no collision is left.
7. A plan with a mistake in it, such as a misspelled service, is refused and never called safe.
8. A plan in which a service is one of several alternatives for itself is never called safe.

## Other rules
- "Safe alone" is judged for each service: a change is safe alone for a service that stays up under
  it. What one change takes down by itself is no collision.
- Every pair that collides is listed, which needs no table of all pairs. There can be exponentially
  many larger groups, so only enough are listed to cover each endangered service at each moment, and
  each change that has to move.
- A collision is listed even if another change stops the same service outright at that time.
- Collisions are listed by their start, and names in the order of the plan.
- Where a service is down for several reasons, its chain shows one.
- The change that starts last is the one to move, or in a tie the one that's listed last.
- A slot is the earliest in which no service is endangered that depends on the change and survives
  it alone. Other changes count in both their planned windows and any slots already suggested.
- A slot may fall at any hour, and may begin the moment that another change ends.
- Every window has an end, and a slot is just as long, even for a retirement "until 9999". A slot
  never ends after the year 9999. If it would have to, the report says that there's none.
- Today's date plays no part, so changes in the past are checked like any others, and their slots
  may be in the past too.
- Names are case-sensitive single words, without `,`, `|`, `#` or control characters.
- Lines end in LF or CR LF. A comment that goes on past any other line break, such as a bare CR, is
  refused, since an editor may show the rest as lines of the plan.
- A plan is refused at the first mistake that's found. That includes an unknown service, a name
  that's declared twice, a repeat among alternatives or stops, an empty window, and no services.
  A service that's one of its own alternatives is reported only if there's no other mistake, and of
  several such services, the first in the plan.
- The report is written as it's worked out, but only after the whole plan has been read and accepted.
  It's complete only if it ends with the line that counts the collisions.
