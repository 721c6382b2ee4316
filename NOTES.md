# Notes

## Open questions
None.

## Rules that must always hold
1. No indirect dependency is missed or made up: the closure is just what a plain graph search finds,
   even with cycles, and for a service that simply needs itself.
2. Windows overlap only if they share a moment. One that ends as another begins doesn't overlap it.
3. If changes that are each safe for a service take it down together, I'm told, however many changes
   it takes. A cycle of two or more services keeps itself up, as README.md describes.
4. There are no false alarms: each outage that's reported would happen, takes every change that's
   named, and follows the chains that are printed.
5. A suggested slot is later, is just as long, and never creates a new outage, with everything else
   that's under way then, whichever of the other suggestions I take.
6. If every change that has to move gets a slot, and I take them all, no collision or breach is left.
7. A plan with a mistake in it, such as a misspelled service, is refused and never called safe.
8. A plan in which a service is one of several alternatives for itself is never called safe.
9. Every breach of hours or a freeze is reported, and no slot ever breaks a rule that binds its change.
10. A plan with no hours, freeze, margin or rounding pays nothing for them, in its report or in time.
11. If slots are rounded, each starts on a mark, and is just as long as its planned window.
12. A plan that ends in the middle of a line never gets a report.

## Other rules
- "Safe alone" is judged for each service: a change is safe alone for a service that stays up under
  it. What one change takes down by itself is no collision.
- Every pair that collides is listed, which needs no table of all pairs. There can be exponentially
  many larger groups, so only enough are listed to cover each endangered service at each moment, and
  each change that collides with earlier ones that stay, whether or not it has a breach.
- A collision is listed even if another change stops the same service outright at that time.
- Collisions are listed by their start, and names in the order of the plan.
- Where a service is down for several reasons, its chain shows one.
- A change with a breach has to move, and makes no other change move. Of others that collide, the
  one that starts last is the one to move, or in a tie the one that's listed last.
- A slot is the earliest in which no service is endangered that depends on the change and survives
  it alone. Other changes count in both their planned windows and any slots already suggested.
  That has to hold for the margin before and after it too, and it breaks no rule that binds it.
- Other changes count without their margins. So where an outage takes three changes, a later slot
  may complete it within an earlier slot's margin.
- A rounded slot is the earliest of those that start on a mark. Its margin, the 366 days and the year
  9999 go by its rounded times, and so do the slots that are suggested after it.
- Rounding changes only the slots. Planned windows, the other sections, the last line and the exit
  code are as they'd be without it.
- Unless hours bind its change, a slot may fall at any hour. With no margin, it may begin the moment
  that another change ends. A margin keeps no distance from a freeze or the end of the hours.
- If hours bind a change, its slot may start up to 366 days of 24 hours after its planned start, and
  no later. If it has none, its line is the one about 366 days, whatever was in the way.
- Hours go by what the clocks show in each second. So if a period ends in the hour that the clocks
  repeat, it opens again when they go back. `Mon-Mon` is Monday alone.
- Every window has an end, and a slot is just as long, even for a retirement "until 9999". A slot
  never ends after the year 9999. If it would have to, the report says that there's none.
- Today's date plays no part, so changes in the past are checked like any others, and their slots
  may be in the past too.
- Names are case-sensitive single words, without `,`, `|`, `#` or control characters.
- Hours and freezes share one set of names, apart from those of services and of changes.
- Days and zones are case-sensitive, times of day have two digits each side of the colon, and a
  margin or rounding is always in `minutes`, even if it's 1.
- Lines end in LF or CR LF. A comment that goes on past any other line break, such as a bare CR, is
  refused, since an editor may show the rest as lines of the plan.
- A plan is refused at the first mistake that's found. That includes an unknown service, a name
  that's declared twice, a repeat among alternatives, stops or a rule's services, an empty window,
  and no services.
  A service that's one of its own alternatives is reported only if there's none of those, and of
  several such services, the first in the plan. A last line with no line feed is reported only if
  the plan would be accepted with one, so a cut in a word may be refused as that word's mistake.
- The report is written as it's worked out, but only after the whole plan has been read and accepted.
  It's complete only if it ends with the line that counts the collisions.
