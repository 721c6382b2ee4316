# Notes

## Open questions
- **What is "safe alone"?** SPEC.md doesn't say which services matter to customers, so it's judged
  for each service: a change is safe alone for a service if that service stays up under it. What a
  change takes down by itself counts as planned, and moves with it to a suggested slot.
- **Can a cycle keep itself up?** Here it can. If a needs b or x, and b needs a, then losing x stops
  neither. That suits running peers, but would miss an outage if b only forwards to a.
- **When may a slot be?** SPEC.md gives no working hours, freezes or margins. So a slot may begin
  the moment that another change ends, and may fall in the daytime.

## Rules that must always hold
1. No indirect dependency is missed or made up: the closure is just what a plain graph search finds,
   even with cycles.
2. Windows overlap only if they share a moment. One that ends as another begins doesn't overlap it.
3. If changes that are each safe for a service take it down together, I'm told, however many changes
   it takes.
4. There are no false alarms: each outage that's reported would happen, takes every change that's
   named, and follows the chains that are printed.
5. A suggested slot is later, is just as long, and never creates a new outage, with everything else
   that's under way then, whichever of the other suggestions I take.
6. If I take all of the suggestions, no collision is left.
7. A plan with a mistake in it, such as a misspelled service, is refused and never called safe.
