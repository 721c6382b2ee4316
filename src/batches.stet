// Divides a plan's changes at quiet times, so that each batch can be checked by itself.
//
// No collision spans two batches. A slot may, though, and then those batches are checked as one.
import ./chains { Collision }
import ./collisions
import ./risks { Risks }
import ./slots { Suggestion }
import ./window { Time, first_time }

// A range of the changes, when they're in order of their starts.
pub data Batch { first: Size, end: Size }

// The last batch may have fewer than `least_size` changes.
pub fn divide(risks: Risks, least_size: Size) -> List<Batch> {
  var batches = List<Batch>(), first: Size = 0, busy_until: Time = first_time, longest = 0
  for at, change in risks.changes_by_start {
    window = risks.plan.windows[change]

    // A gap that has room for any of the batch's changes is likely to hold all of its slots.
    if at - first >= max(least_size, 1) and window.start - busy_until >= longest {
      batches.push(Batch { first, end: at })
      (first, longest) = (at, 0)
    }

    busy_until = max(busy_until, window.end)
    longest = max(longest, window.end - window.start)
  }

  if first < risks.changes_by_start.size {
    batches.push(Batch { first, end: risks.changes_by_start.size })
  }

  batches
}

// The suggestions take no account of other batches, until they've been through `settle`.
pub fn check(risks: Risks, batch: Batch) -> (List<Collision>, List<Suggestion>) {
  var findings = collisions.find(risks, risks.changes_by_start[batch.first..batch.end])
  moved = findings.postponed.map(postponement => postponement.change)
  suggestions = slots.suggest(risks, moved, findings.collisions, take findings.bookings)
  (take findings.collisions, suggestions)
}

// Given each batch's own suggestions, returns those for the whole plan.
pub fn settle(risks: Risks, batches: [Batch], separate: [List<Suggestion>]) -> List<Suggestion> {
  var settled = List<Suggestion>(), first: Size = 0
  while first < batches.size {
    var suggestions = copy separate[first], count: Size = 1
    while batches.get(first + count) is some(next) and runs_into(risks, suggestions, next) {
      // Doubling keeps all the tries together within twice the cost of the last.
      count = min(2 * count, batches.size - first)
      joined = Batch { first: batches[first].first, end: batches[first + count - 1].end }
      suggestions = check(risks, joined).1
    }

    settled.append(suggestions)
    first += count
  }

  settled
}

fn runs_into(risks: Risks, suggestions: [Suggestion], batch: Batch) -> Bool {
  start = risks.plan.windows[risks.changes_by_start[batch.first]].start
  suggestions.any(suggestion => suggestion.slot is some(slot) and slot.end > start)
}
