// Checks a batch of changes by itself.
//
// No collision spans two batches. A slot may, though, and then those batches are checked as one.
import ./chains { Collision }
import ./collisions
import ./plan { ChangeId }
import ./risks { Risks }
import ./slots { Suggestion }
import ./timetable { Timetable }
import ./window { Time }

// The suggestions take no account of other batches, until they've been through `settle`.
pub fn check(risks: Risks, changes: [ChangeId]) -> (List<Collision>, List<Suggestion>) {
  var findings = collisions.find(risks, changes)
  moved = findings.postponed.map(postponement => postponement.change)
  suggestions = slots.suggest(risks, moved, findings.collisions, take findings.bookings)
  (take findings.collisions, suggestions)
}

// Returns whether the batches' own suggestions can stand as they are.
pub fn are_settled(timetable: Timetable, separate: [List<Suggestion>]) -> Bool {
  for at, next in timetable.starts[1..] {
    if any_ends_after(separate[at], next) { return false }
  }

  true
}

// Given each batch's own suggestions, returns those for the whole plan.
pub fn settle(
  risks: Risks,
  timetable: Timetable,
  separate: [List<Suggestion>],
) -> List<Suggestion> {
  batches = timetable.batches
  var settled = List<Suggestion>(), first: Size = 0
  while first < batches.count() {
    var suggestions = copy separate[first], count: Size = 1
    while timetable.starts.get(first + count) is some(next) and any_ends_after(suggestions, next) {
      // Doubling keeps all the tries together within twice the cost of the last.
      count = min(2 * count, batches.count() - first)
      suggestions = check(risks, batches.between(first, first + count)).1
    }

    settled.append(suggestions)
    first += count
  }

  settled
}

fn any_ends_after(suggestions: [Suggestion], time: Time) -> Bool {
  suggestions.any(suggestion => suggestion.slot is some(slot) and slot.end > time)
}
