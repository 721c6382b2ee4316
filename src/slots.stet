// Finds later slots for the changes that have to move.
//
// A slot endangers nothing new, so the collisions stay the same as slots are booked.
import ./bookings { Bookings }
import ./chains { Collision }
import ./plan { ChangeId }
import ./risks { Risks }
import ./rows { Row, empty_row, lanes }
import ./search { find_slot }
import ./window { Window }

// There's no slot only if it would end after the year 9999.
pub data Suggestion { change: ChangeId, slot: Window? }

// A change that has been given a slot stays booked in its planned window too. The office may then
// take any of the suggestions and leave the rest. The changes and the collisions have to be in
// order of their starts.
pub fn suggest(
  risks: Risks,
  changes: [ChangeId],
  collisions: [Collision],
  take bookings: Bookings,
) -> List<Suggestion> {
  var suggestions = List<Suggestion>()
  for strip in changes.chunks(lanes) {
    var dangers = collisions_in_reach(risks, strip, collisions)
    for lane, change in strip {
      slot = find_slot(risks, bookings, change, dangers[lane].take())
      if slot is some(window) { bookings.cut(risks.reach.cut(change), change, window) }

      suggestions.push(Suggestion { change, slot })
    }
  }

  suggestions
}

// Returns, for each change, the periods in which a collision endangers a service that it threatens.
simd fn collisions_in_reach(
  risks: Risks,
  changes: [ChangeId],
  collisions: [Collision],
) -> List<List<Window>> {
  threats = risks.threats(changes)
  var periods = List.filled(changes.size, List<Window>())
  for collision in collisions {
    window = collision.window
    if window.end <= risks.plan.windows[changes[0]].start { continue }
    var meeting = empty_row
    for service in collision.services { meeting = meeting.union(threats[service]) }
    while meeting.pop() is some(lane) {
      if edit periods[lane].last() is some(last) and last.end >= window.start {
        last = Window { start: last.start, end: max(last.end, window.end) }
      } else {
        periods[lane].push(window)
      }
    }
  }

  periods
}
