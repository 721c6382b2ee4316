// Finds later slots for the changes that have to move.
//
// A slot endangers nothing new, so the collisions stay the same as slots are booked.
part proofs/slots

import ./accounts { complete_doubts_account_for, is_accounted_for }
import ./bookings { Bookings }
import ./chains { Collision }
import ./collisions { is_booked_as_planned }
import ./doubts
import ./meaning { Group, is_planned_at, more_take_down_no_less }
import ./plan { ChangeId }
import ./risks { Risks }
import ./rows { empty_row, lanes }
import ./safety { are_later, are_safe_at, has_slot_at, is_booked_at }
import ./search { can_join, find_slot }
import ./window { Time, Window }

// There's no slot only if it would end after the year 9999.
pub data Suggestion { change: ChangeId, slot: Window? }

// A change that has been given a slot stays booked in its planned window too. The office may then
// take any of the suggestions and leave the rest. The changes and the collisions have to be in
// order of their starts.
pub fn suggest(
  risks: Risks,
  changes: [ChangeId],
  collisions: [Collision],
  take bookings: Bookings,
) -> List<Suggestion> {
  proved require doubts.are_complete(bookings, risks.graph)
  proved require every change in changes { is_booked_as_planned(risks, bookings, change) }
  claim result.size == changes.size
    and every at, suggestion in result { suggestion.change == changes[at] }
  claim are_later(risks.plan, result)
  claim every time: Time {
    if has_all_planned(risks, bookings, time) { are_safe_at(risks.plan, result, time) }
  }

  spec planned = bookings
  var schedule = Schedule { bookings }, dangers = List<List<Window>>()
  for done, change in changes {
    invariant schedule.is_sound(risks, planned) and schedule.suggestions.size == done
    invariant every at, suggestion in schedule.suggestions { suggestion.change == changes[at] }

    lane = done % lanes
    if lane == 0 {
      dangers = collisions_in_reach(risks, changes[done..].first_items(lanes), collisions)
    }

    schedule.add(risks, change, dangers[lane].take(), proof_only(planned))
  }

  take schedule.suggestions
}

// That fails only where a slot runs into another batch.
pub spec fn has_all_planned(risks: Risks, bookings: Bookings, time: Time) -> Bool {
  every change: ChangeId {
    if is_planned_at(risks.plan, change, time) { bookings.has_change(risks.reach, change, time) }
  }
}

type Schedule { bookings: Bookings, suggestions: List<Suggestion> = [] }

// The slots so far are safe, and have been added to the bookings of the planned windows.
spec fn Schedule.is_sound(self, risks: Risks, planned: Bookings) -> Bool {
  doubts.are_complete(planned, risks.graph)
    and @bookings.extends(planned)
    and identical(@bookings.doubts, planned.doubts)
    and are_later(risks.plan, @suggestions)
    and (every time: Time {
      every change: ChangeId {
        if has_slot_at(@suggestions, change, time) {
          @bookings.has_change(risks.reach, change, time)
        }
      }
    })
    and every time: Time {
      if has_all_planned(risks, planned, time) { are_safe_at(risks.plan, @suggestions, time) }
    }
}

inline fn Schedule.add(
  edit self,
  risks: Risks,
  change: ChangeId,
  take dangers: List<Window>,
  planned: ProofOnly<Bookings>,
) {
  proved require @is_sound(risks, planned), is_booked_as_planned(risks, planned, change)
  claim @is_sound(risks, planned)
  claim @suggestions.last() is some(last)
    and last.change == change
    and @suggestions == old @suggestions + [last]

  added = Suggestion { change, slot: find_slot(risks, @bookings, change, dangers) }
  prove added.slot is none or search.is_ready(risks, @bookings, change)
  prove every time: Time {
    if has_all_planned(risks, planned, time) {
      are_safe_at(risks.plan, @suggestions + [added], time)
    }
  } by {
    stays_safe(risks, planned, self, added, time)
  }

  if added.slot is some(slot) { @bookings.cut(risks.reach.cut(change), change, slot) }
  @suggestions.push(added)
}

// Returns, for each change, the periods in which a collision endangers a service that it threatens.
simd fn collisions_in_reach(
  risks: Risks,
  changes: [ChangeId],
  collisions: [Collision],
) -> List<List<Window>> {
  threats = risks.threats(changes)
  var periods = List.filled(changes.size, List<Window>())
  for collision in collisions {
    window = collision.window
    if window.end <= risks.plan.windows[changes[0]].start { continue }
    var meeting = empty_row
    for service in collision.services { meeting = meeting.union(threats[service]) }
    while meeting.pop() is some(lane) {
      if edit periods[lane].last() is some(last) and last.end >= window.start {
        last = Window { start: last.start, end: max(last.end, window.end) }
      } else {
        periods[lane].push(window)
      }
    }
  }

  periods
}
