// Finds later slots for the changes that have to move.
//
// A slot endangers nothing new, so the collisions stay the same as slots are booked.
part proofs/slots

import ./accounts { complete_doubts_account_for, is_accounted_for }
import ./bookings { SlotBook, WindowBook }
import ./breaches { has_hours }
import ./chains { Collision }
import ./collisions { is_booked_as_planned }
import ./dangers { search_start }
import ./doubts
import ./graph { LinkId }
import ./ledger { is_reported }
import ./meaning { Group, is_planned_at }
import ./movers { Mover, Movers }
import ./plan { ChangeId, ServiceId }
import ./risks { Risks }
import ./safety { are_allowed, are_safe_at, has_slot_at, is_booked_at, is_calm_for }
import ./search { can_join, find_slot }
import ./sets { IdSet }
import ./window { Time, Window }

// There's no slot only if it would end after the year 9999, or start too late for a change that
// has hours to keep.
pub data Suggestion { change: ChangeId, slot: Window?, has_hours: Bool }

// A change that has been given a slot stays booked in its planned window too. The office may then
// take any of the suggestions and leave the rest. This is quickest if the changes and the
// collisions are in order of their starts.
pub fn suggest(
  risks: Risks,
  changes: [ChangeId],
  collisions: [Collision],
  take book: WindowBook,
) -> List<Suggestion> {
  proved require doubts.are_complete(book, risks.graph)
  proved require every change in changes { is_booked_as_planned(risks, book.bookings, change) }
  claim result.size == changes.size
    and every at, suggestion in result { suggestion.change == changes[at] }
  claim are_allowed(risks.plan, result)
  claim every time: Time {
    if Survey { book, collisions }.is_whole_at(risks, time) {
      are_safe_at(risks.plan, result, time)
    }
  }

  spec planned = Survey { book, collisions }
  var schedule = Schedule { book: SlotBook(book) }, movers = Movers(changes, collisions)

  // Twins are only of use from the first change that cuts many links. The later they're compared
  // from, the more of them there are.
  first_wide = changes.find_where(change => cuts_many(risks, change)) else changes.size
  schedule.add_until(risks, edit movers, first_wide, proof_only(planned))
  if first_wide < changes.size {
    schedule.merge_twins(risks, changes[first_wide..], proof_only(planned))
    schedule.add_until(risks, edit movers, changes.size, proof_only(planned))
  }

  take schedule.suggestions
}

// What a sweep has found out about the planned windows of its batch.
pub spec data Survey { book: WindowBook, collisions: List<Collision> }

// It has all that the whole plan has for this time, as it does until the next batch starts.
pub spec fn Survey.is_whole_at(self, risks: Risks, time: Time) -> Bool {
  (every change: ChangeId {
    if is_planned_at(risks.plan, change, time) {
      @book.bookings.has_change(risks.reach, change, time)
    }
  })
    and every group: Group {
      every service: ServiceId {
        if group.is_under_way(risks.plan, time) and group.endangers(risks.plan, service) {
          is_reported(@collisions, service, time)
        }
      }
    }
}

type Schedule { book: SlotBook, suggestions: List<Suggestion> = [] }

spec fn Schedule.goes_back_to(self, risks: Risks, change: ChangeId) -> Bool {
  every time: Time {
    if is_planned_at(risks.plan, change, time) { @book.bookings.since <= time }
  }
}

// The slots so far are safe, and have been added to the bookings of the planned windows.
spec fn Schedule.is_sound(self, risks: Risks, planned: Survey) -> Bool {
  doubts.are_complete(planned.book, risks.graph)
    and @book.bookings.extends(planned.book.bookings)
    and identical(@book.bookings.doubts, planned.book.bookings.doubts)
    and are_allowed(risks.plan, @suggestions)
    and (every time: Time {
      every change: ChangeId {
        if @book.bookings.since <= time and has_slot_at(@suggestions, change, time) {
          @book.bookings.has_change(risks.reach, change, time)
        }
      }
    })
    and every time: Time {
      if planned.is_whole_at(risks, time) { are_safe_at(risks.plan, @suggestions, time) }
    }
}

// The suggestions are for the movers that have had their turn, and the others can still have it.
spec fn Schedule.keeps_up_with(self, risks: Risks, movers: Movers, planned: Survey) -> Bool {
  movers.are_ready(risks.plan)
    and movers.collisions == planned.collisions
    and @suggestions.size == movers.done <= movers.changes.size
    and (every at, suggestion in @suggestions { suggestion.change == movers.changes[at] })
    and every at in movers.done..movers.changes.size {
      is_booked_as_planned(risks, planned.book.bookings, movers.changes[at])
        and @goes_back_to(risks, movers.changes[at])
    }
}

// Each slot is booked before the next is looked for.
fn Schedule.add_until(
  edit self,
  risks: Risks,
  edit movers: Movers,
  end: Size,
  planned: ProofOnly<Survey>,
) {
  require movers.done <= end <= movers.changes.size
  proved require @is_sound(risks, planned), @keeps_up_with(risks, movers, planned)
  claim @is_sound(risks, planned) and @keeps_up_with(risks, movers, planned)
  claim movers.done == end and movers.changes == old movers.changes

  while movers.done < end {
    invariant @is_sound(risks, planned) and @keeps_up_with(risks, movers, planned)

    @add(risks, movers.next(risks), planned)
  }
}

inline fn Schedule.add(edit self, risks: Risks, take mover: Mover, planned: ProofOnly<Survey>) {
  proved require @is_sound(risks, planned), @goes_back_to(risks, mover.change)
  proved require is_booked_as_planned(risks, planned.book.bookings, mover.change)
  proved require mover.is_briefed(risks.plan, planned.collisions)
  claim @is_sound(risks, planned) and @book.bookings.since == old @book.bookings.since
  claim @suggestions.last() is some(last)
    and last.change == mover.change
    and @suggestions == old @suggestions + [last]

  Mover { change, bindings, dangers } = take mover
  found = find_slot(risks, @book.bookings, change, bindings, dangers)
  added = Suggestion { change, slot: found, has_hours: has_hours(risks.plan, bindings) }
  prove added.slot is none or search.is_ready(risks, @book.bookings, change)
  prove every time: Time {
    if planned.is_whole_at(risks, time) { are_safe_at(risks.plan, @suggestions + [added], time) }
  } by {
    stays_safe(risks, planned, self, added, time)
  }

  if added.slot is some(slot) { @book.add(risks.reach.cut(change), change, slot) }
  @suggestions.push(added)
}

// Merges twins for the changes that are still to get a slot, as far back as their searches go.
fn Schedule.merge_twins(edit self, risks: Risks, changes: [ChangeId], planned: ProofOnly<Survey>) {
  proved require @is_sound(risks, planned)
  proved require every change in changes { @goes_back_to(risks, change) }
  claim @is_sound(risks, planned) and @suggestions == old @suggestions
  claim every change in changes { @goes_back_to(risks, change) }

  since = search_start(risks.plan, changes)
  @book.merge_twins(risks.graph, links_at_stake(risks, changes), since)
}

// For a change that cuts fewer links than this, looking for twins costs more than it saves.
const many_links = 16

fn cuts_many(risks: Risks, change: ChangeId) -> Bool { risks.reach.cut(change).size >= many_links }

// Returns all the links of each need that's cut by one of these changes that cuts many.
fn links_at_stake(risks: Risks, changes: [ChangeId]) -> List<LinkId> {
  var listed = IdSet(risks.graph.links.size), links = List<LinkId>()
  for change in changes.filter(change => cuts_many(risks, change)) {
    for link in risks.reach.cut(change) {
      if listed.has(link) { continue }
      for other in risks.graph.links[link].first..risks.graph.links[link].end {
        listed.add(other)
        links.push(other)
      }
    }
  }

  links
}
