// Finds later slots for the changes that have to move.
//
// A time is dangerous for a change if a service that it threatens would be endangered then. Either
// a collision already endangers that service, or the change would cut the last alternative of a
// need. A slot endangers nothing new, so the collisions stay the same as slots are booked.
import ./bookings { Bookings }
import ./chains { Collision }
import ./culprits
import ./graph { LinkId }
import ./periods { are_latest_first, shared_periods }
import ./plan { ChangeId, ServiceId }
import ./risks { Risks }
import ./rows { Row, empty_row, lanes }
import ./window { Time, Window, last_time }

// There's no slot only if it would end after the year 9999.
pub data Suggestion { change: ChangeId, slot: Window? }

// A change that has been given a slot stays booked in its planned window too. The office may then
// take any of the suggestions and leave the rest. The changes and the collisions have to be in
// order of their starts.
pub fn suggest(
  risks: Risks,
  changes: [ChangeId],
  collisions: [Collision],
  take bookings: Bookings,
) -> List<Suggestion> {
  var suggestions = List<Suggestion>()
  for strip in changes.chunks(lanes) {
    var dangers = collisions_in_reach(risks, strip, collisions)
    for lane, change in strip {
      slot = find_slot(risks, bookings, change, dangers[lane].take())
      if slot is some(window) { bookings.cut(risks.reach.cut(change), change, window) }

      suggestions.push(Suggestion { change, slot })
    }
  }

  suggestions
}

// Returns, for each change, the periods in which a collision endangers a service that it threatens.
simd fn collisions_in_reach(
  risks: Risks,
  changes: [ChangeId],
  collisions: [Collision],
) -> List<List<Window>> {
  threats = risks.threats(changes)
  var periods = List.filled(changes.size, List<Window>())
  for collision in collisions {
    window = collision.window
    if window.end <= risks.plan.windows[changes[0]].start { continue }
    var meeting = empty_row
    for service in collision.services { meeting = meeting.union(threats[service]) }
    while meeting.pop() is some(lane) {
      if edit periods[lane].last() is some(last) and last.end >= window.start {
        last = Window { start: last.start, end: max(last.end, window.end) }
      } else {
        periods[lane].push(window)
      }
    }
  }

  periods
}

fn find_slot(
  risks: Risks,
  bookings: Bookings,
  change: ChangeId,
  take known_dangers: List<Window>,
) -> Window? {
  planned = risks.plan.windows[change]
  var dangers = known_dangers, doubted = List<LinkId>()
  for link in risks.reach.cut(change) {
    if not bookings.may_fail(risks.graph, link, planned.start) { continue }
    left = risks.links_left(change, link)
    var all_cut = bookings.cut_periods(left[0], planned.start)
    for other in left[1..] {
      invariant are_latest_first(all_cut)

      all_cut = shared_periods(all_cut, bookings.cut_periods(other, planned.start))
    }

    dangers.extend(all_cut)
    doubted.extend(left)
  }

  loop {
    dangers.sort_by(danger => danger.start)
    slot = try earliest_slot(planned, dangers)
    danger = hidden_danger(risks, bookings, change, doubted, slot) else return slot
    dangers.push(danger)
  }
}

// This takes two passes if the dangers are in order of their starts.
fn earliest_slot(planned: Window, dangers: [Window]) -> Window? {
  claim if result is some(slot) {
    slot.start > planned.start and slot.end - slot.start == planned.end - planned.start
  }

  claim if result is some(slot) {
    every danger in dangers { not danger.overlaps(slot) }
  }

  var slot = try planned.moved_to(planned.start + 1)
  loop {
    tried = slot.start
    for danger in dangers {
      // The slot only moves later, so if it hasn't moved, it's clear of all that were looked at.
      invariant slot.start >= tried

      if danger.overlaps(slot) { slot = try planned.moved_to(danger.end) }
    }

    if slot.start == tried { return slot }
  }
}

// Looks for a period of the slot in which the change would fail a need because the provider of one
// of these links is down through other changes together.
fn hidden_danger(
  risks: Risks,
  bookings: Bookings,
  change: ChangeId,
  links: [LinkId],
  slot: Window,
) -> Window? {
  for link in links {
    is_in_doubt = bookings.next_doubt(risks.graph.links[link].provider, slot.start) < slot.end
    var now = slot.start
    while is_in_doubt and now < slot.end {
      (is_endangered, until) = try_at(risks, bookings, change, risks.graph.links[link].service, now)
      if is_endangered { return Window { start: now, end: until } }
      now = until
    }
  }

  none
}

// Returns whether a service is endangered if the change joins all that's booked at some time, and
// until when that answer is sure to hold.
fn try_at(
  risks: Risks,
  bookings: Bookings,
  change: ChangeId,
  service: ServiceId,
  now: Time,
) -> (Bool, Time) {
  var cut_until: Time = last_time, doubt_until: Time = last_time
  verdict = culprits.judge(
    risks,
    service,
    link => {
      var cutters = List<ChangeId>()
      bookings.each_cut(link, risks.plan.windows[change].start, (other, start, end) => {
        if other == change or start <= now < end { cutters.push(other) }
        if end > now {
          cut_until = min(cut_until, if start > now { start } else { end })
        }
      })

      cutters
    },
    provider => {
      var is_in_doubt = false
      bookings.each_doubt(provider, now, (start, end) => {
        if start <= now { is_in_doubt = true }
        doubt_until = min(doubt_until, if start > now { start } else { end })
      })

      is_in_doubt
    },
  )

  (verdict is :endangered_by(_), min(cut_until, doubt_until))
}
