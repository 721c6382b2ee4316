// Finds later slots for the changes that have to move.
import ./plan { ChangeId }
import ./risks { Risks }
import ./window { Time, Window, last_time }

// There's no slot only if it would end after the year 9999.
pub data Suggestion { change: ChangeId, slot: Window? }

type Booking { change: ChangeId, window: Window }

// A change that has been given a slot stays booked in its planned window too. The office may then
// take any of the suggestions and leave the rest.
pub fn suggest(risks: Risks, changes: [ChangeId]) -> List<Suggestion> {
  var suggestions = List<Suggestion>()
  var windows: List<List<Window>> = risks.plan.windows.map(window => [window])
  for change in changes {
    planned = risks.plan.windows[change]
    var bookings = List<Booking>()
    for rival in risks.rivals_of(change) {
      for window in windows[rival] {
        if window.end > planned.start { bookings.push(Booking { change: rival, window }) }
      }
    }

    slot = earliest_slot(risks, change, planned, bookings)
    if slot is some(window) { windows[change].push(window) }
    suggestions.push(Suggestion { change, slot })
  }

  suggestions
}

// The planned window isn't safe, so the earliest slot begins as some booking ends.
fn earliest_slot(risks: Risks, change: ChangeId, planned: Window, bookings: [Booking]) -> Window? {
  claim if result is some(slot) {
    slot.start > planned.start and slot.end - slot.start == planned.end - planned.start
  }

  claim if result is some(slot) {
    every time in slot.start..slot.end { is_safe(risks, change, booked_at(bookings, time)) }
  }

  var start = next_turning_point(bookings, planned.start), checked_until = start
  loop {
    invariant planned.start < start <= checked_until

    // The safe stretch grows until the slot fits in it, and starts again after any danger.
    invariant every time in start..checked_until {
      is_safe(risks, change, booked_at(bookings, time))
    }

    slot = try planned.moved_to(start)
    if checked_until >= slot.end { return slot }

    next = next_turning_point(bookings, checked_until)
    prove every time in checked_until..next {
      booked_at(bookings, time) == booked_at(bookings, checked_until)
    } by {
      same_bookings(bookings, time, checked_until)
    }

    if not is_safe(risks, change, booked_at(bookings, checked_until)) { start = next }
    checked_until = next
  }
}

fn is_safe(risks: Risks, change: ChangeId, others: [ChangeId]) -> Bool {
  risks.endangered_by(change, others).is_empty()
}

fn booked_at(bookings: [Booking], time: Time) -> List<ChangeId> {
  claim every booking in bookings {
    if booking.window.start <= time < booking.window.end { result.has(booking.change) }
  }

  bookings.filter(booking => booking.window.covers(time)).map(booking => booking.change)
}

proof fn same_bookings(bookings: [Booking], a: Time, b: Time) {
  require every booking in bookings { booking.window.covers(a) == booking.window.covers(b) }
  claim booked_at(bookings, a) == booked_at(bookings, b)

  if bookings.size > 0 { same_bookings(bookings[..bookings.size - 1], a, b) }
}

// Returns the next time that a booking starts or ends, or else the last time that there is.
fn next_turning_point(bookings: [Booking], now: Time) -> Time {
  require now < last_time
  claim result > now
  claim every booking in bookings {
    not now < booking.window.start < result and not now < booking.window.end < result
  }

  var next: Time = last_time
  for booking in bookings {
    if booking.window.start > now { next = min(next, booking.window.start) }
    if booking.window.end > now { next = min(next, booking.window.end) }
  }

  next
}
