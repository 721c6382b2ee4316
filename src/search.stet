// Searches for one change's slot.
//
// A time is dangerous for a change if a service that it threatens would be endangered then. Either
// a collision already endangers that service, or the change would cut the last alternative of a
// need. The search only tries marks, since a slot that was rounded afterward might not be safe.
part proofs/search

import ./accounts { is_accounted_for }
import ./bookings { Bookings }
import ./breaches { Binding, are_bindings }
import ./culprits
import ./doubts
import ./graph { LinkId, end_link, first_link, graph_has_need, is_required }
import ./meaning {
  Group, down_is_least, down_is_settled, is_down_alone, is_unmet, keeps_calendar, stopped_by,
}
import ./obstacles { Obstacles }
import ./plan { ChangeId, NeedId, Plan, ServiceId }
import ./risks { Risks, is_cut_or_down }
import ./rounding { is_mark, moved_to_mark }
import ./survivors { survives }
import ./twins { CutKey }
import ./window { Time, Window, last_time }
import ./window_lists { any_covers, shared_windows }

// The change can join any group that's booked for this time, and add only what it takes down alone.
pub spec fn can_join(risks: Risks, bookings: Bookings, change: ChangeId, time: Time) -> Bool {
  opaque
  every group: Group {
    if is_accounted_for(risks, bookings, group, time) { group.is_safe_with(risks.plan, change) }
  }
}

pub fn find_slot(
  risks: Risks,
  bookings: Bookings,
  change: ChangeId,
  bindings: [Binding],
  take known_dangers: List<Window>,
) -> Window? {
  proved require are_bindings(bindings, risks.plan, change, risks.plan.rules.size)
  claim if result is some(slot) {
    risks.plan.windows.get(change) is some(window) and slot.postpones(window)
  }

  claim if result is some(slot) { is_mark(slot.start, risks.plan.rounding) }
  claim if result is some(slot) { keeps_calendar(risks.plan, change, slot) }
  claim if result is some(slot) {
    every danger in known_dangers { not danger.overlaps(slot) }
  }

  claim if result is some(slot) and is_ready(risks, bookings, change) {
    every time in slot.start..slot.end { can_join(risks, bookings, change, time) }
  }

  planned = risks.plan.windows[change]
  (margin, rounding) = (risks.plan.margin, risks.plan.rounding)
  after = planned.widened(margin).start
  hazards = Hazards(risks, bookings, change, after, known_dangers)
  var obstacles = Obstacles(risks.plan, planned, bindings, hazards.dangers)
  var slot = try moved_to_mark(planned, planned.start + 1, rounding)
  spec all = obstacles
  loop {
    invariant slot.postpones(planned) and obstacles.are_same(all) and obstacles.are_ready_for(slot)

    slot = try obstacles.first_clear(risks.plan, slot)
    danger = hidden_danger(risks, bookings, change, hazards.doubted, slot.widened(margin)) else {
      prove every time in slot.start..slot.end {
        not is_ready(risks, bookings, change) or can_join(risks, bookings, change, time)
      } by {
        clear_time_is_safe(hazards, risks, bookings, change, after, time)
      }

      return slot
    }

    slot = try moved_to_mark(slot, danger.widened(margin).end, rounding)
  }
}

pub spec fn is_ready(risks: Risks, bookings: Bookings, change: ChangeId) -> Bool {
  risks.plan.windows.get(change) is some(planned)
    and bookings.since <= planned.start
    and doubts.are_heard(bookings, risks.graph)
    and bookings.has_change(risks.reach, change, planned.start)
}

// The windows that are known to be dangerous, and the links whose providers may add to them.
type Hazards { dangers: List<Window>, doubted: List<LinkId> = [] }

// Either the need of a link that the change cuts can't fail, or these are all the ways that it can.
spec fn Hazards.cover(
  self,
  risks: Risks,
  bookings: Bookings,
  change: ChangeId,
  after: Time,
  link: LinkId,
) -> Bool {
  if not risks.graph.has_link(link) { return true }
  need = risks.graph.links[link]
  (any other in need.first..need.end {
    bookings.cuts.last_end(bookings.twins.key_of(other)) <= after
  })
    or ((every other: LinkId {
      if risks.is_left(change, link, other) { @doubted.has(other) }
    })
      and every time: Time {
        if time >= after and is_last_cut(risks, bookings, change, link, time) {
          any_covers(@dangers, time)
        }
      })
}

// All that the change leaves of this link's need is cut by others.
spec fn is_last_cut(
  risks: Risks,
  bookings: Bookings,
  change: ChangeId,
  link: LinkId,
  time: Time,
) -> Bool {
  every other: LinkId {
    if risks.is_left(change, link, other) { bookings.is_cut(other, time) }
  }
}

inline fn Hazards.new(
  risks: Risks,
  bookings: Bookings,
  change: ChangeId,
  after: Time,
  take dangers: List<Window>,
) -> Hazards {
  proved require after < last_time
  claim every danger in dangers { result.dangers.has(danger) }
  claim every link in risks.reach.cut_list(change) {
    result.cover(risks, bookings, change, after, link)
  }

  var hazards = Hazards { dangers }, failing = List<LinkId>(), seen = Set<List<CutKey>>()
  bookings.list_failing(risks.graph, risks.reach.cut(change), after, edit failing)
  for done, link in failing {
    invariant every at in 0..done { hazards.cover(risks, bookings, change, after, failing[at]) }
    invariant every keys in seen { cover_all_cut(hazards.dangers, bookings, keys, after) }

    left = risks.links_left(change, link)
    hazards.doubted.extend(left)

    // Needs that are left with twins fail in the same windows. Most are left with links that
    // have their own keys, and skip the lookup.
    keys = bookings.twins.keys_of(left)
    if left.all(other => bookings.twins.has_own_key(other)) or seen.add(keys) {
      hazards.dangers.extend(all_cut_windows(bookings, keys, after))
    }

    prove cover_all_cut(hazards.dangers, bookings, keys, after)
    prove hazards.cover(risks, bookings, change, after, link)
  }

  hazards
}

// The windows have every later time at which the links of all these keys are cut.
spec fn cover_all_cut(windows: [Window], bookings: Bookings, keys: [CutKey], after: Time) -> Bool {
  every time: Time {
    if time >= after and every key in keys { bookings.is_key_cut(key.number, time) } {
      any_covers(windows, time)
    }
  }
}

inline fn all_cut_windows(bookings: Bookings, keys: [CutKey], after: Time) -> List<Window> {
  claim cover_all_cut(result, bookings, keys, after)

  var all_cut = bookings.cut_windows(keys[0], after)
  for at in 1..keys.size {
    all_cut = shared_windows(all_cut, bookings.cut_windows(keys[at], after))
  }

  all_cut
}

spec fn hides_nothing(
  risks: Risks,
  bookings: Bookings,
  change: ChangeId,
  id: LinkId,
  time: Time,
) -> Bool {
  risks.graph.links.get(id) is some(link)
    and (not bookings.is_doubted(link.provider, time)
      or survives(risks, bookings, change, link.service, time))
}

// Looks for a part of the slot in which the change would fail a need because the provider of one
// of these links is down through other changes together.
fn hidden_danger(
  risks: Risks,
  bookings: Bookings,
  change: ChangeId,
  links: [LinkId],
  slot: Window,
) -> Window? {
  claim if result is some(danger) { danger.end > slot.start }
  claim if result is none {
    every link in links {
      every time in slot.start..slot.end { hides_nothing(risks, bookings, change, link, time) }
    }
  }

  var tried: ServiceId? = none  // A service's links are neighbors, and one try does for them all.
  for link in links {
    invariant if tried is some(id) {
      every time in slot.start..slot.end { survives(risks, bookings, change, id, time) }
    }

    service = risks.graph.links[link].service
    is_in_doubt = bookings.next_doubt(risks.graph.links[link].provider, slot.start) < slot.end
    if not is_in_doubt or tried == service { continue }
    var now = slot.start
    while now < slot.end {
      invariant every time in slot.start..now { survives(risks, bookings, change, service, time) }

      (is_endangered, until) = try_at(risks, bookings, change, service, now)
      if is_endangered { return Window { start: now, end: until } }
      now = until
    }

    tried = service
  }

  none
}

// Returns whether a service is endangered if the change joins all that's booked at some time, and
// until when that answer is sure to hold.
fn try_at(
  risks: Risks,
  bookings: Bookings,
  change: ChangeId,
  service: ServiceId,
  now: Time,
) -> (Bool, Time) {
  claim result.0 or every time in now..result.1 { survives(risks, bookings, change, service, time) }

  var cut_until: Time = last_time, doubt_until: Time = last_time
  verdict = culprits.judge(
    risks,
    service,
    link => {
      var cutters = List<ChangeId>()
      bookings.each_cut(link, min(now, risks.plan.windows[change].start), (other, start, end) => {
        if other == change or start <= now < end { cutters.push(other) }
        if end > now {
          cut_until = min(cut_until, if start > now { start } else { end })
        }
      })

      cutters
    },
    provider => {
      var is_in_doubt = false
      bookings.each_doubt(provider, now, (start, end) => {
        if start <= now { is_in_doubt = true }
        doubt_until = min(doubt_until, if start > now { start } else { end })
      })

      is_in_doubt
    },
  )

  // The verdict isn't proved, so a safe one goes through a check that is.
  match verdict {
    :endangered_by(_) => (true, min(cut_until, doubt_until))
    :safe(survivors) => (false, survivors.last_until(risks, bookings, change, service, now))
  }
}
