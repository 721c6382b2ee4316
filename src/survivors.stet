// Confirms the verdict that a service is safe, and finds how long it stays so.
//
// The evidence is a set of *survivors*: services whose needs are each met by an alternative that
// isn't cut, and that's either another survivor or not in doubt.
part proofs/survivors

import ./accounts { is_accounted_for }
import ./bookings { Bookings }
import ./graph { LinkId, first_link, is_required }
import ./meaning { Group, down_is_least, down_is_settled, is_down_alone, is_unmet, stopped_by }
import ./plan { ChangeId, NeedId, Plan, ServiceId }
import ./risks { Risks, is_cut_or_down }
import ./sets { sorted_has }
import ./lists { ascends }
import ./window { Time, last_time }

// Each of the service's needs has an alternative that survives both the group and the change.
pub spec fn has_needs_met(plan: Plan, group: Group, change: ChangeId, service: ServiceId) -> Bool {
  every need: NeedId {
    not is_unmet(
      plan,
      service,
      need,
      id => group.takes_down(plan, id) or is_down_alone(plan, change, id),
    )
  }
}

// That's so for any group that's booked for this time, if none of them takes the service down
// alone.
pub spec fn survives(
  risks: Risks,
  bookings: Bookings,
  change: ChangeId,
  service: ServiceId,
  time: Time,
) -> Bool {
  opaque
  every group: Group {
    if is_accounted_for(risks, bookings, group, time)
        and not group.one_takes_down(risks.plan, service) {
      has_needs_met(risks.plan, group, change, service)
    }
  }
}

// No group that's booked for any time from now on endangers the service.
pub spec fn is_cleared(risks: Risks, bookings: Bookings, service: ServiceId, now: Time) -> Bool {
  every time: Time {
    every group: Group {
      if now <= time < last_time and is_accounted_for(risks, bookings, group, time) {
        not group.endangers(risks.plan, service)
      }
    }
  }
}

// The suspects that stayed up when one was judged, and the changes that were left out because they
// take that one down alone. Both are in ascending order.
pub data Survivors { services: List<ServiceId>, left_out: List<ChangeId> }

// A survivor is safe too, unless it's threatened by a change that was left out.
pub fn Survivors.safe(self, risks: Risks) -> List<ServiceId> {
  claim every service in result { @vouch_for(risks.plan, service) }

  var safe = List<ServiceId>()
  for service in @services {
    if @left_out.all(change => risks.takes_down(change, service)) { safe.push(service) }
  }

  safe
}

spec fn Survivors.vouch_for(self, plan: Plan, service: ServiceId) -> Bool {
  @services.has(service) and every change in @left_out { is_down_alone(plan, change, service) }
}

// Returns until when a service is sure to survive if a change joins all that's booked.
pub fn Survivors.last_until(
  self,
  risks: Risks,
  bookings: Bookings,
  change: ChangeId,
  service: ServiceId,
  now: Time,
) -> Time {
  require @services.has(service), every other in @left_out { risks.takes_down(other, service) }
  claim every time in now..result { survives(risks, bookings, change, service, time) }

  cleared = Set<ServiceId>()
  until = Evidence { survivors: self, cleared, joining: (change, service) }.holds_until(
    risks, bookings, now,
  )
  if until <= now {
    panic("the survivors of a safe verdict meet each other's needs")
  }

  until
}

// Adds the safe services to those that are cleared. Nothing that's booked may start after `now`.
pub fn Survivors.clear(
  self,
  risks: Risks,
  bookings: Bookings,
  now: Time,
  edit cleared: Set<ServiceId>,
) {
  proved require every service in cleared { is_cleared(risks, bookings, service, now) }
  claim every service in cleared { is_cleared(risks, bookings, service, now) }

  until = Evidence { survivors: self, cleared, joining: none }.holds_until(risks, bookings, now)
  if until < last_time {
    panic("the survivors of a safe verdict meet each other's needs")
  }

  cleared.extend(@safe(risks))
}

type Evidence {
  survivors: read Survivors,
  cleared: read Set<ServiceId>,  // These are known to be safe, though they're in doubt.
  // A change that isn't booked, and a service that has to survive it.
  joining: (ChangeId, ServiceId)?,
}

// Returns `now` if the evidence doesn't hold even then.
fn Evidence.holds_until(self, risks: Risks, bookings: Bookings, now: Time) -> Time {
  require @survivors.services.is_sorted()
  claim every time: Time {
    every group: Group {
      if now <= time < result and @applies_to(risks, bookings, group, time) {
        @is_borne_out(risks.plan, group)
      }
    }
  } by {
    survivors_stay_up(self, risks, bookings, group, time)
  }

  var until: Time = last_time
  for done, survivor in @survivors.services {
    invariant every time in now..until {
      every at in 0..done { @upholds(risks, bookings, @survivors.services[at], time) }
    }

    until = min(until, @upholds_until(risks, bookings, survivor, now))
  }

  until
}

spec fn Evidence.applies_to(
  self,
  risks: Risks,
  bookings: Bookings,
  group: Group,
  time: Time,
) -> Bool {
  is_accounted_for(risks, bookings, group, time)
    and (every change in group.changes { not @survivors.left_out.has(change) })
    and every service in @cleared { not group.endangers(risks.plan, service) }
}

spec fn Evidence.is_borne_out(self, plan: Plan, group: Group) -> Bool {
  (every survivor in @survivors.services { not group.endangers(plan, survivor) })
    and if @joining is some((change, service)) and @survivors.services.has(service) {
      group.one_takes_down(plan, service) or has_needs_met(plan, group, change, service)
    } else {
      true
    }
}

spec fn Evidence.is_taken(self, plan: Plan, survivor: ServiceId, provider: ServiceId) -> Bool {
  @joining is some((change, service))
    and service == survivor
    and is_down_alone(plan, change, provider)
}

spec fn Evidence.upholds(
  self,
  risks: Risks,
  bookings: Bookings,
  survivor: ServiceId,
  time: Time,
) -> Bool {
  every need: NeedId {
    if risks.plan.has_need(survivor, need) { @meets(risks, bookings, survivor, need, time) }
  }
}

spec fn Evidence.meets(
  self,
  risks: Risks,
  bookings: Bookings,
  survivor: ServiceId,
  need: NeedId,
  time: Time,
) -> Bool {
  any at, provider in risks.plan.alternatives(need) {
    not @is_taken(risks.plan, survivor, provider)
      and (@survivors.services.has(provider)
        or @cleared.has(provider)
        or not bookings.is_doubted(provider, time))
      and (is_required(risks.plan, need)
        or @spares(bookings, first_link(risks.plan, need) + at, time))
  }
}

spec fn Evidence.spares(self, bookings: Bookings, link: Int, time: Time) -> Bool {
  every other: ChangeId {
    if bookings.is_cut_by(link, other, time) { @survivors.left_out.has(other) }
  }
}

inline fn Evidence.upholds_until(
  self,
  risks: Risks,
  bookings: Bookings,
  survivor: ServiceId,
  now: Time,
) -> Time {
  proved require ascends(@survivors.services)
  claim every time in now..result { @upholds(risks, bookings, survivor, time) }

  plan = risks.plan
  var until: Time = last_time, link = risks.graph.first_links[survivor]
  for need in plan.first_need(survivor)..plan.end_need(survivor) {
    invariant every time in now..until {
      every done in plan.first_needs[survivor]..need {
        @meets(risks, bookings, survivor, done, time)
      }
    }

    until = min(until, @meets_until(risks, bookings, survivor, need, link, now))
    count = plan.needs.at(need).size
    if count != 1 { link += LinkId(count) }
  }

  until
}

inline fn Evidence.meets_until(
  self,
  risks: Risks,
  bookings: Bookings,
  survivor: ServiceId,
  need: NeedId,
  first: LinkId,
  now: Time,
) -> Time {
  proved require ascends(@survivors.services), first == first_link(risks.plan, need)
  claim every time in now..result { @meets(risks, bookings, survivor, need, time) }

  alternatives = risks.plan.needs.at(need)
  var latest = now
  for at, provider in alternatives {
    if @joining is some((change, service))
        and service == survivor
        and risks.takes_down(change, provider) {
      continue
    }

    sure_until = if sorted_has(@survivors.services, provider) or @cleared.has(provider) {
      last_time
    } else {
      bookings.next_doubt(provider, now)
    }

    spared_until = if alternatives.size == 1 {
      last_time
    } else {
      @spares_until(bookings, first + LinkId(at), now)
    }

    latest = max(latest, min(sure_until, spared_until))
  }

  latest
}

inline fn Evidence.spares_until(self, bookings: Bookings, link: LinkId, now: Time) -> Time {
  claim every time in now..result { @spares(bookings, link, time) }

  bookings.next_cut(link, now, other => not sorted_has(@survivors.left_out, other))
}
