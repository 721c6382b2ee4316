// Confirms that a service stays up when a change joins all that's booked, and finds for how long.
//
// The evidence is a set of *survivors*: services whose needs are each met by another survivor, or
// by an alternative that's neither cut nor in doubt.
import ./bookings { Bookings }
import ./graph { LinkId, first_link, is_required }
import ./meaning { Group, down_is_least, down_is_settled, is_down_alone, is_unmet, stopped_by }
import ./plan { ChangeId, NeedId, Plan, ServiceId }
import ./risks { Risks, is_cut_or_down }
import ./sets { sorted_has }
import ./lists { ascends }
import ./window { Time, last_time }

// The group is booked for this time, and all that it takes down only together is in doubt.
pub spec fn is_accounted_for(risks: Risks, bookings: Bookings, group: Group, time: Time) -> Bool {
  (every change in group.changes { bookings.has_change(risks.reach, change, time) })
    and every service: ServiceId {
      if group.takes_down(risks.plan, service) {
        group.one_takes_down(risks.plan, service) or bookings.is_doubted(service, time)
      }
    }
}

// Each of the service's needs has an alternative that survives both the group and the change.
pub spec fn has_needs_met(plan: Plan, group: Group, change: ChangeId, service: ServiceId) -> Bool {
  every need: NeedId {
    not is_unmet(
      plan,
      service,
      need,
      id => group.takes_down(plan, id) or is_down_alone(plan, change, id),
    )
  }
}

// That's so for any group that's booked for this time, if none of them takes the service down
// alone.
pub spec fn survives(
  risks: Risks,
  bookings: Bookings,
  change: ChangeId,
  service: ServiceId,
  time: Time,
) -> Bool {
  opaque
  every group: Group {
    if is_accounted_for(risks, bookings, group, time)
        and not group.one_takes_down(risks.plan, service) {
      has_needs_met(risks.plan, group, change, service)
    }
  }
}

pub data Evidence {
  change: ChangeId,
  service: ServiceId,
  survivors: List<ServiceId>,  // In ascending order.
  left_out: List<ChangeId>,    // These take the service down alone, so their cuts don't count.
}

// Returns `now` if the evidence doesn't hold even then.
pub fn Evidence.holds_until(self, risks: Risks, bookings: Bookings, now: Time) -> Time {
  require @survivors.is_sorted() and sorted_has(@survivors, @service)
  require every other in @left_out { risks.takes_down(other, @service) }
  claim every time in now..result { survives(risks, bookings, @change, @service, time) }

  var until: Time = last_time
  for done, survivor in @survivors {
    invariant every time in now..until {
      every at in 0..done { @upholds(risks, bookings, @survivors[at], time) }
    }

    until = min(until, @upholds_until(risks, bookings, survivor, now))
  }

  prove every time in now..until { survives(risks, bookings, @change, @service, time) } by {
    evidence_is_enough(self, risks, bookings, time)
  }

  until
}

spec fn Evidence.upholds(
  self,
  risks: Risks,
  bookings: Bookings,
  survivor: ServiceId,
  time: Time,
) -> Bool {
  every need: NeedId {
    if risks.plan.has_need(survivor, need) { @meets(risks, bookings, survivor, need, time) }
  }
}

spec fn Evidence.meets(
  self,
  risks: Risks,
  bookings: Bookings,
  survivor: ServiceId,
  need: NeedId,
  time: Time,
) -> Bool {
  any at, provider in risks.plan.alternatives(need) {
    not (survivor == @service and is_down_alone(risks.plan, @change, provider))
      and (@survivors.has(provider) or not bookings.is_doubted(provider, time))
      and (is_required(risks.plan, need)
        or @spares(bookings, first_link(risks.plan, need) + at, time))
  }
}

spec fn Evidence.spares(self, bookings: Bookings, link: Int, time: Time) -> Bool {
  every other: ChangeId {
    if bookings.is_cut_by(link, other, time) { @left_out.has(other) }
  }
}

inline fn Evidence.upholds_until(
  self,
  risks: Risks,
  bookings: Bookings,
  survivor: ServiceId,
  now: Time,
) -> Time {
  proved require ascends(@survivors)
  claim every time in now..result { @upholds(risks, bookings, survivor, time) }

  plan = risks.plan
  var until: Time = last_time, link = risks.graph.first_links[survivor]
  for need in plan.first_need(survivor)..plan.end_need(survivor) {
    invariant link == first_link(plan, need)
    invariant every time in now..until {
      every done in plan.first_needs[survivor]..need {
        @meets(risks, bookings, survivor, done, time)
      }
    }

    until = min(until, @meets_until(risks, bookings, survivor, need, link, now))
    count = plan.needs.at(need).size
    if count != 1 { link += LinkId(count) }
  }

  until
}

inline fn Evidence.meets_until(
  self,
  risks: Risks,
  bookings: Bookings,
  survivor: ServiceId,
  need: NeedId,
  first: LinkId,
  now: Time,
) -> Time {
  proved require ascends(@survivors), first == first_link(risks.plan, need)
  claim every time in now..result { @meets(risks, bookings, survivor, need, time) }

  alternatives = risks.plan.needs.at(need)
  var latest = now
  for at, provider in alternatives {
    invariant every time in now..latest { @meets(risks, bookings, survivor, need, time) }

    if survivor == @service and risks.takes_down(@change, provider) { continue }
    sure_until = if sorted_has(@survivors, provider) {
      last_time
    } else {
      bookings.next_doubt(provider, now)
    }

    spared_until = if alternatives.size == 1 {
      last_time
    } else {
      @spares_until(bookings, first + LinkId(at), now)
    }

    latest = max(latest, min(sure_until, spared_until))
  }

  latest
}

inline fn Evidence.spares_until(self, bookings: Bookings, link: LinkId, now: Time) -> Time {
  claim every time in now..result { @spares(bookings, link, time) }

  bookings.next_cut(link, now, other => not sorted_has(@left_out, other))
}

spec fn Evidence.holds(self, risks: Risks, bookings: Bookings, time: Time) -> Bool {
  @survivors.has(@service)
    and (every other in @left_out { is_down_alone(risks.plan, other, @service) })
    and every survivor in @survivors { @upholds(risks, bookings, survivor, time) }
}

proof fn evidence_is_enough(evidence: Evidence, risks: Risks, bookings: Bookings, time: Time) {
  require evidence.holds(risks, bookings, time)
  claim survives(risks, bookings, evidence.change, evidence.service, time)

  prove every group: Group {
    if is_accounted_for(risks, bookings, group, time)
        and not group.one_takes_down(risks.plan, evidence.service) {
      has_needs_met(risks.plan, group, evidence.change, evidence.service)
    }
  } by {
    survivors_stay_up(evidence, risks, bookings, group, time)
  }
}

// This is what the group takes down, less the survivors that none of them takes down alone.
spec fn Evidence.gives_up(self, plan: Plan, group: Group, service: ServiceId) -> Bool {
  group.takes_down(plan, service)
    and (not @survivors.has(service) or group.one_takes_down(plan, service))
}

// What's given up is settled, so nothing else is down.
proof fn survivors_stay_up(
  evidence: Evidence,
  risks: Risks,
  bookings: Bookings,
  group: Group,
  time: Time,
) {
  require evidence.holds(risks, bookings, time)
  require is_accounted_for(risks, bookings, group, time),
    not group.one_takes_down(risks.plan, evidence.service)
  claim has_needs_met(risks.plan, group, evidence.change, evidence.service)

  plan = risks.plan
  prove every survivor in evidence.survivors {
    every need: NeedId {
      if plan.has_need(survivor, need) and not group.one_takes_down(plan, survivor) {
        evidence.keeps_one(plan, group, survivor, need)
      }
    }
  } by {
    alternative_is_kept(evidence, risks, bookings, group, survivor, need, time)
  }

  down_is_settled(plan, stopped_by(plan, group.changes))
  down_is_least(plan, stopped_by(plan, group.changes), id => evidence.gives_up(plan, group, id))
}

spec fn Evidence.keeps_one(
  self,
  plan: Plan,
  group: Group,
  survivor: ServiceId,
  need: NeedId,
) -> Bool {
  any provider in plan.alternatives(need) {
    not @gives_up(plan, group, provider)
      and not (survivor == @service and is_down_alone(plan, @change, provider))
  }
}

proof fn alternative_is_kept(
  evidence: Evidence,
  risks: Risks,
  bookings: Bookings,
  group: Group,
  survivor: ServiceId,
  need: NeedId,
  time: Time,
) {
  require risks.plan.has_need(survivor, need), evidence.survivors.has(survivor)
  require evidence.holds(risks, bookings, time)
  require is_accounted_for(risks, bookings, group, time),
    not group.one_takes_down(risks.plan, evidence.service)
  claim group.one_takes_down(risks.plan, survivor)
    or evidence.keeps_one(risks.plan, group, survivor, need)

  prove evidence.meets(risks, bookings, survivor, need, time)

  is_cut_or_down(risks, survivor, need)
}
