// Why survivors that meet each other's needs aren't endangered.
part of survivors

// This is what the group takes down, less the survivors that none of them takes down alone.
spec fn Evidence.gives_up(self, plan: Plan, group: Group, service: ServiceId) -> Bool {
  group.takes_down(plan, service)
    and (not @survivors.services.has(service) or group.one_takes_down(plan, service))
}

// What's given up is settled, so nothing else is down.
proof fn survivors_stay_up(
  evidence: Evidence,
  risks: Risks,
  bookings: Bookings,
  group: Group,
  time: Time,
) {
  require every survivor in evidence.survivors.services {
    evidence.upholds(risks, bookings, survivor, time)
  }

  require evidence.applies_to(risks, bookings, group, time)
  claim evidence.is_borne_out(risks.plan, group)

  plan = risks.plan
  prove every survivor in evidence.survivors.services {
    every need: NeedId {
      if plan.has_need(survivor, need) and not group.one_takes_down(plan, survivor) {
        evidence.keeps_one(plan, group, survivor, need)
      }
    }
  } by {
    alternative_is_kept(evidence, risks, bookings, group, survivor, need, time)
  }

  down_is_settled(plan, stopped_by(plan, group.changes))
  down_is_least(plan, stopped_by(plan, group.changes), id => evidence.gives_up(plan, group, id))
}

spec fn Evidence.keeps_one(
  self,
  plan: Plan,
  group: Group,
  survivor: ServiceId,
  need: NeedId,
) -> Bool {
  any provider in plan.alternatives(need) {
    not @gives_up(plan, group, provider) and not @is_taken(plan, survivor, provider)
  }
}

proof fn alternative_is_kept(
  evidence: Evidence,
  risks: Risks,
  bookings: Bookings,
  group: Group,
  survivor: ServiceId,
  need: NeedId,
  time: Time,
) {
  require risks.plan.has_need(survivor, need), evidence.meets(risks, bookings, survivor, need, time)
  require evidence.applies_to(risks, bookings, group, time)
  claim group.one_takes_down(risks.plan, survivor)
    or evidence.keeps_one(risks.plan, group, survivor, need)

  is_cut_or_down(risks, survivor, need)
}
