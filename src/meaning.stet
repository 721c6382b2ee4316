// What a plan means, in the words that the claims use. None of this is ever run.
part proofs/meaning

import ./plan { ChangeId, NeedId, Plan, RuleId, ServiceId }
import ./window { Time, Window, last_time }

spec data Walk { services: List<ServiceId> }

// Each service of the walk names the next in one of its needs. It may go round cycles.
spec fn Walk.leads(self, plan: Plan, from: ServiceId, to: ServiceId) -> Bool {
  @services.size > 0
    and @services[0] == from
    and @services[@services.size - 1] == to
    and every at in 1..@services.size { plan.names(@services[at - 1], @services[at]) }
}

// This is what a plain graph search from `service` finds, which includes that service.
pub spec fn depends_on(plan: Plan, service: ServiceId, provider: ServiceId) -> Bool {
  opaque

  any walk: Walk { walk.leads(plan, service, provider) }
}

// Every alternative for this need of the service is lost.
pub spec fn is_unmet(
  plan: Plan,
  service: ServiceId,
  need: NeedId,
  is_lost: fn(ServiceId) -> Bool,
) -> Bool {
  plan.has_need(service, need) and every provider in plan.alternatives(need) { is_lost(provider) }
}

// These losses lead to no others.
pub spec fn is_settled(plan: Plan, is_lost: fn(ServiceId) -> Bool) -> Bool {
  every service: ServiceId {
    every need: NeedId {
      if is_unmet(plan, service, need, is_lost) { is_lost(service) }
    }
  }
}

spec data Losses { services: List<Int> }

spec fn Losses.follow(self, plan: Plan, stopped: [ServiceId]) -> Bool {
  (every service in stopped { @services.has(service) })
    and is_settled(plan, service => @services.has(service))
}

// A service is down if there's no way to settle without losing it. So a cycle keeps itself up.
pub spec fn is_down(plan: Plan, stopped: [ServiceId], service: ServiceId) -> Bool {
  opaque

  claim if stopped.has(service) { result }

  every losses: Losses {
    if losses.follow(plan, stopped) { losses.services.has(service) }
  }
}

// Naming itself never saves a service that has lost all the other alternatives of a need.
pub proof fn no_service_keeps_itself_up(
  plan: Plan,
  stopped: [ServiceId],
  service: ServiceId,
  need: NeedId,
) {
  require not plan.has_stand_in(), plan.has_need(service, need)
  require any other in plan.alternatives(need) { other != service }
  require every other in plan.alternatives(need) {
    other == service or is_down(plan, stopped, other)
  }

  claim is_down(plan, stopped, service)
}

pub spec fn is_down_alone(plan: Plan, change: ChangeId, service: ServiceId) -> Bool {
  is_down(plan, plan.stops.list(change), service)
}

pub spec fn is_down_under(plan: Plan, group: [ChangeId], service: ServiceId) -> Bool {
  is_down(plan, stopped_by(plan, group), service)
}

pub spec fn stopped_by(plan: Plan, group: [ChangeId]) -> [ServiceId] {
  opaque

  claim every service: ServiceId {
    result.has(service) == any change in group { plan.stops.list(change).has(service) }
  }

  group.flat_map(change => plan.stops.list(change))
}

// A change affects a service if it stops it, or anything that it depends on. That goes further than
// its *reach*, which stops at a service that survives.
pub spec fn affects(plan: Plan, change: ChangeId, service: ServiceId) -> Bool {
  any stopped in plan.stops.list(change) { depends_on(plan, service, stopped) }
}

// A change threatens a service that depends on something it stops, but that survives it alone.
pub spec fn threatens(plan: Plan, change: ChangeId, service: ServiceId) -> Bool {
  not is_down_alone(plan, change, service)
    and any stopped in plan.stops.list(change) { depends_on(plan, service, stopped) }
}

pub spec fn binds(plan: Plan, rule: RuleId, change: ChangeId) -> Bool {
  rule < plan.rules.size
    and (plan.scopes.list(rule).size == 0
      or any service in plan.scopes.list(rule) { affects(plan, change, service) })
}

// The rule binds the change, and forbids some second of this window.
pub spec fn breaks(plan: Plan, change: ChangeId, window: Window, rule: RuleId) -> Bool {
  binds(plan, rule, change) and plan.rules[rule].forbids_part_of(window)
}

pub spec fn keeps_calendar(plan: Plan, change: ChangeId, window: Window) -> Bool {
  opaque
  every rule: RuleId { not breaks(plan, change, window, rule) }
}

pub spec fn is_planned_at(plan: Plan, change: ChangeId, time: Time) -> Bool {
  plan.windows.get(change) is some(window) and window.start <= time < window.end
}

// Some changes that are under way together.
pub spec data Group { changes: List<ChangeId> }

pub spec fn Group.takes_down(self, plan: Plan, service: ServiceId) -> Bool {
  is_down_under(plan, @changes, service)
}

pub spec fn Group.one_takes_down(self, plan: Plan, service: ServiceId) -> Bool {
  any change in @changes { is_down_alone(plan, change, service) }
}

// When a change joins the group, nothing goes down but what that change takes down alone.
pub spec fn Group.is_safe_with(self, plan: Plan, change: ChangeId) -> Bool {
  every service: ServiceId {
    if is_down_under(plan, @changes + [change], service) {
      @takes_down(plan, service) or is_down_alone(plan, change, service)
    }
  }
}

// The group takes the service down, though each of its changes is safe for that service alone.
pub spec fn Group.endangers(self, plan: Plan, service: ServiceId) -> Bool {
  @takes_down(plan, service) and not @one_takes_down(plan, service)
}

pub spec fn Group.is_under_way(self, plan: Plan, time: Time) -> Bool {
  every change in @changes { is_planned_at(plan, change, time) }
}

// No changes that are under way together ever endanger a service.
pub spec fn is_clear(plan: Plan) -> Bool {
  every time: Time {
    every group: Group {
      every service: ServiceId {
        if group.is_under_way(plan, time) { not group.endangers(plan, service) }
      }
    }
  }
}

pub spec fn has_no_breach(plan: Plan) -> Bool {
  every change: ChangeId {
    if plan.windows.get(change) is some(window) { keeps_calendar(plan, change, window) }
  }
}
