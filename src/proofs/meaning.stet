// What follows from the definitions in meaning.stet.
part of meaning

proof fn depends_by(plan: Plan, walk: Walk, from: ServiceId, to: ServiceId) {
  require walk.leads(plan, from, to)
  claim depends_on(plan, from, to)
}

pub proof fn depends_directly(plan: Plan, service: ServiceId, provider: ServiceId) {
  require service == provider or plan.names(service, provider)
  claim depends_on(plan, service, provider)

  if service == provider {
    depends_by(plan, Walk { services: [service] }, service, provider)
  } else {
    depends_by(plan, Walk { services: [service, provider] }, service, provider)
  }
}

pub proof fn depends_through(plan: Plan, from: ServiceId, through: ServiceId, to: ServiceId) {
  require depends_on(plan, from, through), depends_on(plan, through, to)
  claim depends_on(plan, from, to)

  prove every first: Walk {
    every second: Walk {
      if first.leads(plan, from, through) and second.leads(plan, through, to) {
        depends_on(plan, from, to)
      }
    }
  } by {
    depends_by(plan, Walk { services: first.services + second.services[1..] }, from, to)
  }
}

// What passes from each service to its providers passes to all that it depends on.
pub proof fn passes_to_dependencies(plan: Plan, from: ServiceId, holds: fn(ServiceId) -> Bool) {
  require holds(from)
  require every service: ServiceId {
    every provider: ServiceId {
      if holds(service) and plan.names(service, provider) { holds(provider) }
    }
  }

  claim every to: ServiceId {
    if depends_on(plan, from, to) { holds(to) }
  }

  prove every to: ServiceId {
    every walk: Walk {
      if walk.leads(plan, from, to) { holds(to) }
    }
  } by {
    prove every at in 0..walk.services.size { holds(walk.services[at]) }
  }
}

pub proof fn down_is_settled(plan: Plan, stopped: [ServiceId]) {
  claim is_settled(plan, service => is_down(plan, stopped, service))
}

pub proof fn down_is_least(plan: Plan, stopped: [ServiceId], is_lost: fn(ServiceId) -> Bool) {
  require is_settled(plan, is_lost), every service in stopped { is_lost(service) }
  claim every service: ServiceId {
    if is_down(plan, stopped, service) { is_lost(service) }
  }

  losses = Losses { services: lost_below(1 << 32, is_lost) }
  prove losses.follow(plan, stopped)
}

spec fn lost_below(end: Int, is_lost: fn(ServiceId) -> Bool) -> [Int] {
  opaque

  require 0 <= end <= 1 << 32
  claim every service: ServiceId { result.has(service) == (service < end and is_lost(service)) }

  if end == 0 { return [] }
  lost_below(end - 1, is_lost) + if is_lost(ServiceId(end - 1)) { [end - 1] } else { [] }
}

// Nothing is down while nothing is stopped.
pub proof fn all_is_up_at_rest(plan: Plan, service: ServiceId) {
  claim not is_down(plan, [], service)
}

pub proof fn more_take_down_no_less(plan: Plan, fewer: [ChangeId], more: [ChangeId]) {
  require every change in fewer { more.has(change) }
  claim every service: ServiceId {
    if is_down_under(plan, fewer, service) { is_down_under(plan, more, service) }
  }
}

pub proof fn group_takes_what_one_does(plan: Plan, group: Group, service: ServiceId) {
  claim every change in group.changes {
    if is_down_alone(plan, change, service) { group.takes_down(plan, service) }
  }
}

// No window has the last second that there is.
pub proof fn all_is_over_at_last(plan: Plan) {
  claim every group: Group {
    every service: ServiceId {
      if group.is_under_way(plan, last_time) { not group.takes_down(plan, service) }
    }
  }
}
