// What a plan means, in the words that the claims use. None of this is ever run.
import ./plan { Plan, ServiceId }

spec data Walk { services: List<ServiceId> }

// Each service of the walk names the next in one of its needs. It may go round cycles.
spec fn Walk.leads(self, plan: Plan, from: ServiceId, to: ServiceId) -> Bool {
  @services.size > 0
    and @services[0] == from
    and @services[@services.size - 1] == to
    and every at in 1..@services.size { plan.names(@services[at - 1], @services[at]) }
}

// This is what a plain graph search from `service` finds, which includes that service.
pub spec fn depends_on(plan: Plan, service: ServiceId, provider: ServiceId) -> Bool {
  opaque

  any walk: Walk { walk.leads(plan, service, provider) }
}

proof fn depends_by(plan: Plan, walk: Walk, from: ServiceId, to: ServiceId) {
  require walk.leads(plan, from, to)
  claim depends_on(plan, from, to)
}

pub proof fn depends_directly(plan: Plan, service: ServiceId, provider: ServiceId) {
  require service == provider or plan.names(service, provider)
  claim depends_on(plan, service, provider)

  if service == provider {
    depends_by(plan, Walk { services: [service] }, service, provider)
  } else {
    depends_by(plan, Walk { services: [service, provider] }, service, provider)
  }
}

pub proof fn depends_through(plan: Plan, from: ServiceId, through: ServiceId, to: ServiceId) {
  require depends_on(plan, from, through), depends_on(plan, through, to)
  claim depends_on(plan, from, to)

  prove every first: Walk {
    every second: Walk {
      if first.leads(plan, from, through) and second.leads(plan, through, to) {
        depends_on(plan, from, to)
      }
    }
  } by {
    depends_by(plan, Walk { services: first.services + second.services[1..] }, from, to)
  }
}

// What passes from each service to its providers passes to all that it depends on.
pub proof fn passes_to_dependencies(plan: Plan, from: ServiceId, holds: fn(ServiceId) -> Bool) {
  require holds(from)
  require every service: ServiceId {
    every provider: ServiceId {
      if holds(service) and plan.names(service, provider) { holds(provider) }
    }
  }

  claim every to: ServiceId {
    if depends_on(plan, from, to) { holds(to) }
  }

  prove every to: ServiceId {
    every walk: Walk {
      if walk.leads(plan, from, to) { holds(to) }
    }
  } by {
    prove every at in 0..walk.services.size { holds(walk.services[at]) }
  }
}
