// Works out what goes down, and why, when some changes are applied together.
import ./bits { Bits }
import ./plan { ChangeId, NeedId, Plan, ServiceId }

pub data Dependent { service: ServiceId, need: NeedId }

// Returns, for each service, the needs that name it.
pub fn find_dependents(plan: Plan) -> List<List<Dependent>> {
  var dependents = List.filled(plan.services.count(), List<Dependent>())
  for service in 0..ServiceId(plan.services.count()) {
    plan.each_need(service, (need, alternatives) => {
      for provider in alternatives { dependents[provider].push(Dependent { service, need }) }
    })
  }

  dependents
}

pub type Cause = stopped_by(ChangeId) | unmet_need(NeedId)
pub data Loss { service: ServiceId, cause: Cause }

// Each loss is listed after those that caused it, so following causes never leads round a cycle.
pub type Outage { pub readonly down: Bits, pub readonly losses: List<Loss> }

pub fn Outage.new(plan: Plan, dependents: [List<Dependent>], changes: [ChangeId]) -> Outage {
  var outage = Outage { down: Bits(plan.services.count()), losses: [] }
  for change in changes {
    for service in plan.stops.at(change) {
      if not outage.down.has(service) { outage.lose(service, :stopped_by(change)) }
    }
  }

  var next: Size = 0
  while next < outage.losses.size {
    provider = outage.losses[next].service
    next += 1
    for dependent in dependents[provider] {
      if outage.down.has(dependent.service) { continue }
      alternatives = plan.needs.at(dependent.need)
      if alternatives.all(alternative => outage.down.has(alternative)) {
        outage.lose(dependent.service, :unmet_need(dependent.need))
      }
    }
  }

  outage
}

fn Outage.lose(edit self, service: ServiceId, cause: Cause) {
  @down.add(service)
  @losses.push(Loss { service, cause })
}
