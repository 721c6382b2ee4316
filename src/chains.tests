import ./collisions
import ./model
import ./plain/plans
import ./risks { Risks }

test "the chains alone are enough to show that each outage happens" (seed: u64) {
  plan = model.random_plan(seed)
  risks = Risks(plan.packed())
  for collision in collisions.find(risks, risks.plan.changes_by_start()).collisions {
    // This gets only the dependencies and stops that the chains mention.
    var shown = copy plan
    for edit service in shown.services { service.needs.clear() }
    for edit change in shown.changes { change.stops.clear() }

    for chain in chains_behind(risks.plan, risks.outage(collision.changes), collision.services) {
      for at, provider in chain.services[1..] {
        shown.services[chain.services[at]].needs.push([provider])
      }

      last = chain.services[chain.services.size - 1]
      match chain.ending {
        :stopped_by(change) => shown.changes[change].stops.push(last)
        :no_alternative(need) => shown.services[last].needs.push(need)
        :traced_earlier => expect causes_given(shown, last) == 1
      }
    }

    for id, service in shown.services {
      expect causes_given(shown, ServiceId(id)) <= 1
      expect service.needs.all(need => plan.services[id].needs.has(need))
    }

    for id, change in shown.changes {
      expect change.stops.all(service => plan.changes[id].stops.has(service))
    }

    expect model.down(shown, collision.changes).has_all(Set.of(collision.services))
  }
}

fn causes_given(shown: plans.Plan, service: ServiceId) -> Int {
  shown.services[service].needs.size + shown.changes.count(change => change.stops.has(service))
}
