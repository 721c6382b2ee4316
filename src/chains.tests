import ./collisions
import ./model
import ./plain/plans
import ./random_plans { small_plan }

test "the chains alone are enough to show that each outage happens" (seed: u64) {
  plan = small_plan(seed)
  risks = Risks(plan.packed())
  for collision in collisions.find(risks, model.ids_below(risks.plan.changes.count())).collisions {
    // This gets only the dependencies and stops that the chains mention.
    var shown = copy plan
    for edit service in shown.services { service.needs.clear() }
    for edit change in shown.changes { change.stops.clear() }

    for at, step in collision.chains {
      match step.cause {
        some(:requires(provider)) => {
          expect collision.chains[at + 1].service == provider
          shown.services[step.service].needs.push([provider])
        }
        some(:stopped_by(change)) => shown.changes[change].stops.push(step.service)
        some(:no_alternative(need)) => {
          alternatives = risks.graph.alternatives(need).map(link => link.provider)
          shown.services[step.service].needs.push(alternatives)
        }
        none => expect causes_given(shown, step.service) == 1
      }
    }

    for id, service in shown.services {
      expect causes_given(shown, ServiceId(id)) <= 1
      expect service.needs.all(need => plan.services[id].needs.has(need))
    }

    for id, change in shown.changes {
      expect change.stops.all(service => plan.changes[id].stops.has(service))
    }

    expect model.down(shown, collision.changes).has_all(Set.of(collision.services))
  }
}

fn causes_given(shown: plans.Plan, service: ServiceId) -> Int {
  shown.services[service].needs.size + shown.changes.count(change => change.stops.has(service))
}
