import ./model
import ./parser
import ./random_plans { horizon, small_plan }

fn Outage.down(self) -> List<ServiceId> { model.ids_below(@ranks.size).filter(id => @has(id)) }

fn lost_without(stops: Str) -> Text {
  plan = parser.parse("""
    service a
    service b
    service either needs a | b
    service both needs a, b
    service ping needs pong | a
    service pong needs ping, either
    change c from 2027-01-16T22:00Z to 2027-01-16T23:00Z stops {stops}\n
    """)
  risks = Risks(plan)
  var outage = Outage(risks)
  outage.apply(risks, [0])
  outage.down().map(id => risks.plan.services.text(id)).join(" ")
}

test lost_without {
  "a"    => "a both"
  "pong" => "pong"
  "ping" => "ping pong"
  "a, b" => "a b either both ping pong"
}

test "an outage matches the model, and each loss follows from earlier ones" (seed: u64) {
  plan = small_plan(seed)
  risks = Risks(plan.packed())
  var outage = Outage(risks)
  for time in 0..horizon {
    changes = model.under_way(plan, time)
    outage.apply(risks, changes)
    expect Set.of(outage.down()) == model.down(plan, changes)

    var lost = List<ServiceId>()
    for loss in outage.losses {
      needs = plan.services[loss.service].needs
      expect match loss.cause {
        :stopped_by(change) => changes.has(change) and plan.changes[change].stops.has(loss.service)
        :requires(id) => needs.has([id]) and lost.has(id)
        :no_alternative(need) => {
          alternatives = risks.graph.alternatives(need).map(link => link.provider)
          needs.any(ids => ids == alternatives) and alternatives.all(id => lost.has(id))
        }
      }

      lost.push(loss.service)
    }

    expect lost.sorted() == outage.down()
  }
}
