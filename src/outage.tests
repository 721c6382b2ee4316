import ./model
import ./parser

fn outage_of_all(plan: Plan) -> Outage {
  Outage(plan, find_dependents(plan), model.ids_below(plan.changes.count()))
}

fn lost_without(stops: Str) -> Text {
  plan = parser.parse("""
    service a
    service b
    service either needs a | b
    service both needs a, b
    service ping needs pong | a
    service pong needs ping, either
    change c from 2027-01-16T22:00Z to 2027-01-16T23:00Z stops {stops}
    """)
  outage_of_all(plan).down.list().map(id => plan.services.text(id)).join(" ")
}

test lost_without {
  "a"    => "a both"
  "pong" => "pong"
  "ping" => "ping pong"
  "a, b" => "a b either both ping pong"
}

test "an outage matches the model, and each loss follows from earlier ones" (seed: u64) {
  plan = model.random_plan(seed)
  packed = plan.packed()
  for time in 0..model.horizon {
    changes = model.under_way(plan, time)
    outage = Outage(packed, find_dependents(packed), changes)
    expect Set.of(outage.down.list()) == model.down(plan, changes)

    var lost = List<ServiceId>()
    for loss in outage.losses {
      expect match loss.cause {
        :stopped_by(change) => changes.has(change) and plan.changes[change].stops.has(loss.service)
        :unmet_need(need) => plan.services[loss.service].needs[need
          - packed.first_needs[loss.service]].all(id => lost.has(id))
      }

      lost.push(loss.service)
    }

    expect lost.sorted() == outage.down.list()
  }
}
