// Builds small plans for the tests that are written by hand.
import ./plain/plans { Change, Plan }
import ./plain/reading
import ./plan { ServiceId }
import ./window { Time, Window }

// Each change is the service that it stops, its start and its end. Services a to e need nothing.
pub fn sample(services: Str, changes: [(Str, Time, Time)]) -> Plan {
  var plan = reading.parse("service a\nservice b\nservice c\nservice d\nservice e\n{services}\n")
  for id, (name, start, end) in changes {
    stopped =
      plan.services.find_where(service => service.name == name) else panic("no such service")
    plan.changes.push(Change {
      name: "C{id}",
      window: Window { start, end },
      stops: [ServiceId(stopped)],
    })
  }

  plan
}
