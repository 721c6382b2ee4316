// Builds small plans and their rules for the tests that are written by hand.
import ./hours { Period }
import ./plain/plans { Change, Plan, Rule, zone_named }
import ./plain/reading
import ./plan { ServiceId }
import ./timestamps { parse_time }
import ./window { Time, Window }

// Each change is the service that it stops, its start and its end. Services a to e need nothing.
pub fn sample(services: Str, changes: [(Str, Time, Time)]) -> Plan {
  var plan = reading.parse("service a\nservice b\nservice c\nservice d\nservice e\n{services}\n")
  for id, (name, start, end) in changes {
    stopped =
      plan.services.find_where(service => service.name == name) else panic("no such service")
    plan.changes.push(Change {
      name: "C{id}",
      window: Window { start, end },
      stops: [ServiceId(stopped)],
    })
  }

  plan
}

pub fn freeze(start: Time, end: Time, services: List<ServiceId> = []) -> Rule {
  Rule { name: "f{start}", kind: :freeze(Window { start, end }), services }
}

pub fn hours_in(zone: Str, period: Period, services: List<ServiceId> = []) -> Rule {
  Rule { name: zone, kind: :hours([period], zone_named(zone)), services }
}

pub fn time_of(text: Str) -> Time { parse_time(text) else panic("no such time") }
