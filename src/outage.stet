// Works out what goes down, and why, when some changes are applied together.
import ./graph { LinkId, required }
import ./plan { ChangeId, ServiceId }
import ./risks { Risks }

pub type Cause =
  | stopped_by(ChangeId)
  | requires(ServiceId)
  | no_alternative(LinkId)  // Any one link of the need.

pub data Loss { service: ServiceId, cause: Cause }

// Each loss is listed after those that caused it, so following causes never leads round a cycle.
pub type Outage {
  pub readonly losses: List<Loss> = [],
  ranks: List<u32>,  // For each service, its position in `losses` counting from 1, or 0 if it's up.
}

pub fn Outage.new(risks: Risks) -> Outage {
  Outage { ranks: List.filled(risks.graph.size(), u32(0)) }
}

pub inline fn Outage.has(self, service: ServiceId) -> Bool { @ranks[service] != 0 }

// Returns where a service that's down is in `losses`.
pub inline fn Outage.place(self, service: ServiceId) -> Size { @ranks[service] - 1 }

// Replaces the outage with that of these changes.
pub fn Outage.apply(edit self, risks: Risks, changes: [ChangeId]) {
  for loss in @losses { @ranks[loss.service] = 0 }
  @losses.clear()
  for change in changes {
    for service in risks.plan.stops.at(change) {
      if not @has(service) { @lose(risks, service, :stopped_by(change)) }
    }
  }

  var next: Size = 0
  while next < @losses.size {
    provider = @losses[next].service
    next += 1
    for dependent in risks.graph.dependents.at(provider) {
      if @has(dependent.service) { continue }
      if dependent.link == required {
        @lose(risks, dependent.service, :requires(provider))
      } else if @has(dependent.partner)
          and risks.graph.alternatives(dependent.link).all(link => @has(link.provider)) {
        @lose(risks, dependent.service, :no_alternative(dependent.link))
      }
    }
  }
}

inline fn Outage.lose(edit self, risks: Risks, service: ServiceId, cause: Cause) {
  risks.graph.dependents.at(service).prefetch(0)
  @losses.push(Loss { service, cause })
  @ranks[service] = u32(@losses.size)
}
