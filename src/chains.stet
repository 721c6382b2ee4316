// Traces endangered services back to the changes that are responsible.
import ./outage { Cause, Outage }
import ./plan { ChangeId, Plan, ServiceId }

// Each service is down because the next one is, and the ending says why the last one is.
pub data Chain { services: List<ServiceId>, ending: Ending }

pub type Ending =
  | stopped_by(ChangeId)
  | no_alternative(List<ServiceId>)  // Each of these is traced in another chain.
  | traced_earlier

type Causes = Map<ServiceId, Cause>

// Gives each service's cause just once, so the chains don't grow with the number of paths.
pub fn chains_behind(plan: Plan, outage: Outage, endangered: [ServiceId]) -> List<Chain> {
  var untraced = Map.of(outage.losses, loss => (loss.service, loss.cause))

  // The last service to be lost is traced first, so that chains start from their far ends.
  wanted = Set.of(endangered)
  var waiting = outage.losses.map(loss => loss.service).filter(service => wanted.has(service))
  var chains = List<Chain>()
  while waiting.pop() is some(service) {
    if not untraced.has(service) { continue }
    chain = follow(plan, edit untraced, service)
    if chain.ending is :no_alternative(need) { waiting.append(need.reversed()) }
    chains.push(chain)
  }

  chains
}

fn follow(plan: Plan, edit untraced: Causes, first: ServiceId) -> Chain {
  var services = List<ServiceId>(), service = first
  loop {
    services.push(service)
    cause = untraced.swap_remove(service) else return Chain { services, ending: :traced_earlier }
    match cause {
      :stopped_by(change) => return Chain { services, ending: :stopped_by(change) }
      :unmet_need(at) => {
        need = plan.needs.at(at)
        if need.size > 1 { return Chain { services, ending: :no_alternative(need) } }
        service = need[0]
      }
    }
  }
}
