// Examines a collision in detail: what it endangers, and the chains that lead back to its changes.
import ./outage { Cause, Outage }
import ./plan { ChangeId, ServiceId }
import ./risks { Risks }
import ./sets { IdSet }
import ./window { Window }

// All of the changes are under way throughout the window, and it takes all of them to bring each of
// the services down. Both are in ascending order.
pub data Collision {
  changes: List<ChangeId>,
  window: Window,
  services: List<ServiceId>,
  chains: List<Step>,
}

// A chain goes on to the next step if its cause is a required dependency, and otherwise ends. The
// alternatives of a need are traced in other chains. There's no cause if it was given earlier.
pub data Step { service: ServiceId, cause: Cause? }

type Status = spared | endangered | traced

// The working space, which is kept from one collision to the next.
pub type Examiner {
  outage: Outage,
  sorter: IdSet,
  statuses: List<Status> = [],  // For each loss.
  waiting: List<ServiceId> = [],
  steps: List<Step> = [],
}

pub fn Examiner.new(risks: Risks) -> Examiner {
  Examiner { outage: Outage(risks), sorter: IdSet(risks.graph.size()) }
}

// The group has to collide.
pub fn Examiner.examine(edit self, risks: Risks, take group: List<ChangeId>) -> Collision {
  var window = risks.plan.windows[group[0]]
  for spared in group {
    window = window.shared_with(risks.plan.windows[spared])

    // This gathers what's down without the whole group.
    if group.size == 2 {
      @waiting.extend(risks.reach.down(spared))
    } else {
      @outage.apply(risks, group.filter(change => change != spared))
      for loss in @outage.losses { @sorter.add(loss.service) }
    }
  }

  if group.size > 2 {
    @sorter.list_in(edit @waiting)
    @sorter.clear()
  }

  for service in @waiting { risks.graph.dependents.at(service).prefetch(0) }
  @outage.apply(risks, group)
  @statuses.clear()
  @statuses.grow_to(@outage.losses.size, :endangered)
  for service in @waiting { @statuses[@outage.place(service)] = :spared }
  @waiting.clear()
  for place, loss in @outage.losses {
    if @statuses[place] is :endangered { @waiting.push(loss.service) }
  }

  var services = copy @waiting
  @sorter.sort(edit services)
  Collision { changes: group, window, services, chains: @trace(risks) }
}

// Gives each service's cause just once, so the chains don't grow with the number of paths. The last
// service to be lost is traced first, so that chains start from their far ends.
fn Examiner.trace(edit self, risks: Risks) -> List<Step> {
  @steps.clear()
  while @waiting.pop() is some(first) {
    if @statuses[@outage.place(first)] is :traced { continue }
    var service = first
    loop {
      place = @outage.place(service)
      if replace(edit @statuses[place], :traced) is :traced {
        @steps.push(Step { service, cause: none })
        break
      }

      cause = @outage.losses[place].cause
      @steps.push(Step { service, cause })
      if cause is :no_alternative(need) {
        for link in reverse risks.graph.alternatives(need) { @waiting.push(link.provider) }
      }

      :requires(provider) = cause else break
      service = provider
    }
  }

  copy @steps
}
