// Finds the changes that are safe alone but cause an outage together.
import parallel
import ./plan { ChangeId, Plan, ServiceId }
import ./postponements { Postponement }
import ./risks { Risks }
import ./window { Time, Window }

// All of the changes are under way throughout the window, and it takes all of them to bring each of
// the services down. Both lists are in ascending order.
pub data Collision { changes: List<ChangeId>, window: Window, services: List<ServiceId> }

// Returns every pair that collides. There can be exponentially many larger groups, so it returns
// enough of those to account for every postponement, and every endangered service at every moment.
pub fn find(risks: Risks, postponed: [Postponement]) -> List<Collision> {
  var found = colliding_pairs(risks)
  for postponement in postponed {
    if postponement.culprits.size > 2 { found.push(collision_of(risks, postponement.culprits)) }
  }

  found.append(unexplained_groups(risks, found))
  found.sort_by(collision => (collision.window.start, collision.changes[..]))
  found
}

fn colliding_pairs(risks: Risks) -> List<Collision> {
  windows = risks.plan.windows
  by_first = parallel.filled_by(windows.size, id => {
    first = ChangeId(id)
    var rivals = risks.rivals_of(first)
    rivals.retain(second => first < second and windows[first].overlaps(windows[second]))
    rivals.filter_map(second => examine(risks, [first, second]))
  })

  by_first.flatten()
}

// Sweeps through time, and finds culprits for each endangered service that no collision explains.
fn unexplained_groups(risks: Risks, known: [Collision]) -> List<Collision> {
  plan = risks.plan
  var found = List<Collision>(), under_way = List<ChangeId>()
  var changes_to_come = plan.changes_by_start().reversed()
  var known_to_come = known.sorted_indexes((a, b) => a.window.start > b.window.start)
  var explained_until = Map<ServiceId, Time>()
  for now in turning_points(plan) {
    under_way.retain(change => plan.windows[change].covers(now))
    while changes_to_come.last() is some(change) and plan.windows[change].start == now {
      under_way.push(change)
      _ = changes_to_come.pop()
    }

    while known_to_come.last() is some(at) and known[at].window.start == now {
      explain(edit explained_until, known[at])
      _ = known_to_come.pop()
    }

    for service in risks.endangered(under_way, id => not is_explained(explained_until, id, now)) {
      if is_explained(explained_until, service, now) { continue }
      collision = collision_of(risks, risks.culprits(under_way, service))
      explain(edit explained_until, collision)
      found.push(collision)
    }
  }

  found
}

fn explain(edit explained_until: Map<ServiceId, Time>, collision: Collision) {
  for service in collision.services {
    edit until = explained_until.get_or_insert(service, collision.window.end)
    until = max(until, collision.window.end)
  }
}

fn is_explained(explained_until: Map<ServiceId, Time>, service: ServiceId, now: Time) -> Bool {
  explained_until.get(service) is some(until) and now < until
}

// Ends count too, since one group may outlast another that explained the same service.
fn turning_points(plan: Plan) -> List<Time> {
  var times = plan.windows.flat_map(window => [window.start, window.end]).sorted()
  times.dedup()
  times
}

fn collision_of(risks: Risks, culprits: [ChangeId]) -> Collision {
  examine(risks, culprits) else panic("culprits collide")
}

// The group's windows have to share a moment. Returns none if no outage takes the whole group.
fn examine(risks: Risks, group: [ChangeId]) -> Collision? {
  var services = risks.outage(group).down.list()
  services.retain(service => group.all(change => risks.threatens(change, service)))
  if services.is_empty() { return none }

  var window = risks.plan.windows[group[0]]
  for spared in group {
    window = window.shared_with(risks.plan.windows[spared])
    without = risks.outage(group.filter(change => change != spared))
    services.retain(service => not without.down.has(service))
  }

  if services.is_empty() { none } else { Collision { changes: group, window, services } }
}
