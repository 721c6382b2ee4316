// Works out which services each change puts at risk, and so which changes could collide.
//
// A change *threatens* a service that depends on something it stops, but that survives it alone.
// Changes *endanger* a service if those of them that threaten it take it down together. Adding a
// change never hides a danger, even if it stops that service outright. The slots rely on that.
import parallel
import ./bits { Bits }
import ./graph { Graph }
import ./reach { Reach }
import ./matrix
import ./outage { Dependent, Outage, down_in_each, find_dependents, max_scenarios }
import ./plan { ChangeId, Plan, ServiceId }

pub type Risks {
  pub readonly plan: Plan,
  pub readonly graph: Graph,
  pub readonly reach: Reach,
  dependents: List<List<Dependent>>,
  threats: List<Bits>,  // For each service, the changes that threaten it.
  rivals: List<Bits>,   // For each change, the changes that threaten a service that it does.
}

pub fn Risks.new(take plan: Plan) -> Risks {
  dependents = find_dependents(plan)
  var threatened = reach_of_changes(plan, dependents)
  threatened.parallel_each((change, edit services) => {
    services.remove_all(Outage(plan, dependents, [ChangeId(change)]).down)
  })

  // This product intersects the rows of every pair of changes.
  threats = matrix.transposed(threatened, plan.services.count())
  rivals = matrix.product(threatened, threats, plan.changes.count())
  graph = Graph(plan)
  reach = Reach(plan, graph)
  Risks { plan, graph, reach, dependents, threats, rivals }
}

// Returns, for each change, what it stops and all that depends on that, even as an alternative.
fn reach_of_changes(plan: Plan, dependents: [List<Dependent>]) -> List<Bits> {
  width = plan.services.count()
  edges = parallel.map(dependents, row => Bits.of(width, row.map(dependent => dependent.service)))
  stops = parallel.filled_by(plan.changes.count(), change => Bits.of(width, plan.stops.at(change)))
  matrix.product(stops, matrix.closure(edges), width)
}

pub fn Risks.outage(self, changes: [ChangeId]) -> Outage { Outage(@plan, @dependents, changes) }

pub fn Risks.threatens(self, change: ChangeId, service: ServiceId) -> Bool {
  @threats[service].has(change)
}

// Returns the only other changes that can be in a collision with this one, in ascending order.
pub fn Risks.rivals_of(self, change: ChangeId) -> List<ChangeId> {
  @rivals[change].list().filter(other => other != change)
}

// Returns the services of interest that these changes endanger, in ascending order.
pub fn Risks.endangered(
  self,
  changes: [ChangeId],
  is_of_interest: fn(ServiceId) -> Bool,
) -> List<ServiceId> {
  var found = List<ServiceId>(), in_doubt = Map<List<ChangeId>, List<ServiceId>>()
  for service in @outage(changes).down.list() {
    if not is_of_interest(service) { continue }
    threats = changes.filter(change => @threatens(change, service))
    if threats.size >= 2 { in_doubt.get_or_insert(threats, []).push(service) }
  }

  // Those may be down because of one change alone, so try each again under just its threats.
  scenarios = in_doubt.keys()
  for batch in scenarios.chunks(max_scenarios) {
    down = down_in_each(@plan, @dependents, batch)
    for lane, threats in batch {
      found.append(in_doubt[threats].filter(service => ((down[service] >> lane) & 1) != 0))
    }
  }

  found.sorted()
}

// Returns the services that a change threatens, and that are endangered when it joins the others.
pub fn Risks.endangered_by(self, change: ChangeId, others: [ChangeId]) -> List<ServiceId> {
  @endangered(others + [change], service => @threatens(change, service))
}

// Given changes that endanger a service, returns some that still do, with none to spare.
pub fn Risks.culprits(self, changes: [ChangeId], service: ServiceId) -> List<ChangeId> {
  var group = changes.filter(change => @threatens(change, service)).sorted()
  for change in group.reversed() {
    others = group.filter(other => other != change)
    if @outage(others).down.has(service) { group = others }
  }

  group
}
