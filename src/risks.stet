// A plan, with all that's worked out about it that doesn't depend on time.
//
// A change *threatens* a service that depends on something it stops, but that survives it alone.
// Changes *endanger* a service if those of them that threaten it take it down together. Adding a
// change never hides a danger, even if it stops that service outright. The slots rely on that.
import parallel
import ./closure { close, is_closure }
import ./factors { Product }
import ./graph { Graph, LinkId }
import ./plan { ChangeId, Plan }
import ./reach { Reach }
import ./rows { Row, empty_row, lanes }
import ./timetable { Timetable }

pub type Risks {
  pub readonly plan: Plan,
  pub readonly timetable: Timetable,
  pub readonly graph: Graph,
  pub readonly reach: Reach,
  closure: Product,
}
  claim @graph.matches(@plan)
  claim is_closure(@closure, @plan)

pub fn Risks.new(take plan: Plan) -> Risks {
  require plan.is_whole()

  // Each batch has to set up some space for every service and need, so it mustn't be too small.
  batch_size = (plan.services.count() + plan.needs.providers().size) / 96
  (graph, (closure, timetable)) = parallel.both_complete(
    () => Graph(plan),
    () => parallel.both_complete(() => close(plan), () => Timetable(plan.windows, batch_size)),
  )

  reach = Reach(plan, graph)
  Risks { plan, timetable, graph, reach, closure }
}

// Returns, for each service, which of these changes threaten it.
pub fn Risks.threats(self, changes: [ChangeId]) -> List<Row> {
  require changes.size <= lanes

  var strip = List.filled(@graph.size(), empty_row)
  for lane, change in changes {
    for service in @plan.stops.at(change) { strip[service].add(lane) }
  }

  @closure.multiply(edit strip)
  for lane, change in changes {
    for service in @reach.down(change) { strip[service].remove(lane) }
  }

  strip
}

// Given a link that a change cuts, returns those of the same need that it doesn't. There's always
// one.
pub fn Risks.links_left(self, change: ChangeId, link: LinkId) -> List<LinkId> {
  var left = List<LinkId>()
  for other in @graph.links[link].first..@graph.links[link].end {
    if not @reach.takes_down(change, @graph.links[other].provider) { left.push(other) }
  }

  left
}
