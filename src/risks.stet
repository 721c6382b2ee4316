// A plan, with all that's worked out about it before the sweep through time.
//
// A change *threatens* a service that depends on something it stops, but that survives it alone.
// Changes *endanger* a service if those of them that threaten it take it down together. Adding a
// change never hides a danger, even if it stops that service outright. The slots rely on that.
import parallel
import ./breaches {
  Binding, Breach, are_bindings, are_breaches, find_bindings, find_breaches, is_listed,
}
import ./closure { close, dependents_of, is_closure }
import ./factors { Product, is_set, set_lane }
import ./graph { Graph, LinkId, first_link, graph_has_need, is_required }
import ./meaning {
  all_is_up_at_rest, down_is_settled, has_no_breach, is_down, is_down_alone, keeps_calendar,
  threatens,
}
import ./plan { ChangeId, NeedId, Plan, ServiceId }
import ./reach { Reach, are_cut, ends_at }
import ./rows { Lane, Row, lanes }
import ./timetable { Timetable }

pub type Risks {
  pub readonly plan: Plan,
  pub readonly timetable: Timetable,
  pub readonly graph: Graph,
  pub readonly reach: Reach,
  pub readonly breaches: List<Breach>,
  closure: Product,
}
  claim @plan.is_whole()
  claim @timetable.divides(@plan.windows)
  claim @graph.matches(@plan)
  claim @reach.matches(@plan, @graph)
  claim is_closure(@closure, @plan)
  claim are_breaches(@breaches, @plan, 0, @plan.windows.size)

pub fn Risks.new(take plan: Plan) -> Risks {
  require plan.is_whole()

  // Each batch has to set up some space for every service and need, so it mustn't be too small.
  batch_size = (plan.services.count() + plan.needs.providers().size) / 96
  (graph, (closure, timetable)) = parallel.both_complete(
    () => Graph(plan),
    () => parallel.both_complete(
      () => close(plan),
      () => Timetable(plan.windows, batch_size, plan.margin),
    ),
  )

  reach = Reach(plan, graph)
  breaches = find_breaches(plan, closure)
  Risks { plan, timetable, graph, reach, breaches, closure }
}

// Returns, for each service, which of these changes threaten it.
pub fn Risks.threats(self, changes: [ChangeId]) -> List<Row> {
  require changes.size <= lanes
  claim result.size == @plan.services.count()
  claim every service: ServiceId {
    every lane: Lane {
      if service < @plan.services.count() {
        is_set(result, service, lane)
          == (lane < changes.size and threatens(@plan, changes[lane], service))
      }
    }
  }

  var strip = dependents_of(@closure, @plan, changes)
  spec affected = strip
  for next, change in changes {
    invariant every service: ServiceId {
      every lane: Lane {
        is_set(strip, service, lane)
          == (is_set(affected, service, lane)
            and not (lane < next and is_down_alone(@plan, changes[lane], service)))
      }
    }

    down = @reach.down(change)
    prove every service: ServiceId { down.has(service) == is_down_alone(@plan, change, service) }
    set_lane(edit strip, down, next, false)
  }

  strip
}

// Returns the rules that bind each of these changes.
pub fn Risks.bindings(self, changes: [ChangeId]) -> List<List<Binding>> {
  claim result.size == changes.size
  claim every lane, change in changes {
    are_bindings(result[lane], @plan, change, @plan.rules.size)
  }

  find_bindings(@plan, @closure, changes)
}

pub fn Risks.breach_count(self) -> Size {
  claim (result == 0) == has_no_breach(@plan)

  prove if @breaches.first() is some(first) {
    is_listed(@breaches, first.change, first.binding.rule)
      and not keeps_calendar(@plan, first.change, @plan.windows[first.change])
  }

  @breaches.size
}

pub inline fn Risks.has_breach(self, change: ChangeId) -> Bool {
  @breaches.get(@breaches.partition_point(breach => breach.change < change))?.change == change
}

pub inline fn Risks.takes_down(self, change: ChangeId, service: ServiceId) -> Bool {
  claim result == is_down_alone(@plan, change, service)

  @reach.takes_down(change, service)
}

// A change that takes down an alternative either cuts its link or takes down the service too.
pub proof fn is_cut_or_down(risks: Risks, service: ServiceId, need: NeedId) {
  spec plan = risks.plan

  require plan.has_need(service, need)

  claim every change: ChangeId {
    every at, provider in plan.alternatives(need) {
      if is_down_alone(plan, change, provider) and not is_down_alone(plan, change, service) {
        not is_required(plan, need)
          and any link in risks.reach.cut_list(change) { link == first_link(plan, need) + at }
      }
    }
  } by {
    link_is_cut(risks, change, service, need, at)
  }
}

proof fn link_is_cut(risks: Risks, change: ChangeId, service: ServiceId, need: NeedId, at: Int) {
  spec plan = risks.plan

  require plan.has_need(service, need), 0 <= at < plan.alternatives(need).size
  require is_down_alone(plan, change, plan.alternatives(need)[at]),
    not is_down_alone(plan, change, service)

  claim not is_required(plan, need)
  claim any link in risks.reach.cut_list(change) { link == first_link(plan, need) + at }

  (provider, stopped) = (plan.alternatives(need)[at], plan.stops.list(change))
  all_is_up_at_rest(plan, provider)
  down_is_settled(plan, stopped)
  graph_has_need(risks.graph, plan, service, need)
  link = LinkId(first_link(plan, need) + at)
  prove are_cut(risks.reach.cut_list(change), plan, risks.graph, stopped)
  prove ends_at(risks.graph.dependents.list(provider), link, id => is_down(plan, stopped, id))
}

// `other` is of the same need as `link`, and its provider survives the change.
pub spec fn Risks.is_left(self, change: ChangeId, link: LinkId, other: LinkId) -> Bool {
  @graph.links.get(link) is some(need)
    and need.first <= other < need.end
    and @graph.links.get(other) is some(left)
    and not is_down_alone(@plan, change, left.provider)
}

// Given a link that a change cuts, returns those of the same need that it doesn't. There's always
// one.
pub fn Risks.links_left(self, change: ChangeId, link: LinkId) -> List<LinkId> {
  claim every other: LinkId { result.has(other) == @is_left(change, link, other) }

  var left = List<LinkId>()
  for next in @graph.links[link].first..@graph.links[link].end {
    if not @takes_down(change, @graph.links[next].provider) { left.push(next) }
  }

  left
}
