// A plan, with all that's worked out about it that doesn't depend on time.
//
// A change *threatens* a service that depends on something it stops, but that survives it alone.
// Changes *endanger* a service if those of them that threaten it take it down together. Adding a
// change never hides a danger, even if it stops that service outright. The slots rely on that.
import parallel
import ./closure { close, is_closure }
import ./factors { Product, is_set }
import ./graph { Graph, LinkId }
import ./meaning { depends_on, is_down_alone, threatens }
import ./plan { ChangeId, Plan, ServiceId }
import ./reach { Reach }
import ./rows { Lane, Row, empty_row, empty_row_holds_nothing, lanes }
import ./timetable { Timetable }

pub type Risks {
  pub readonly plan: Plan,
  pub readonly timetable: Timetable,
  pub readonly graph: Graph,
  pub readonly reach: Reach,
  closure: Product,
}
  claim @graph.matches(@plan)
  claim @reach.matches(@plan, @graph)
  claim is_closure(@closure, @plan)

pub fn Risks.new(take plan: Plan) -> Risks {
  require plan.is_whole()

  // Each batch has to set up some space for every service and need, so it mustn't be too small.
  batch_size = (plan.services.count() + plan.needs.providers().size) / 96
  (graph, (closure, timetable)) = parallel.both_complete(
    () => Graph(plan),
    () => parallel.both_complete(() => close(plan), () => Timetable(plan.windows, batch_size)),
  )

  reach = Reach(plan, graph)
  Risks { plan, timetable, graph, reach, closure }
}

// Returns, for each service, which of these changes threaten it.
pub fn Risks.threats(self, changes: [ChangeId]) -> List<Row> {
  require changes.size <= lanes
  claim every service: ServiceId {
    every lane: Lane {
      if service < @plan.services.count() {
        is_set(result, service, lane)
          == (lane < changes.size and threatens(@plan, changes[lane], service))
      }
    }
  }

  proof empty_row_holds_nothing()
  var strip = List.filled(@graph.size(), empty_row)
  for next, change in changes {
    invariant every service: ServiceId {
      every lane: Lane {
        is_set(strip, service, lane)
          == (lane < next and @plan.stops.list(changes[lane]).has(service))
      }
    }

    set_lane(edit strip, @plan.stops.at(change), next, true)
  }

  @closure.multiply(edit strip)
  spec reached = strip
  for next, change in changes {
    invariant every service: ServiceId {
      every lane: Lane {
        is_set(strip, service, lane)
          == (is_set(reached, service, lane)
            and not (lane < next and is_down_alone(@plan, changes[lane], service)))
      }
    }

    down = @reach.down(change)
    prove every service: ServiceId { down.has(service) == is_down_alone(@plan, change, service) }
    set_lane(edit strip, down, next, false)
  }

  strip
}

inline fn set_lane(edit strip: [Row], services: [ServiceId], only: Lane, value: Bool) {
  claim every id: ServiceId {
    every lane: Lane {
      is_set(strip, id, lane)
        == if lane == only and services.has(id) { value } else { is_set(old strip, id, lane) }
    }
  }

  for done, service in services {
    invariant every id: ServiceId {
      every lane: Lane {
        is_set(strip, id, lane)
          == if lane == only and services[..done].has(id) {
            value
          } else {
            is_set(old strip, id, lane)
          }
      }
    }

    if value { strip[service].add(only) } else { strip[service].remove(only) }
  }
}

// Given a link that a change cuts, returns those of the same need that it doesn't. There's always
// one.
pub fn Risks.links_left(self, change: ChangeId, link: LinkId) -> List<LinkId> {
  var left = List<LinkId>()
  for other in @graph.links[link].first..@graph.links[link].end {
    if not @reach.takes_down(change, @graph.links[other].provider) { left.push(other) }
  }

  left
}
