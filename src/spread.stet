// Spreads losses through the dependency matrix, in all the lanes of a strip at once.
import ./graph { Dependent, Graph, graph_has_need, links_are_alternatives, required }
import ./meaning { down_is_least, is_down, is_settled, is_unmet }
import ./plan { NeedId, Plan, ServiceId }
import ./rows { Lane, Row, lanes }
import ./strip { Strip }

// For each lane, the services that are stopped in it.
pub spec data Stops { by_lane: List<List<ServiceId>> }

pub spec fn Stops.at(self, lane: Lane) -> [ServiceId] {
  if lane < @by_lane.size { @by_lane[lane] } else { [] }
}

pub spec fn is_outage(strip: Strip, plan: Plan, stops: Stops) -> Bool {
  every service: ServiceId {
    every lane: Lane {
      strip.holds(service, lane) == is_down(plan, stops.at(lane), service)
    }
  }
}

// The strip has just what's stopped, and none of that has been spread.
pub spec fn is_start(strip: Strip, stops: Stops) -> Bool {
  every service: ServiceId {
    every lane: Lane {
      strip.holds(service, lane) == stops.at(lane).has(service)
        and (not strip.holds(service, lane) or strip.waits(service))
    }
  }
}

spec fn is_forced(strip: Strip, plan: Plan, stops: Stops) -> Bool {
  every service: ServiceId {
    every lane: Lane {
      if strip.holds(service, lane) { is_down(plan, stops.at(lane), service) }
    }
  }
}

// All that follows directly from the rows that aren't waiting is in the strip.
spec fn has_spread(strip: Strip, plan: Plan) -> Bool {
  every service: ServiceId {
    every need: NeedId {
      every lane: Lane {
        if is_unmet(plan, service, need, id => strip.holds(id, lane) and not strip.waits(id)) {
          strip.holds(service, lane)
        }
      }
    }
  }
}

// No row has lost anything, and those that have gained are waiting.
spec fn has_grown(was: Strip, now: Strip) -> Bool {
  every service: ServiceId {
    (not was.waits(service) or now.waits(service)) and every lane: Lane {
      now.holds(service, lane) == was.holds(service, lane)
        or (now.holds(service, lane) and now.waits(service))
    }
  }
}

// Multiplies the dependency matrix into the strip until it stays the same. Only the rows that have
// changed are multiplied again.
pub simd fn spread(
  edit strip: Strip,
  graph: Graph,
  plan: ProofOnly<Plan>,
  stops: ProofOnly<Stops>,
) {
  proved require graph.matches(plan), is_start(strip, stops)
  claim is_outage(strip, plan, stops)

  prove every need: NeedId {
    need >= plan.needs.count() or plan.alternatives(need).has(plan.alternatives(need)[0])
  }

  loop {
    invariant is_forced(strip, plan, stops) and has_spread(strip, plan)
    invariant every lane: Lane {
      every service in stops.at(lane) { strip.holds(service, lane) }
    }

    spec before = strip
    provider = strip.pop() else break
    tell_dependents(edit strip, graph, provider, plan, stops)
    prove every service: ServiceId {
      every need: NeedId {
        every lane: Lane {
          if is_unmet(plan, service, need, id => strip.holds(id, lane) and not strip.waits(id)) {
            strip.holds(service, lane)
          }
        }
      }
    } by {
      if not plan.alternatives(need).has(provider) {
        prove is_unmet(plan, service, need, id => before.holds(id, lane) and not before.waits(id))
      }
    }
  }

  prove every lane: Lane {
    every service: ServiceId {
      if is_down(plan, stops.at(lane), service) { strip.holds(service, lane) }
    }
  } by {
    down_is_least(plan, stops.at(lane), id => strip.holds(id, lane))
  }
}

inline fn tell_dependents(
  edit strip: Strip,
  graph: Graph,
  provider: ServiceId,
  plan: ProofOnly<Plan>,
  stops: ProofOnly<Stops>,
) {
  proved require graph.matches(plan), is_forced(strip, plan, stops)
  claim is_forced(strip, plan, stops) and has_grown(old strip, strip)
  claim every service: ServiceId {
    every need: NeedId {
      if plan.has_need(service, need) and plan.alternatives(need).has(provider) {
        is_told(strip, plan, service, need)
      }
    }
  } by {
    graph_has_need(graph, plan, service, need)
  }

  prove every lane: Lane { is_settled(plan, id => is_down(plan, stops.at(lane), id)) }

  down = strip.row(provider)
  dependents = graph.dependents.at(provider)
  for done, dependent in dependents {
    invariant is_forced(strip, plan, stops) and has_grown(old strip, strip)
    invariant every told in dependents[..done] {
      every need: NeedId {
        if told.stands_for(plan, need, provider) { is_told(strip, plan, told.service, need) }
      }
    }

    prove dependent.is_in(plan, provider)
    lost = newly_lost(strip, graph, down, dependent, plan, proof_only(provider)) else continue
    prove every lane: Lane {
      if lost.holds(lane) { is_down(plan, stops.at(lane), dependent.service) }
    }

    strip.add(graph, dependent.service, lost)
  }
}

// The service is down in each lane in which this need is unmet, unless an alternative is waiting.
spec fn is_told(strip: Strip, plan: Plan, service: ServiceId, need: NeedId) -> Bool {
  every lane: Lane {
    if is_unmet(plan, service, need, id => strip.holds(id, lane) and not strip.waits(id)) {
      strip.holds(service, lane)
    }
  }
}

// Intersects the rows of a need's alternatives, starting from the lanes in which one is `down`.
// Returns none if that adds nothing to the dependent's row, or is left to one that's waiting.
inline fn newly_lost(
  strip: Strip,
  graph: Graph,
  down: Row,
  dependent: Dependent,
  plan: ProofOnly<Plan>,
  provider: ProofOnly<ServiceId>,
) -> Row? {
  proved require graph.matches(plan)
  claim every need: NeedId {
    if dependent.stands_for(plan, need, provider) {
      every lane: Lane {
        if result is some(lost) and lost.holds(lane) {
          is_unmet(plan, dependent.service, need, id => strip.holds(id, lane))
        } else {
          not down.holds(lane)
            or strip.holds(dependent.service, lane)
            or not is_unmet(
              plan,
              dependent.service,
              need,
              id => strip.holds(id, lane) and not strip.waits(id),
            )
        }
      }
    }
  } by {
    links_are_alternatives(graph, plan, dependent, need, provider)
  }

  var left =
    down.intersection(strip.row(dependent.partner)).difference(strip.row(dependent.service))
  if left.is_empty() { return none }
  if dependent.link == required { return left }
  spec first = left
  links = graph.alternatives(dependent.link)
  own = Int(dependent.link) - links[0].first

  // Going outward soon meets one that's up or waiting, in whatever order they're lost.
  for distance in 0..links.size {
    invariant every lane: Lane {
      left.holds(lane)
        == (first.holds(lane) and every at in 0..links.size {
          if own - distance < at < own + distance { strip.holds(links[at].provider, lane) }
        })
    }

    before = links[max(own - distance, 0)].provider
    after = links[min(own + distance, links.size - 1)].provider
    left = left.intersection(strip.row(before)).intersection(strip.row(after))
    if left.is_empty() or strip.is_queued(before) or strip.is_queued(after) { return none }
  }

  left
}
