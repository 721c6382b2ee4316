// Closes the dependency matrix, counting every alternative as a dependency.
//
// The closure is kept as a product of factors, each of which adds two rows to another. They're in
// an order that finishes a service's row before any dependent reads it, so one pass is enough.
import ./plan { Plan, ServiceId }
import ./rows { Row }

type Factor { first: ServiceId, second: ServiceId, to: ServiceId }

pub type Closure { factors: List<Factor> }

// Multiplies a strip by the closure. A service is then set in a lane if it was before, or if it
// depends on one that was.
pub simd fn Closure.multiply(self, edit strip: [Row]) {
  for factor in @factors {
    strip[factor.to] = strip[factor.to].union(strip[factor.first].union(strip[factor.second]))
  }
}

pub fn Closure.new(plan: Plan) -> Closure {
  var factors = List<Factor>()
  factors.reserve_exact(plan.needs.items.size / 2 + plan.services.count())

  // The members of a cycle all get the same row, which is gathered in the first of them.
  each_component(plan, members => {
    for member in members {
      for pair in plan.providers(member).chunks(2) {
        factors.push(Factor { first: pair[0], second: pair[pair.size - 1], to: members[0] })
      }
    }

    for to in members[1..] {
      factors.push(Factor { first: members[0], second: members[0], to })
    }
  })

  Closure { factors }
}

const unseen: u32 = 0
const finished = u32.max_value()

// `lowest` is the lowest rank that the service has been found to depend on.
type Visit { service: ServiceId, next_provider: Size, lowest: u32 }

// Visits each largest group of services that all depend on each other, after those that it needs.
// This is Tarjan's algorithm, where a service's rank is its position in `open`, counting from 1.
inline fn each_component(plan: Plan, visit: fn([ServiceId])) {
  var ranks = List.filled(plan.services.count(), unseen)
  var open = List<ServiceId>(), path = List<Visit>()
  for root in 0..ServiceId(ranks.size) {
    if ranks[root] != unseen { continue }
    if plan.providers(root).all(provider => ranks[provider] == finished) {
      ranks[root] = finished
      visit([root])
      continue
    }

    path.push(Visit { service: root, next_provider: 0, lowest: finished })
    while path.pop() is some(step) {
      service = step.service
      if ranks[service] == unseen {
        open.push(service)
        ranks[service] = u32(open.size)
      }

      providers = plan.providers(service)
      var next = step.next_provider, lowest = min(step.lowest, ranks[service])
      while next < providers.size and ranks[providers[next]] != unseen {
        lowest = min(lowest, ranks[providers[next]])
        next += 1
      }

      if next < providers.size {
        path.push(Visit { service, next_provider: next + 1, lowest })
        path.push(Visit { service: providers[next], next_provider: 0, lowest: finished })
      } else if lowest == ranks[service] {
        members = open[lowest - 1..]
        for member in members { ranks[member] = finished }
        visit(members)
        open.truncate(lowest - 1)
      } else {
        edit caller = path[path.size - 1]
        caller.lowest = min(caller.lowest, lowest)
      }
    }
  }
}
