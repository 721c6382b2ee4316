// Closes the dependency matrix, counting every alternative as a dependency.
//
// The closure is kept as a product of factors. They're in an order that finishes a service's row
// before any dependent reads it, so one pass is enough.
part proofs/closure

import ./factors { Factor, Product, is_set, set_lane }
import ./meaning { affects, depends_directly, depends_on, depends_through, passes_to_dependencies }
import ./plan { ChangeId, Plan, ServiceId }
import ./rows { Lane, Row, empty_row, lanes }

// No indirect dependency is missed or made up, even with cycles.
pub spec fn is_closure(product: Product, plan: Plan) -> Bool {
  every service: ServiceId {
    every provider: ServiceId {
      if service < plan.services.count() {
        product.carries(provider, service) == depends_on(plan, service, provider)
      }
    }
  }
}

pub fn close(plan: Plan) -> Product {
  claim is_closure(result, plan)

  prove every service: ServiceId { depends_on(plan, service, service) } by {
    depends_directly(plan, service, service)
  }

  count = plan.services.count()
  var search = Search {
    product: Product.identity(plan.needs.providers().size / 2 + count),
    ranks: List.filled(count, unseen),
  }

  for root in 0..ServiceId(count) {
    invariant search.is_valid(plan) and search.path.is_empty()
    invariant every service in 0..root { search.ranks[service] == finished }

    if search.ranks[root] != unseen { continue }
    if plan.providers(root).all(provider => search.ranks[provider] == finished) {
      search.finish_alone(plan, root)
      continue
    }

    search.begin(plan, root)
    while not search.path.is_empty() {
      invariant search.is_valid(plan) and search.ranks[root] != unseen
      invariant every service in 0..root { search.ranks[service] == finished }

      search.advance(plan)
    }
  }

  take search.product
}

// Returns, for each service, which of these changes stop it or something that it depends on.
pub inline fn dependents_of(closure: Product, plan: Plan, changes: [ChangeId]) -> List<Row> {
  require changes.size <= lanes
  proved require is_closure(closure, plan)
  claim result.size == plan.services.count()
  claim every service: ServiceId {
    every lane: Lane {
      if service < plan.services.count() {
        is_set(result, service, lane)
          == (lane < changes.size and affects(plan, changes[lane], service))
      }
    }
  }

  var strip = List.filled(plan.services.count(), empty_row)
  for next, change in changes {
    invariant every service: ServiceId {
      every lane: Lane {
        is_set(strip, service, lane)
          == (lane < next and plan.stops.list(changes[lane]).has(service))
      }
    }

    set_lane(edit strip, plan.stops.at(change), next, true)
  }

  closure.multiply(edit strip)
  strip
}

inline fn add_factor(edit product: Product, plan: Plan, factor: Factor) {
  proved require makes_up_nothing(product, plan)
  proved require depends_on(plan, factor.to, factor.first),
    depends_on(plan, factor.to, factor.second)
  claim makes_up_nothing(product, plan) and has_grown(old product, product)
  claim was_added(old product, factor.first, product, factor.to)
  claim was_added(old product, factor.second, product, factor.to)

  prove every from: ServiceId {
    if depends_on(plan, factor.first, from) { depends_on(plan, factor.to, from) }
  } by {
    depends_through(plan, factor.to, factor.first, from)
  }

  product.push(factor)
}

inline fn add_providers(edit product: Product, plan: Plan, member: ServiceId, to: ServiceId) {
  proved require makes_up_nothing(product, plan), depends_on(plan, to, member)
  claim makes_up_nothing(product, plan) and has_grown(old product, product)
  claim every provider: ServiceId {
    if plan.names(member, provider) { was_added(old product, provider, product, to) }
  }

  providers = plan.providers(member)
  prove every provider in providers { depends_on(plan, to, provider) } by {
    depends_directly(plan, member, provider)
    depends_through(plan, to, member, provider)
  }

  var at: Size = 0
  while at < providers.size {
    invariant makes_up_nothing(product, plan) and has_grown(old product, product)
    invariant every done, provider in providers {
      done >= at or was_added(old product, provider, product, to)
    }

    second = providers[min(at + 1, providers.size - 1)]
    add_factor(edit product, plan, Factor { first: providers[at], second, to })
    at += 2
  }
}

// The members of a cycle all get the same row, which is gathered in the first of them.
inline fn add_component(edit product: Product, plan: Plan, members: [ServiceId]) {
  proved require makes_up_nothing(product, plan)
  proved require every one in members {
    every other in members { depends_on(plan, one, other) }
  }

  proved require every member in members {
    every provider: ServiceId {
      if plan.names(member, provider) {
        members.has(provider) or misses_nothing(product, plan, provider)
      }
    }
  }

  claim makes_up_nothing(product, plan)
  claim every member in members { misses_nothing(product, plan, member) }
  claim every service: ServiceId {
    if misses_nothing(old product, plan, service) { misses_nothing(product, plan, service) }
  }

  head = members[0]
  for member in members {
    invariant makes_up_nothing(product, plan) and has_grown(old product, product)

    add_providers(edit product, plan, member, head)
  }

  spec gathered = product
  proof is_gathered(old product, gathered, plan, members)
  for at in 1..members.size {
    // The head's row has been passed to each member so far.
    invariant every done in 0..at { was_added(gathered, head, product, members[done]) }

    add_factor(edit product, plan, Factor { first: head, second: head, to: members[at] })
  }

  prove every member in members {
    every from: ServiceId {
      if depends_on(plan, member, from) { gathered.carries(from, head) }
    }
  } by {
    depends_through(plan, head, member, from)
  }
}

const unseen: u32 = 0
const finished = u32.max_value()

// `lowest` is the lowest rank that the service has been found to depend on.
type Visit { rank: u32, next_provider: Size, lowest: u32 }

// Finds each largest group of services that all depend on each other, after those that it needs.
// This is Tarjan's algorithm, where a service's rank is its position in `open`, counting from 1.
type Search {
  product: Product,
  ranks: List<u32>,
  open: List<ServiceId> = [],
  path: List<Visit> = [],
}

inline fn Search.finish_alone(edit self, plan: Plan, service: ServiceId) {
  proved require @is_valid(plan), @path.is_empty()
  proved require every provider: ServiceId {
    if plan.names(service, provider) { rank_of(@ranks, provider) == finished }
  }

  claim @is_valid(plan) and @path.is_empty() and have_risen(old @ranks, @ranks)
  claim rank_of(@ranks, service) == finished

  @ranks[service] = finished
  add_component(edit @product, plan, [service])
}

inline fn Search.begin(edit self, plan: Plan, service: ServiceId) {
  proved require @is_valid(plan), rank_of(@ranks, service) == unseen
  proved require @open.size == 0 or depends_on(plan, @open[@open.size - 1], service)
  claim @is_valid(plan) and have_risen(old @ranks, @ranks) and rank_of(@ranks, service) != unseen

  prove every earlier in @open { depends_on(plan, earlier, service) } by {
    depends_through(plan, earlier, @open[@open.size - 1], service)
  }

  @open.push(service)
  rank = Rank(@open.size)
  @ranks[service] = rank
  proof path_stays(plan, old self, self, @path, rank - 1)
  @path.push(Visit { rank, next_provider: 0, lowest: rank })
}

type Rank = u32 where unseen < it < finished

// Goes through a visit's providers, as far as the first that's unseen.
inline fn Search.scan(self, plan: Plan, visit: Visit, providers: [ServiceId]) -> Visit {
  proved require @is_ranked(plan), visit.covers(plan, @ranks, @open, @open.size)
  proved require providers == plan.provider_list(@open[visit.rank - 1])
  claim result.rank == visit.rank and result.covers(plan, @ranks, @open, @open.size)
  claim if providers.get(result.next_provider) is some(next) { rank_of(@ranks, next) == unseen }

  proof leads_to_providers(plan, self, visit)
  var next = visit.next_provider, lowest = visit.lowest
  while next < providers.size and @ranks[providers[next]] != unseen {
    lowest = min(lowest, @ranks[providers[next]])
    next += 1
  }

  Visit { rank: visit.rank, next_provider: next, lowest }
}

inline fn Search.advance(edit self, plan: Plan) {
  proved require @is_valid(plan)
  claim @is_valid(plan) and have_risen(old @ranks, @ranks)

  last = @path.pop() else return
  providers = plan.providers(@open[last.rank - 1])
  visit = @scan(plan, last, providers)
  if visit.next_provider < providers.size {
    proof leads_to_providers(plan, self, visit)
    @path.push(visit)
    @begin(plan, providers[visit.next_provider])
  } else if visit.lowest == visit.rank {
    @finish(plan, visit)
  } else {
    @go_back(plan, visit)
  }
}

inline fn Search.finish(edit self, plan: Plan, visit: Visit) {
  proved require @has_ended(plan, visit), visit.lowest == visit.rank
  claim @is_valid(plan) and have_risen(old @ranks, @ranks)

  members = @open[visit.rank - 1..]
  prove every one in members {
    every other in members { depends_on(plan, one, other) }
  } by {
    depends_through(plan, one, @open[@open.size - 1], members[0])
  }

  add_component(edit @product, plan, members)
  set_finished(edit @ranks, members)
  @open.truncate(visit.rank - 1)
  proof path_stays(plan, old self, self, @path, visit.rank - 1)
}

inline fn set_finished(edit ranks: [u32], members: [ServiceId]) {
  claim have_risen(old ranks, ranks)
  claim every service: ServiceId {
    rank_of(ranks, service)
      == if members.has(service) { finished } else { rank_of(old ranks, service) }
  }

  for member in members { ranks[member] = finished }
}

// Hands the services of a visit over to its caller, which is in a cycle with them.
inline fn Search.go_back(edit self, plan: Plan, visit: Visit) {
  proved require @has_ended(plan, visit), visit.lowest < visit.rank
  claim @is_valid(plan) and @ranks == old @ranks

  caller = @path.pop() else panic("a lower rank is that of an earlier visit")
  proof {
    depends_through(plan, @open[@open.size - 1], @open[visit.lowest - 1], @open[visit.rank - 2])
  }

  @path.push(Visit { ..caller, lowest: min(caller.lowest, visit.lowest) })
}
