// What stays true throughout Tarjan's search, and why.
part of closure

spec fn makes_up_nothing(product: Product, plan: Plan) -> Bool {
  opaque
  every service: ServiceId {
    every provider: ServiceId {
      if product.carries(provider, service) { depends_on(plan, service, provider) }
    }
  }
}

spec fn misses_nothing(product: Product, plan: Plan, service: ServiceId) -> Bool {
  opaque
  every provider: ServiceId {
    if depends_on(plan, service, provider) { product.carries(provider, service) }
  }
}

spec fn has_grown(was: Product, now: Product) -> Bool {
  every from: ServiceId {
    every to: ServiceId {
      if was.carries(from, to) { now.carries(from, to) }
    }
  }
}

// All that was in the row of `source` is now in that of `to`.
spec fn was_added(was: Product, source: ServiceId, now: Product, to: ServiceId) -> Bool {
  every from: ServiceId {
    if was.carries(from, source) { now.carries(from, to) }
  }
}

proof fn is_gathered(was: Product, now: Product, plan: Plan, members: [ServiceId]) {
  require members.size > 0
  require every member in members {
    every provider: ServiceId {
      if plan.names(member, provider) {
        was_added(was, provider, now, members[0])
          and (members.has(provider) or misses_nothing(was, plan, provider))
      }
    }
  }

  claim has_all_below(now, plan, members[0], members[0])

  head = members[0]
  prove every service: ServiceId {
    every provider: ServiceId {
      every from: ServiceId {
        if plan.names(service, provider) and depends_on(plan, provider, from) {
          depends_on(plan, service, from)
        }
      }
    }
  } by {
    depends_directly(plan, service, provider)
    depends_through(plan, service, provider, from)
  }

  passes_to_dependencies(plan, head, service => {
    (members.has(service) and now.carries(service, head)) or has_all_below(now, plan, service, head)
  })
}

// The row of `to` has all that a service depends on.
spec fn has_all_below(product: Product, plan: Plan, service: ServiceId, to: ServiceId) -> Bool {
  every from: ServiceId {
    if depends_on(plan, service, from) { product.carries(from, to) }
  }
}

spec fn Search.is_valid(self, plan: Plan) -> Bool {
  @is_ranked(plan) and is_path(plan, @ranks, @open, @path, @open.size)
}

spec fn Search.is_ranked(self, plan: Plan) -> Bool {
  @ranks.size == plan.services.count()
    and @open.size < finished
    and makes_up_nothing(@product, plan)
    and (every at, service in @open { rank_of(@ranks, service) == at + 1 })
    and (every service: ServiceId {
      rank = rank_of(@ranks, service)
      if rank == finished {
        misses_nothing(@product, plan, service)
      } else {
        rank == unseen or (rank <= @open.size and @open[rank - 1] == service)
      }
    })
    and every later in 0..@open.size {
      every earlier in 0..later + 1 { depends_on(plan, @open[earlier], @open[later]) }
    }
}

spec fn rank_of(ranks: [u32], service: ServiceId) -> u32 {
  if service < ranks.size { ranks[service] } else { unseen }
}

spec fn have_risen(was: [u32], now: [u32]) -> Bool {
  was.size == now.size and every service in 0..was.size { was[service] <= now[service] }
}

// The visits share out `open[..end]`. Each has its own service, and those up to the next visit's.
spec fn is_path(plan: Plan, ranks: [u32], open: [ServiceId], path: [Visit], end: Int) -> Bool {
  last = path.last() else return end == 0
  last.covers(plan, ranks, open, end)
    and is_path(plan, ranks, open, path[..path.size - 1], last.rank - 1)
}

// Those services lead back to the one whose rank is `lowest`, and are known to name none below it.
spec fn Visit.covers(self, plan: Plan, ranks: [u32], open: [ServiceId], end: Int) -> Bool {
  1 <= @lowest <= @rank <= end <= open.size
    and depends_on(plan, open[end - 1], open[@lowest - 1])
    and (every at, provider in plan.provider_list(open[@rank - 1]) {
      at >= @next_provider or rank_of(ranks, provider) >= @lowest
    })
    and every at in @rank..end {
      every provider: ServiceId {
        if plan.names(open[at], provider) { rank_of(ranks, provider) >= @lowest }
      }
    }
}

proof fn path_stays(plan: Plan, was: Search, now: Search, path: [Visit], end: Int) {
  require is_path(plan, was.ranks, was.open, path, end), have_risen(was.ranks, now.ranks)
  require end <= was.open.size, end <= now.open.size
  require every at in 0..end { was.open[at] == now.open[at] }
  claim is_path(plan, now.ranks, now.open, path, end)

  if path.last() is some(last) {
    path_stays(plan, was, now, path[..path.size - 1], last.rank - 1)
  }
}

proof fn leads_to_providers(plan: Plan, search: Search, visit: Visit) {
  spec open = search.open

  require search.is_ranked(plan), visit.covers(plan, search.ranks, open, open.size)

  claim every provider in plan.provider_list(open[visit.rank - 1]) {
    depends_on(plan, open[open.size - 1], provider)
  } by {
    depends_through(plan, open[open.size - 1], open[visit.lowest - 1], open[visit.rank - 1])
    depends_directly(plan, open[visit.rank - 1], provider)
  }
}

// The visit has been taken off the path, and has no providers left.
spec fn Search.has_ended(self, plan: Plan, visit: Visit) -> Bool {
  @is_ranked(plan)
    and is_path(plan, @ranks, @open, @path, visit.rank - 1)
    and visit.covers(plan, @ranks, @open, @open.size)
    and every provider: ServiceId {
      if plan.names(@open[visit.rank - 1], provider) { rank_of(@ranks, provider) >= visit.lowest }
    }
}
