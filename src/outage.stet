// Works out what goes down, and why, when some changes are applied together.
import ./graph { Dependent, Link, LinkId, graph_has_need, required }
import ./meaning { down_is_least, down_is_settled, is_down, is_down_under, is_unmet, stopped_by }
import ./plan { ChangeId, NeedId, Plan, ServiceId }
import ./risks { Risks }

pub type Cause =
  | stopped_by(ChangeId)
  | requires(ServiceId)
  | no_alternative(LinkId)  // Any one link of the need.

pub data Loss { service: ServiceId, cause: Cause }

// Each loss is listed after those that caused it, so following causes never leads round a cycle.
pub type Outage {
  pub readonly losses: List<Loss> = [],
  ranks: List<u32>,  // For each service, its position in `losses` counting from 1, or 0 if it's up.

  // At each need's first link, the place of the alternative that was last found to be up.
  last_up: List<u32>,
}
  claim every at, loss in @losses { @ranks.get(loss.service) is some(rank) and rank == at + 1 }
  claim every service, rank in @ranks {
    rank == 0 or (rank <= @losses.size and @losses[rank - 1].service == service)
  }

// The service is one of the first `count` to be lost.
spec fn Outage.is_among(self, count: Int, service: ServiceId) -> Bool {
  service < @ranks.size and 0 < @ranks[service] <= count
}

pub spec fn Outage.holds(self, service: ServiceId) -> Bool {
  service < @ranks.size and @ranks[service] != 0
}

spec fn Outage.is_forced(self, plan: Plan, stopped: [ServiceId]) -> Bool {
  every service: ServiceId {
    if @holds(service) { is_down(plan, stopped, service) }
  }
}

// All that follows directly from the first `count` losses is lost too.
spec fn Outage.has_spread(self, plan: Plan, count: Int) -> Bool {
  every service: ServiceId {
    every need: NeedId {
      if is_unmet(plan, service, need, id => @is_among(count, id)) { @holds(service) }
    }
  }
}

spec fn Outage.extends(self, was: Outage) -> Bool {
  was.losses.size <= @losses.size
    and @ranks.size == was.ranks.size
    and every service, rank in @ranks {
      rank == was.ranks[service] or (was.ranks[service] == 0 and rank > was.losses.size)
    }
}

pub fn Outage.new(risks: Risks) -> Outage {
  Outage {
    ranks: List.filled(risks.graph.size(), u32(0)),
    last_up: List.filled(risks.graph.links.size, u32(0)),
  }
}

pub inline fn Outage.has(self, service: ServiceId) -> Bool { @ranks[service] != 0 }

// Returns where a service that's down is in `losses`.
pub inline fn Outage.place(self, service: ServiceId) -> Size { @ranks[service] - 1 }

// Replaces the outage with that of these changes.
pub fn Outage.apply(edit self, risks: Risks, changes: [ChangeId]) {
  claim every service: ServiceId {
    @holds(service) == is_down_under(risks.plan, changes, service)
  }

  spec stopped = stopped_by(risks.plan, changes)
  @clear()
  @stop(risks, changes)

  var next: Size = 0
  while next < @losses.size {
    invariant @is_forced(risks.plan, stopped) and @has_spread(risks.plan, next)
    invariant every service in stopped { @holds(service) }

    @spread(risks, next, proof_only(stopped))
    next += 1
  }

  proof down_is_least(risks.plan, stopped, service => @holds(service))
}

inline fn Outage.clear(edit self) {
  claim every service: ServiceId { not @holds(service) }

  for loss in @losses { @ranks[loss.service] = 0 }

  @losses.clear()
}

inline fn Outage.stop(edit self, risks: Risks, changes: [ChangeId]) {
  proved require every service: ServiceId { not @holds(service) }
  claim every service: ServiceId {
    @holds(service) == stopped_by(risks.plan, changes).has(service)
  }

  for change in changes {
    spec before = self
    stops = risks.plan.stops.at(change)
    for at, service in stops {
      invariant every id: ServiceId { @holds(id) == (before.holds(id) or stops[..at].has(id)) }

      if not @has(service) { @lose(risks, service, :stopped_by(change)) }
    }
  }
}

// Tells the dependents of one loss.
inline fn Outage.spread(edit self, risks: Risks, place: Size, stopped: ProofOnly<List<ServiceId>>) {
  proved require @is_forced(risks.plan, stopped), @has_spread(risks.plan, place)
  claim @is_forced(risks.plan, stopped) and @extends(old self)
  claim @has_spread(risks.plan, place + 1)

  proof down_is_settled(risks.plan, stopped)
  provider = @losses[place].service
  dependents = risks.graph.dependents.at(provider)
  for done, dependent in dependents {
    invariant @is_forced(risks.plan, stopped) and @extends(old self)
    invariant every told in dependents[..done] {
      every need: NeedId {
        if told.stands_for(risks.plan, need, provider)
            and is_unmet(risks.plan, told.service, need, id => (old self).holds(id)) {
          @holds(told.service)
        }
      }
    }

    if not @has(dependent.service) and @cause(risks, provider, dependent) is some(cause) {
      prove is_down(risks.plan, stopped, dependent.service)
      @lose(risks, dependent.service, cause)
    }
  }

  prove every service: ServiceId {
    every need: NeedId {
      if is_unmet(risks.plan, service, need, id => @is_among(place + 1, id)) { @holds(service) }
    }
  } by {
    graph_has_need(risks.graph, risks.plan, service, need)
  }
}

// Returns why a dependent of a service that's down is down too, or none if its need is still met.
inline fn Outage.cause(
  edit self,
  risks: Risks,
  provider: ServiceId,
  dependent: Dependent,
) -> Cause? {
  proved require @holds(provider)
  claim @losses == old @losses and @ranks == old @ranks
  claim every need: NeedId {
    if dependent.stands_for(risks.plan, need, provider) {
      (result is not none) == is_unmet(risks.plan, dependent.service, need, id => @holds(id))
    }
  }

  if dependent.link == required { return :requires(provider) }
  if not @has(dependent.partner) { return none }

  // Going on from where the last look ended passes each lost alternative once, and not each time.
  links = risks.graph.alternatives(dependent.link)
  first = links[0].first
  start = @last_up[first]
  up = @first_up(links, start) else @first_up(links, 0) else return :no_alternative(dependent.link)
  @last_up[first] = u32(up)
  none
}

inline fn Outage.first_up(self, links: [Link], start: Size) -> Size? {
  for at in start..links.size {
    if not @has(links[at].provider) { return at }
  }

  none
}

inline fn Outage.lose(edit self, risks: Risks, service: ServiceId, cause: Cause) {
  proved require not @holds(service)
  claim @extends(old self)
  claim every id: ServiceId { @holds(id) == (id == service or (old self).holds(id)) }

  risks.graph.dependents.at(service).prefetch(0)
  @losses.push(Loss { service, cause })
  @ranks[service] = u32(@losses.size)
}
