// The dependency matrix, in sparse form: for each service, the needs that name it.
import parallel
import ./lists { Groups, Lists }
import ./plan { NeedId, Plan, ServiceId }

// Links are numbered in the order of the plan, so a need's links are neighbors, as are a service's.
pub type LinkId = u32

// One alternative of a need that has several. All of that need's links are in `first..end`.
pub data Link { service: ServiceId, provider: ServiceId, first: LinkId, end: LinkId }

// A required dependency has this in place of a link.
pub const required: LinkId = u32.max_value()

// `partner` is another alternative of the same need, or the provider itself if it's required. It's
// usually up, which settles the matter without a look at the rest.
pub data Dependent { service: ServiceId, link: LinkId, partner: ServiceId }

pub type Graph {
  pub readonly links: List<Link>,
  pub readonly first_links: List<LinkId>,  // For each service, its own or the next that there is.
  pub readonly dependents: Lists<Dependent>,
}

// Counts the links of the needs before this one.
pub spec fn first_link(plan: Plan, need: NeedId) -> Int {
  opaque

  claim result >= 0

  if need == 0 { return 0 }
  size = plan.alternatives(need - 1).size
  first_link(plan, need - 1) + if size == 1 { 0 } else { size }
}

pub spec fn end_link(plan: Plan, need: NeedId) -> Int {
  first_link(plan, need) + plan.alternatives(need).size
}

pub spec fn is_required(plan: Plan, need: NeedId) -> Bool { plan.alternatives(need).size == 1 }

// The list has a link for each of the need's alternatives, if it has several.
pub spec fn has_links(links: [Link], plan: Plan, service: ServiceId, need: NeedId) -> Bool {
  (first, end) = (first_link(plan, need), end_link(plan, need))
  is_required(plan, need)
    or (end <= links.size <= required and every id in first..end {
      links[id].service == service
        and links[id].provider == plan.alternatives(need)[id - first]
        and links[id].first == first
        and links[id].end == end
    })
}

// This says that `provider` is an alternative for this need.
pub spec fn Dependent.stands_for(self, plan: Plan, need: NeedId, provider: ServiceId) -> Bool {
  alternatives = plan.alternatives(need)
  plan.has_need(@service, need)
    and alternatives.has(@partner)
    and is_required(plan, need) == (@link == required)
    and alternatives.get(@place(plan, need)) == provider
}

pub spec fn Dependent.place(self, plan: Plan, need: NeedId) -> Int {
  if @link == required { 0 } else { @link - first_link(plan, need) }
}

pub spec fn is_listed(
  dependents: [Dependent],
  plan: Plan,
  service: ServiceId,
  need: NeedId,
  at: Int,
) -> Bool {
  any dependent in dependents {
    dependent.service == service
      and dependent.place(plan, need) == at
      and plan.alternatives(need).get(at) is some(provider)
      and dependent.stands_for(plan, need, provider)
  }
}

// The graph has all of this need.
pub spec fn Graph.has_need(self, plan: Plan, service: ServiceId, need: NeedId) -> Bool {
  has_links(@links, plan, service, need) and every at, provider in plan.alternatives(need) {
    is_listed(@dependents.list(provider), plan, service, need, at)
  }
}

pub spec fn Dependent.is_in(self, plan: Plan, provider: ServiceId) -> Bool {
  opaque
  any need: NeedId { @stands_for(plan, need, provider) }
}

// The graph has each of the plan's dependencies, and no other.
pub spec fn Graph.matches(self, plan: Plan) -> Bool {
  opaque

  claim if result { @size() == plan.services.count() <= u32.max_value() }

  @size() == plan.services.count() <= u32.max_value()
    and are_first_links(@first_links, plan)
    and (every service: ServiceId {
      every need: NeedId {
        if plan.has_need(service, need) { @has_need(plan, service, need) }
      }
    })
    and every provider: ServiceId {
      every dependent in @dependents.list(provider) { dependent.is_in(plan, provider) }
    }
}

pub spec fn are_first_links(links: [LinkId], plan: Plan) -> Bool {
  links.size < plan.first_needs.size
    and every service, link in links { link == first_link(plan, plan.first_needs[service]) }
}

// The link is one of several neighbors, which agree that they're those of one need.
pub spec fn Graph.has_link(self, id: LinkId) -> Bool {
  @links.get(id) is some(link)
    and link.first <= id < link.end <= @links.size
    and link.end - link.first >= 2
    and every other in link.first..link.end {
      @links[other].service == link.service
        and @links[other].first == link.first
        and @links[other].end == link.end
    }
}

pub proof fn graph_has_need(graph: Graph, plan: Plan, service: ServiceId, need: NeedId) {
  require graph.matches(plan), plan.has_need(service, need)
  claim graph.has_need(plan, service, need)
  claim is_required(plan, need) or every at, provider in plan.alternatives(need) {
    graph.links[first_link(plan, need) + at].provider == provider
  }
}

pub fn Graph.new(plan: Plan) -> Graph {
  proved require plan.is_whole()
  claim result.matches(plan)

  (dependents, (links, first_links)) =
    parallel.both_complete(() => find_dependents(plan), () => find_links(plan))
  Graph { links, first_links, dependents }
}

fn find_links(plan: Plan) -> (List<Link>, List<LinkId>) {
  proved require plan.is_whole()
  claim are_first_links(result.1, plan)
  claim every service: ServiceId {
    every need: NeedId {
      if plan.has_need(service, need) { has_links(result.0, plan, service, need) }
    }
  }

  var links = List<Link>(), first_links = List<LinkId>()
  links.reserve_exact(2 * (plan.needs.providers().size - plan.needs.count()))
  first_links.reserve_exact(plan.services.count())
  for service in 0..ServiceId(plan.services.count()) {
    invariant every done: ServiceId {
      every need: NeedId {
        if done < service and plan.has_need(done, need) { has_links(links, plan, done, need) }
      }
    }

    first_links.push(LinkId(links.size))
    for need in plan.first_need(service)..plan.end_need(service) {
      invariant every done in plan.first_needs[service]..need {
        has_links(links, plan, service, done)
      }

      add_links(edit links, plan, service, need)
    }
  }

  (links, first_links)
}

inline fn add_links(edit links: List<Link>, plan: Plan, service: ServiceId, need: NeedId) {
  proved require links.size == first_link(plan, need), need < u32.max_value()
  claim links.size == first_link(plan, need + 1) and (old links).is_prefix_of(links)
  claim links.size == old links.size or links.size <= required
  claim has_links(links, plan, service, need)

  alternatives = plan.needs.at(need)
  if alternatives.size == 1 { return }
  first = LinkId(links.size)
  end = LinkId(links.size + alternatives.size)
  for provider in alternatives { links.push(Link { service, provider, first, end }) }
}

spec fn are_in(dependents: Groups<Dependent>, plan: Plan) -> Bool {
  every provider: ServiceId {
    every dependent in dependents.list(provider) { dependent.is_in(plan, provider) }
  }
}

spec fn have_grown(was: Groups<Dependent>, now: Groups<Dependent>) -> Bool {
  was.count() == now.count() and every provider: ServiceId {
    every dependent in was.list(provider) { now.list(provider).has(dependent) }
  }
}

spec fn list_need(
  dependents: Groups<Dependent>,
  plan: Plan,
  service: ServiceId,
  need: NeedId,
) -> Bool {
  every at, provider in plan.alternatives(need) {
    is_listed(dependents.list(provider), plan, service, need, at)
  }
}

fn find_dependents(plan: Plan) -> Lists<Dependent> {
  proved require plan.is_whole()
  claim result.count() == plan.services.count() <= u32.max_value()
  claim every provider: ServiceId {
    every dependent in result.list(provider) { dependent.is_in(plan, provider) }
  }

  claim every service: ServiceId {
    every need: NeedId {
      if plan.has_need(service, need) {
        every at, provider in plan.alternatives(need) {
          is_listed(result.list(provider), plan, service, need, at)
        }
      }
    }
  }

  var sizes = List.filled(plan.services.count(), u32(0)), link: LinkId = 0
  for provider in plan.needs.providers() { sizes[provider] += 1 }

  var dependents = Groups(sizes, Dependent { service: 0, link: 0, partner: 0 })
  for service in 0..ServiceId(plan.services.count()) {
    invariant every done: ServiceId {
      every need: NeedId {
        if done < service and plan.has_need(done, need) { list_need(dependents, plan, done, need) }
      }
    }

    spec before = dependents
    for need in plan.first_need(service)..plan.end_need(service) {
      invariant link == first_link(plan, need)
        and have_grown(before, dependents)
        and are_in(dependents, plan)
      invariant every done in plan.first_needs[service]..need {
        list_need(dependents, plan, service, done)
      }

      link = add_dependents(edit dependents, plan, service, need, link)
    }
  }

  dependents.finish()
}

// Returns the first link of the next need.
inline fn add_dependents(
  edit dependents: Groups<Dependent>,
  plan: Plan,
  service: ServiceId,
  need: NeedId,
  first: LinkId,
) -> LinkId {
  proved require first == first_link(plan, need),
    plan.has_need(service, need),
    are_in(dependents, plan)
  claim result == first_link(plan, need + 1) and have_grown(old dependents, dependents)
  claim are_in(dependents, plan) and list_need(dependents, plan, service, need)

  alternatives = plan.needs.at(need)
  var partner = alternatives[alternatives.size - 1]
  if alternatives.size == 1 {
    dependent = Dependent { service, link: required, partner }
    dependents.add(partner, dependent)
    return first
  }

  var link = first
  for done, provider in alternatives {
    invariant link == first + done and alternatives.has(partner)

    // Each alternative so far has this need among its dependents.
    invariant every at in 0..done {
      is_listed(dependents.list(alternatives[at]), plan, service, need, at)
    }

    dependent = Dependent { service, link, partner }
    (link, partner) = (link + 1, provider)
    dependents.add(provider, dependent)
  }

  link
}

pub inline fn Graph.size(self) -> Size { @dependents.count() }

// Replaces links with the first link of each of their needs. Looking at a need takes a step for
// each alternative, so it mustn't be done again for each alternative that's lost.
pub fn Graph.reduce_to_needs(self, edit links: List<LinkId>) {
  claim every link in old links { link < @links.size and links.has(@links[link].first) }

  for edit link in links { link = @links[link].first }
  links.sort()
  links.dedup()
}

// Returns all the links of the need that this one belongs to.
pub inline fn Graph.alternatives(self, link: LinkId) -> [Link] {
  @links[@links[link].first..@links[link].end]
}

// Those links are the alternatives of the need that a dependent stands for.
pub proof fn links_are_alternatives(
  graph: Graph,
  plan: Plan,
  dependent: Dependent,
  need: NeedId,
  provider: ServiceId,
) {
  require graph.matches(plan), dependent.stands_for(plan, need, provider)
  claim if dependent.link == required {
    plan.alternatives(need) == [provider]
  } else {
    graph.links.get(dependent.link) is some(link)
      and link.service == dependent.service
      and link.provider == provider
      and link.first <= dependent.link < link.end <= graph.links.size
      and graph.links[link.first..link.end].map(other => other.provider) == plan.alternatives(need)
  }
}
