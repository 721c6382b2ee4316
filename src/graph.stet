// The dependency matrix, in sparse form: for each service, the needs that name it.
import parallel
import ./lists { Groups, Lists }
import ./plan { Plan, ServiceId }

// Links are numbered in the order of the plan, so a need's links are neighbors, as are a service's.
pub type LinkId = u32

// One alternative of a need that has several. All of that need's links are in `first..end`.
pub data Link { service: ServiceId, provider: ServiceId, first: LinkId, end: LinkId }

// A required dependency has this in place of a link.
pub const required: LinkId = u32.max_value()

// `partner` is another alternative of the same need, or the provider itself if it's required. It's
// usually up, which settles the matter without a look at the rest.
pub data Dependent { service: ServiceId, link: LinkId, partner: ServiceId }

pub type Graph { pub readonly links: List<Link>, pub readonly dependents: Lists<Dependent> }

pub fn Graph.new(plan: Plan) -> Graph {
  (dependents, links) = parallel.both_complete(() => find_dependents(plan), () => find_links(plan))
  Graph { links, dependents }
}

fn find_links(plan: Plan) -> List<Link> {
  var links = List<Link>()
  links.reserve_exact(2 * (plan.needs.providers().size - plan.needs.count()))
  for service in 0..ServiceId(plan.services.count()) {
    plan.each_need(service, (_, alternatives) => {
      if alternatives.size == 1 { return }
      first = LinkId(links.size)
      end = LinkId(links.size + alternatives.size)
      for provider in alternatives { links.push(Link { service, provider, first, end }) }
    })
  }

  links
}

fn find_dependents(plan: Plan) -> Lists<Dependent> {
  var sizes = List.filled(plan.services.count(), u32(0)), link: LinkId = 0
  for provider in plan.needs.providers() { sizes[provider] += 1 }

  var dependents = Groups(sizes, Dependent { service: 0, link: 0, partner: 0 })
  for service in 0..ServiceId(plan.services.count()) {
    plan.each_need(service, (_, alternatives) => {
      var partner = alternatives[alternatives.size - 1]
      if alternatives.size == 1 {
        return dependents.add(partner, Dependent { service, link: required, partner })
      }

      for provider in alternatives {
        dependents.add(provider, Dependent { service, link, partner })
        (link, partner) = (link + 1, provider)
      }
    })
  }

  dependents.finish()
}

pub inline fn Graph.size(self) -> Size { @dependents.count() }

// Returns all the links of the need that this one belongs to.
pub inline fn Graph.alternatives(self, link: LinkId) -> [Link] {
  @links[@links[link].first..@links[link].end]
}

// Returns the first link of this service, or of the next that has any.
pub fn Graph.first_link(self, service: ServiceId) -> LinkId {
  LinkId(@links.partition_point(link => link.service < service))
}
