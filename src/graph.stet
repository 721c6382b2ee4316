// The dependency matrix, in sparse form: for each service, the needs that name it.
import ./lists { Lists }
import ./plan { Plan, ServiceId }

// Links are numbered in the order of the plan, so a need's links are neighbors, as are a service's.
pub type LinkId = u32

// One alternative of a need that has several. All of that need's links are in `first..end`.
pub data Link { service: ServiceId, provider: ServiceId, first: LinkId, end: LinkId }

// A required dependency has this in place of a link.
pub const required: LinkId = u32.max_value()

pub data Dependent { service: ServiceId, link: LinkId }

pub type Graph { pub readonly links: List<Link>, pub readonly dependents: Lists<Dependent> }

pub fn Graph.new(plan: Plan) -> Graph {
  size = plan.services.count()
  var links = List<Link>(), dependents = Lists<Dependent>()
  for service in 0..ServiceId(size) {
    plan.each_need(service, (_, alternatives) => {
      if alternatives.size == 1 { return }
      first = LinkId(links.size)
      end = LinkId(links.size + alternatives.size)
      for provider in alternatives { links.push(Link { service, provider, first, end }) }
    })
  }

  dependents.push_groups(size, Dependent { service: 0, link: 0 }, add => {
    var link: LinkId = 0
    for service in 0..ServiceId(size) {
      plan.each_need(service, (_, alternatives) => {
        if alternatives is [provider] {
          return add(provider, Dependent { service, link: required })
        }

        for provider in alternatives {
          add(provider, Dependent { service, link })
          link += 1
        }
      })
    }
  })

  Graph { links, dependents }
}

pub inline fn Graph.size(self) -> Size { @dependents.count() }

// Returns all the links of the need that this one belongs to.
pub inline fn Graph.alternatives(self, link: LinkId) -> [Link] {
  @links[@links[link].first..@links[link].end]
}

// Returns the first link of this service, or of the next that has any.
pub fn Graph.first_link(self, service: ServiceId) -> LinkId {
  LinkId(@links.partition_point(link => link.service < service))
}
