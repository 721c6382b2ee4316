// What the change office supplies, in a few flat lists.
import ./calendar { Margin, Rule }
import ./lists { Lists }
import ./names { Names }
import ./needs { Needs }
import ./rounding { Rounding, no_rounding }
import ./window { Window }

// These are positions, in the order of the plan.
pub type ServiceId = u32
pub type NeedId = u32
pub type ChangeId = u32
pub type RuleId = u32

pub data Plan {
  services: Names = Names(),

  // A service is down if any of its needs isn't met. Its needs end where the next service's begin.
  first_needs: List<NeedId> = [0],

  // A need is met while any of its alternatives is up. A required dependency has just one.
  needs: Needs = Needs(),

  // A change takes the services that it stops down for the whole of its window.
  changes: Names = Names(),
  windows: List<Window> = [],
  stops: Lists<ServiceId> = Lists(),

  // A rule's scope is the services that it's for. If that's empty, it binds every change.
  rule_names: Names = Names(),
  rules: List<Rule> = [],
  scopes: Lists<ServiceId> = Lists(),
  margin: Margin = 0,
  rounding: Rounding = no_rounding,
}

// The lists agree in their sizes, and each need is that of one service.
pub simd fn Plan.is_whole(self) -> Bool {
  @first_needs.size == @services.count() + 1
    and @first_needs[0] == 0
    and @first_needs[@services.count()] == @needs.count()
    and @first_needs.is_sorted()
    and @windows.size == @changes.count()
    and @stops.count() == @changes.count()
    and @rule_names.count() == @rules.size
    and @scopes.count() == @rules.size
}

pub spec fn Plan.has_need(self, service: ServiceId, need: NeedId) -> Bool {
  service < @services.count()
    and service + 1 < @first_needs.size
    and @first_needs[service] <= need < @first_needs[service + 1] <= @needs.count()
}

pub spec fn Plan.alternatives(self, need: NeedId) -> [ServiceId] { @needs.lists.list(need) }

// One of a service's needs has this provider among its alternatives.
pub spec fn Plan.names(self, service: ServiceId, provider: ServiceId) -> Bool {
  opaque

  any need: NeedId {
    @has_need(service, need) and @alternatives(need).has(provider)
  }
}

// The service is one of several alternatives in one of its own needs.
pub spec fn Plan.stands_in_for_itself(self, service: ServiceId) -> Bool {
  any need: NeedId {
    @has_need(service, need) and @alternatives(need).size > 1 and @alternatives(need).has(service)
  }
}

pub spec fn Plan.has_stand_in(self) -> Bool {
  any service: ServiceId { @stands_in_for_itself(service) }
}

// This is `providers` for proofs.
pub spec fn Plan.provider_list(self, service: ServiceId) -> [ServiceId] {
  opaque

  claim every provider: ServiceId { result.has(provider) == @names(service, provider) }

  if service >= @services.count() or service + 1 >= @first_needs.size { return [] }
  (first, end) = (@first_needs[service], @first_needs[service + 1])
  if end > @needs.count() { return [] }
  prove every provider: ServiceId {
    @needs.lists.span(first, end).has(provider) == @names(service, provider)
  } by {
    lists.span_has(@needs.lists, first, end, provider)
  }

  @needs.lists.span(first, end)
}

pub inline fn Plan.first_need(self, service: ServiceId) -> NeedId { @first_needs[service] }

pub inline fn Plan.end_need(self, service: ServiceId) -> NeedId { @first_needs[service + 1] }

pub inline fn Plan.each_need(self, service: Size, visit: fn(NeedId, [ServiceId])) {
  for need in @first_needs[service]..@first_needs[service + 1] { visit(need, @needs.at(need)) }
}

// Returns the alternatives of all of a service's needs.
pub inline fn Plan.providers(self, service: ServiceId) -> [ServiceId] {
  require service < @services.count()
  claim result == @provider_list(service)

  @needs.lists.between(@first_needs[service], @first_needs[service + 1])
}

// Returns the first service that stands in for itself.
pub fn Plan.first_stand_in(self) -> ServiceId? {
  require @is_whole()
  claim if result is some(service) { @stands_in_for_itself(service) } else { not @has_stand_in() }

  for service in 0..ServiceId(@services.count()) {
    for need in @first_need(service)..@end_need(service) {
      alternatives = @needs.at(need)
      if alternatives.size > 1 and alternatives.has(service) { return service }
    }
  }

  none
}
