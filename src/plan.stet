// What the change office supplies, in a few flat lists.
import ./lists { Lists }
import ./names { Names }
import ./window { Window }

// These are positions, in the order of the plan.
pub type ServiceId = u32
pub type NeedId = u32
pub type ChangeId = u32

pub data Plan {
  services: Names = Names(),

  // A service is down if any of its needs isn't met. Its needs end where the next service's begin.
  first_needs: List<NeedId> = [0],

  // A need is met while any of its alternatives is up. A required dependency has just one.
  needs: Lists<ServiceId> = Lists(),

  // A change takes the services that it stops down for the whole of its window.
  changes: Names = Names(),
  windows: List<Window> = [],
  stops: Lists<ServiceId> = Lists(),
}

pub inline fn Plan.each_need(self, service: Size, visit: fn(NeedId, [ServiceId])) {
  for need in @first_needs[service]..@first_needs[service + 1] { visit(need, @needs.at(need)) }
}

// Returns the alternatives of all of a service's needs.
pub inline fn Plan.providers(self, service: Size) -> [ServiceId] {
  @needs.between(@first_needs[service], @first_needs[service + 1])
}
