// What the change office supplies.
import ./window { Window }

pub type ServiceId = Size  // A position in a plan's services.
pub type ChangeId = Size   // A position in a plan's changes.

// A need is met while any of its alternatives is up. A required dependency has just one.
pub type Need = List<ServiceId> where it.size > 0

// A service is down if any of its needs isn't met.
pub data Service { name: Text, needs: List<Need> }

// A change takes the services that it stops down for the whole of its window.
pub data Change { name: Text, window: Window, stops: List<ServiceId> }

pub data Plan { services: List<Service>, changes: List<Change> }

// Changes that start together keep the order that they were listed in.
pub fn Plan.changes_by_start(self) -> List<ChangeId> {
  List.filled_by(@changes.size, id => ChangeId(id)).sorted_by(id => @changes[id].window.start)
}
