// The collisions that a sweep has found, and how long they explain each service's danger for.
import ./chains { Collision }
import ./plan { ServiceId }
import ./window { Time, first_time }

pub spec fn is_reported(collisions: [Collision], service: ServiceId, time: Time) -> Bool {
  any collision in collisions {
    collision.window.start <= time < collision.window.end and collision.services.has(service)
  }
}

pub type Ledger {
  pub readonly collisions: List<Collision> = [],

  // For each service, the collision over it that ends last, as a position in `ends`.
  explanations: List<u32>,
  ends: List<Time> = [first_time],
}
  claim every place in @explanations { place < @ends.size }

// This is `explained_until` for proofs.
pub spec fn Ledger.last_end(self, service: ServiceId) -> Time {
  opaque
  if @explanations.get(service) is some(place) { @ends[place] } else { first_time }
}

// From this time on, each service is reported for as long as it's explained.
pub spec fn Ledger.is_current(self, now: Time) -> Bool {
  every service: ServiceId {
    every time: Time {
      if now <= time < @last_end(service) { is_reported(@collisions, service, time) }
    }
  }
}

pub spec fn Ledger.extends(self, was: Ledger) -> Bool {
  every service: ServiceId {
    was.last_end(service) <= @last_end(service) and every time: Time {
      if is_reported(was.collisions, service, time) { is_reported(@collisions, service, time) }
    }
  }
}

pub fn Ledger.new(size: Size) -> Ledger {
  claim result.is_current(first_time)

  Ledger { explanations: List.filled(size, u32(0)) }
}

pub inline fn Ledger.explained_until(self, service: ServiceId) -> Time {
  claim result == @last_end(service)

  @ends[@explanations[service]]
}

pub fn Ledger.add(edit self, take collision: Collision, now: Time) {
  require collision.window.start <= now
  claim @extends(old self)
  claim if (old self).is_current(now) { @is_current(now) }

  place = u32(@ends.size)
  @ends.push(collision.window.end)
  for service in collision.services {
    invariant every id, was in old @explanations {
      @explanations[id] == was
        or (@explanations[id] == place
          and @ends[was] < collision.window.end
          and any listed in collision.services { listed == id })
    }

    if @ends[@explanations[service]] < collision.window.end { @explanations[service] = place }
  }

  @collisions.push(collision)
}

// Returns the collisions in order of their starts.
pub fn Ledger.finish(take self) -> List<Collision> {
  claim every service: ServiceId {
    every time: Time {
      if is_reported(@collisions, service, time) { is_reported(result, service, time) }
    }
  }

  var collisions = take @collisions
  collisions.sort_by(collision => (collision.window.start, collision.changes[..]))
  collisions
}
