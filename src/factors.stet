// A Boolean matrix that's kept as a product of factors, each of which adds two rows to another.
import ./plan { ServiceId }
import ./rows { Lane, Row }

pub data Factor { first: ServiceId, second: ServiceId, to: ServiceId }

pub type Product { factors: List<Factor> }

// This is one entry of the matrix: whether the row of `from` is added to that of `to`.
pub spec fn Product.carries(self, from: ServiceId, to: ServiceId) -> Bool {
  opaque

  claim from != to or result

  carried_by(@factors, from, to)
}

spec fn carried_by(factors: [Factor], from: ServiceId, to: ServiceId) -> Bool {
  claim from != to or result

  last = factors.last() else return from == to
  earlier = factors[..factors.size - 1]
  carried_by(earlier, from, to)
    or (to == last.to
      and (carried_by(earlier, from, last.first) or carried_by(earlier, from, last.second)))
}

pub fn Product.identity(expected_factors: Size) -> Product {
  claim every from: ServiceId {
    every to: ServiceId { result.carries(from, to) == (from == to) }
  }

  var factors = List<Factor>()
  factors.reserve_exact(expected_factors)
  Product { factors }
}

pub inline fn Product.push(edit self, factor: Factor) {
  spec was = old self
  claim every from: ServiceId {
    every to: ServiceId {
      to == factor.to or @carries(from, to) == was.carries(from, to)
    }
  }

  claim every from: ServiceId {
    @carries(from, factor.to)
      == (was.carries(from, factor.to)
        or was.carries(from, factor.first)
        or was.carries(from, factor.second))
  }

  @factors.push(factor)
}

// Multiplies a strip by the matrix, in all of its lanes at once.
pub simd fn Product.multiply(self, edit strip: [Row]) {
  claim every to: ServiceId {
    every lane: Lane {
      is_set(strip, to, lane)
        == any from: ServiceId { is_set(old strip, from, lane) and @carries(from, to) }
    }
  }

  for done, factor in @factors {
    invariant every to: ServiceId {
      every lane: Lane {
        is_set(strip, to, lane) == any from: ServiceId {
          is_set(old strip, from, lane) and carried_by(@factors[..done], from, to)
        }
      }
    }

    strip[factor.to] = strip[factor.to].union(strip[factor.first].union(strip[factor.second]))
  }
}

pub spec fn is_set(strip: [Row], service: ServiceId, lane: Lane) -> Bool {
  service < strip.size and strip[service].holds(lane)
}

pub inline fn set_lane(edit strip: [Row], services: [ServiceId], only: Lane, value: Bool) {
  claim every id: ServiceId {
    every lane: Lane {
      is_set(strip, id, lane)
        == if lane == only and services.has(id) { value } else { is_set(old strip, id, lane) }
    }
  }

  for service in services {
    if value { strip[service].add(only) } else { strip[service].remove(only) }
  }
}
