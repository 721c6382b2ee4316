// A row of a Boolean matrix that's one vector wide. Wider matrices are worked on a strip at a time.
//
// These are vector instructions wherever they're inlined into a `simd` function.
import masks

const words = 2
pub const lanes = 64 * words

pub type Lane = Int where 0 <= it < lanes
pub type Row { bits: [u64; words] }

pub const empty_row = Row { bits: [0; words] }

// This is `has` for proofs, which needn't look at the bits.
pub spec fn Row.holds(self, lane: Int) -> Bool {
  opaque

  claim not result or 0 <= lane < lanes

  has_bit(@bits[0], lane) or has_bit(@bits[1], lane - 64)
}

pub proof fn empty_row_holds_nothing() {
  claim every lane: Int { not empty_row.holds(lane) }
}

pub inline fn Row.has(self, lane: Lane) -> Bool {
  claim result == @holds(lane)

  ((@bits[lane / 64] >> (lane % 64)) & 1) != 0
}

pub inline fn Row.add(edit self, lane: Lane) {
  claim every other: Lane { @holds(other) == (other == lane or (old self).holds(other)) }

  @bits[lane / 64] |= u64(1) << (lane % 64)
}

pub inline fn Row.remove(edit self, lane: Lane) {
  claim every other: Lane { @holds(other) == (other != lane and (old self).holds(other)) }

  @bits[lane / 64] &= ~(u64(1) << (lane % 64))
}

pub inline fn Row.is_empty(self) -> Bool {
  claim result == every lane: Lane { not @holds(lane) }

  var all_bits: u64 = 0
  for k in 0..words { all_bits |= @bits[k] }
  all_bits == 0
}

pub inline fn Row.union(self, other: Row) -> Row {
  claim every lane: Lane { result.holds(lane) == (@holds(lane) or other.holds(lane)) }

  combine(self, other, (a, b) => a | b)
}

pub inline fn Row.intersection(self, other: Row) -> Row {
  claim every lane: Lane { result.holds(lane) == (@holds(lane) and other.holds(lane)) }

  combine(self, other, (a, b) => a & b)
}

pub inline fn Row.difference(self, other: Row) -> Row {
  claim every lane: Lane {
    result.holds(lane) == (@holds(lane) and not other.holds(lane))
  }

  combine(self, other, (a, b) => a & ~b)
}

inline fn combine(ours: Row, theirs: Row, operation: fn(u64, u64) -> u64) -> Row {
  var bits = [u64(0); words]
  for k in 0..words { bits[k] = operation(ours.bits[k], theirs.bits[k]) }
  Row { bits }
}

// Removes the lowest lane that's set, and returns it.
pub inline fn Row.pop(edit self) -> Lane? {
  claim every lane: Lane { (old self).holds(lane) == (result == lane or @holds(lane)) }
  claim if result is some(lane) {
    not @holds(lane)
  } else {
    every lane: Lane { not @holds(lane) }
  }

  (low, high) = (@bits[0], @bits[1])
  if (low | high) == 0 { return none }
  @bits = [
    masks.clear_first_set_bit(low),
    if low == 0 { masks.clear_first_set_bit(high) } else { high },
  ]
  masks.first_set_bit(low) + if low == 0 { masks.first_set_bit(high) } else { 0 }
}
