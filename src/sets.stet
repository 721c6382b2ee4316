// A set of the numbers below some size, with a bit for each.
import masks
import ./lists { ascends }

pub type IdSet { words: List<u64> }

// This is `has` for proofs.
pub spec fn IdSet.holds(self, id: Int) -> Bool {
  opaque
  0 <= id < 64 * @words.size and has_bit(@words[id / 64], id % 64)
}

pub fn IdSet.new(size: Size) -> IdSet { IdSet { words: List.filled(size.ceil_div(64), u64(0)) } }

pub inline fn IdSet.has(self, id: u32) -> Bool { ((@words[id / 64] >> (id % 64)) & 1) != 0 }

pub inline fn IdSet.add(edit self, id: u32) {
  claim every other: Int { @holds(other) == (other == id or (old self).holds(other)) }

  @words[id / 64] |= u64(1) << (id % 64)
}

pub inline fn IdSet.remove(edit self, id: u32) { @words[id / 64] &= ~(u64(1) << (id % 64)) }

pub inline fn IdSet.clear(edit self) { @words.fill(0) }

// Replaces what's in a list with the members.
pub fn IdSet.list_in(self, edit list: List<u32>) {
  claim ascends(list)
  claim every id: Int {
    @holds(id) == any member in list { member == id }
  }

  list.clear()
  for at, word in @words {
    invariant ascends(list) and @are_below(list, 64 * at)

    var left = word
    while left != 0 {
      invariant ascends(list) and @are_below(list, 64 * at + masks.first_set_bit(left))
      invariant every bit in masks.first_set_bit(left)..64 {
        has_bit(left, bit) == has_bit(word, bit)
      }

      list.push(u32(64 * at + masks.first_set_bit(left)))
      left = masks.clear_first_set_bit(left)
    }
  }
}

// The list has just the members that are below `end`.
spec fn IdSet.are_below(self, list: [u32], end: Int) -> Bool {
  (every member in list { member < end and @holds(member) }) and every id in 0..end {
    if @holds(id) {
      any member in list { member == id }
    }
  }
}

// Sorts a list that has no repeats. The set has to be empty, and is left so.
pub fn IdSet.sort(edit self, edit ids: List<u32>) {
  if 16 * ids.size < @words.size { return ids.sort() }
  for id in ids { @add(id) }
  @list_in(edit ids)
  @clear()
}

pub fn sorted_has(ids: [u32], id: u32) -> Bool {
  claim if ascends(ids) { result == ids.has(id) }

  ids.get(ids.partition_point(other => other < id)) == id
}
