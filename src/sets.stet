// A set of the numbers below some size, with a bit for each.
import masks

pub type IdSet { words: List<u64> }

pub fn IdSet.new(size: Size) -> IdSet { IdSet { words: List.filled(size.ceil_div(64), u64(0)) } }

pub inline fn IdSet.has(self, id: u32) -> Bool { ((@words[id / 64] >> (id % 64)) & 1) != 0 }

pub inline fn IdSet.add(edit self, id: u32) { @words[id / 64] |= u64(1) << (id % 64) }

pub inline fn IdSet.remove(edit self, id: u32) { @words[id / 64] &= ~(u64(1) << (id % 64)) }

// Adds the members to a list in ascending order, and leaves the set empty.
pub fn IdSet.move_to(edit self, edit list: List<u32>) {
  for at, edit word in @words {
    each_bit(replace(edit word, 0), bit => list.push(u32(64 * at + bit)))
  }
}

// Sorts a list that has no repeats. The set has to be empty, and is left so.
pub fn IdSet.sort(edit self, edit ids: List<u32>) {
  if 16 * ids.size < @words.size { return ids.sort() }
  for id in ids { @add(id) }
  ids.clear()
  @move_to(edit ids)
}

pub inline fn each_bit(word: u64, visit: fn(Size)) {
  var left = word
  while left != 0 {
    visit(masks.first_set_bit(left))
    left = masks.clear_first_set_bit(left)
  }
}

pub fn sorted_has(ids: [u32], id: u32) -> Bool {
  ids.get(ids.partition_point(other => other < id)) == id
}
