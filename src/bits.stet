// A row of a Boolean matrix, which is also a set of small numbers. All of the vector code is here.
import masks

// Rows are padded with zeros to whole blocks, so that no vector loop has a scalar tail.
const block_words = 8

pub type Bits { words: List<u64> }

// Returns an empty row, with room for the numbers below `width`.
pub fn Bits.new(width: Size) -> Bits {
  Bits { words: List.filled(width.ceil_div(64).round_up(block_words), u64(0)) }
}

pub fn Bits.of(width: Size, members: [u32]) -> Bits {
  var bits = Bits(width)
  for member in members { bits.add(member) }
  bits
}

pub fn Bits.has(self, member: Size) -> Bool { ((@words[member / 64] >> (member % 64)) & 1) != 0 }

pub fn Bits.add(edit self, member: Size) { @words[member / 64] |= u64(1) << (member % 64) }

pub fn Bits.clear(edit self) { @words.fill(0) }

pub simd fn Bits.count(self) -> Int {
  var total: u64 = 0
  for word in @words { total += u64(word.count_ones()) }
  Int(total)
}

// Returns the members in ascending order.
pub fn Bits.list(self) -> List<u32> {
  var members = List<u32>()
  @each(member => members.push(u32(member)))
  members
}

inline fn Bits.each(self, visit: fn(Size)) {
  for at, word in @words {
    var left = word
    while left != 0 {
      visit(64 * at + masks.first_set_bit(left))
      left = masks.clear_first_set_bit(left)
    }
  }
}

pub simd fn Bits.add_all(edit self, other: Bits) {
  combine(edit @words, other.words, (ours, theirs) => ours | theirs)
}

pub simd fn Bits.remove_all(edit self, other: Bits) {
  combine(edit @words, other.words, (ours, theirs) => ours & ~theirs)
}

// Adds the Boolean product of a vector and a matrix, which is the union of the rows that it picks.
pub simd fn Bits.add_product(edit self, picks: Bits, rows: [Bits]) {
  picks.each(pick => combine(edit @words, rows[pick].words, (ours, theirs) => ours | theirs))
}

inline fn combine(edit ours: [u64], theirs: [u64], operation: fn(u64, u64) -> u64) {
  require ours.size == theirs.size, ours.size % block_words == 0

  var at: Size = 0
  while at + block_words <= ours.size {
    var block = [u64(0); block_words]
    for lane in 0..block_words { block[lane] = operation(ours[at + lane], theirs[at + lane]) }
    for lane in 0..block_words { ours[at + lane] = block[lane] }
    at += block_words
  }
}
