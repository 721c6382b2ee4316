// Finds a name's position, by a hash table.
import ./names { Names }

// A slot is 0 if it's free, as over half of them are. Otherwise its low bits are a position
// counting from 1, and the rest are a tag from the name's hash.
pub type Directory {
  slots: List<u32>,
  tag_mask: u32,
  pub readonly first_repeat: u32? = none,  // The first name that's the same as an earlier one.
}

// This many slots are compared at once. A name is nearly always in the first of its groups.
const group_size = 8

pub simd fn Directory.new(names: Names) -> Directory {
  var directory = Directory {
    slots: List.filled(2 * names.count() + group_size, u32(0)),
    tag_mask: u32.wrap(u64.max_value() <<% names.count().bit_width()),
  }

  for id in 0..u32(names.count()) {
    (start, end) = (names.starts[id], names.starts[id + 1])
    hash = hash_of(names.bytes, start, end)
    var slot = directory.first_slot(hash)
    free = directory.matches(slot, u32.max_value(), 0)
    if free != 0 and directory.matches(slot, directory.tag_mask, directory.tag(hash)) == 0 {
      slot += free.trailing_zeros()
    } else {
      slot = directory.slot_for(names, names.at(id), hash)
    }

    if directory.slots[slot] != 0 {
      directory.first_repeat = id
      break
    }

    directory.slots[slot] = directory.tag(hash) | (id + 1)
  }

  directory
}

// Returns a position counting from 1 that's very likely the name's, or else 0 or any other. It
// takes no branch, so a loop of these can wait for many slots at once.
pub inline fn Directory.guess(self, text: [u8], start: Size, end: Size) -> u32 {
  hash = hash_of(text, start, end)
  slot = @first_slot(hash)
  found = @matches(slot, @tag_mask, @tag(hash)) | (1 << (group_size - 1))
  @slots[slot + found.trailing_zeros()] & ~@tag_mask
}

// Looks up `text[start..end]` among the names that the directory was made from.
pub inline fn Directory.find(
  self,
  names: Names,
  text: [u8],
  start: Size,
  end: Size,
  guess: u32,
) -> u32? {
  if guess != 0
      and is_same(names.bytes, names.starts[guess - 1], names.starts[guess], text, start, end) {
    return guess - 1
  }

  found = @slots[@slot_for(names, text[start..end], hash_of(text, start, end))] & ~@tag_mask
  if found == 0 { none } else { found - 1 }
}

inline fn Directory.tag(self, hash: u64) -> u32 { u32.wrap(hash) & @tag_mask }

inline fn Directory.first_slot(self, hash: u64) -> Size {
  Size(hash.mul_high(u64(@slots.size - group_size + 1)))
}

// Returns a bit for each slot of a group that has these bits.
inline fn Directory.matches(self, first: Size, mask: u32, bits: u32) -> u32 {
  group = @slots[first..first + group_size]
  var found: u32 = 0
  for k in 0..group_size {
    found |= if (group[k] & mask) == bits { u32(1) << k } else { 0 }
  }

  found
}

// Returns the slot that has the name, or else the free one where it belongs.
fn Directory.slot_for(self, names: Names, name: [u8], hash: u64) -> Size {
  var slot = @first_slot(hash)
  while @slots[slot] != 0 {
    is_tagged = (@slots[slot] & @tag_mask) == @tag(hash)
    if is_tagged and names.at((@slots[slot] & ~@tag_mask) - 1) == name { break }
    slot = (slot + 1) % @slots.size
  }

  slot
}

inline fn is_same(
  ours: [u8],
  our_start: Size,
  our_end: Size,
  text: [u8],
  start: Size,
  end: Size,
) -> Bool {
  if end - start > head_size { return ours[our_start..our_end] == text[start..end] }
  our_end - our_start == end - start
    and head_of(ours, our_start, our_end) == head_of(text, start, end)
}

inline fn hash_of(text: [u8], start: Size, end: Size) -> u64 {
  head = head_of(text, start, end)
  var hash = mix(head.0, head.1)
  for at in start + head_size..end by 8 { hash = mix(hash, text.load_le64(min(at, end - 8))) }
  hash *% 0x9e37_79b9_7f4a_7c15  // This stirs the high bits, which choose the slot.
}

const head_size = 16

// For each size, a word with that many of its low bytes set.
const low_bytes: List<u64> = List.filled_by(head_size + 1, size => {
  if size >= 8 { u64.max_value() } else { (u64(1) << (8 * size)) - 1 }
})

// Returns a name's first bytes, padded with zeros.
inline fn head_of(text: [u8], start: Size, end: Size) -> (u64, u64) {
  size = min(end - start, head_size)
  if start + head_size > text.size {
    name = text[start..end]
    return (name.first_items(8).load_le64_padded(), name[min(size, 8)..].load_le64_padded())
  }

  (text.load_le64(start) & low_bytes[size], text.load_le64(start + 8) & low_bytes[max(size - 8, 0)])
}

inline fn mix(a: u64, b: u64) -> u64 {
  left = a ^ 0x9e37_79b9_7f4a_7cff
  right = b ^ 0xd6e8_feb8_6659_fdff
  left.mul_high(right) ^ (left *% right)
}
