// Finds a name's position, by a hash table.
import ./names { Names }

// A slot has a position counting from 1, or 0 if it's free. Over half of them are.
pub type Directory {
  slots: List<u32>,
  pub readonly first_repeat: u32? = none,  // The first name that's the same as an earlier one.
}

pub fn Directory.new(names: Names) -> Directory {
  var directory = Directory { slots: List.filled(2 << names.count().bit_width(), u32(0)) }
  for id in 0..u32(names.count()) {
    slot = directory.slot_for(names, names.bytes, names.starts[id], names.starts[id + 1])
    if directory.slots[slot] != 0 {
      directory.first_repeat = id
      break
    }

    directory.slots[slot] = id + 1
  }

  directory
}

// Looks up `text[start..end]` among the names that the directory was made from.
pub inline fn Directory.find(self, names: Names, text: [u8], start: Size, end: Size) -> u32? {
  found = @slots[@slot_for(names, text, start, end)]
  if found == 0 { none } else { found - 1 }
}

// Returns the slot that has the name, or else the free one where it belongs.
inline fn Directory.slot_for(self, names: Names, text: [u8], start: Size, end: Size) -> Size {
  head = head_of(text, start, end)
  var hash = mix(head.0, head.1)
  for at in start + head_size..end by 8 { hash = mix(hash, text.load_le64(min(at, end - 8))) }

  mask = @slots.size - 1
  var slot = Size(hash & u64(mask))
  while @slots[slot] != 0 {
    other_start = names.starts[@slots[slot] - 1]
    other_end = names.starts[@slots[slot]]
    if other_end - other_start == end - start
        and head_of(names.bytes, other_start, other_end) == head {
      if end - start <= head_size or text[start..end] == names.bytes[other_start..other_end] {
        break
      }
    }

    slot = (slot + 1) & mask
  }

  slot
}

const head_size = 16

// For each size, a word with that many of its low bytes set.
const low_bytes: List<u64> = List.filled_by(head_size + 1, size => {
  if size >= 8 { u64.max_value() } else { (u64(1) << (8 * size)) - 1 }
})

// Returns a name's first bytes, padded with zeros.
inline fn head_of(text: [u8], start: Size, end: Size) -> (u64, u64) {
  size = min(end - start, head_size)
  if start + head_size > text.size {
    name = text[start..end]
    return (name.first_items(8).load_le64_padded(), name[min(size, 8)..].load_le64_padded())
  }

  (text.load_le64(start) & low_bytes[size], text.load_le64(start + 8) & low_bytes[max(size - 8, 0)])
}

inline fn mix(a: u64, b: u64) -> u64 {
  left = a ^ 0x9e37_79b9_7f4a_7cff
  right = b ^ 0xd6e8_feb8_6659_fdff
  left.mul_high(right) ^ (left *% right)
}
