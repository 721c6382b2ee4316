// Names, packed one after another and known by their positions.

pub type Names { pub readonly bytes: List<u8> = [], pub readonly starts: List<Size> = [0] }
  claim @starts.size > 0

pub fn Names.new() -> Names { Names {} }

pub inline fn Names.count(self) -> Size { @starts.size - 1 }

pub inline fn Names.at(self, id: Size) -> [u8] { @bytes[@starts[id]..@starts[id + 1]] }

pub fn Names.text(self, id: Size) -> Text { @at(id).utf8_lossy() }

pub fn Names.push(edit self, name: [u8]) {
  @bytes.extend(name)
  @starts.push(@bytes.size)
}

pub inline fn Names.write(self, edit text: List<u8>, id: Size) {
  add_part(edit text, @bytes, @starts[id], @starts[id + 1])
}

pub inline fn Names.write_all(self, edit text: List<u8>, ids: [u32], separator: Str) {
  for at, id in ids {
    if at > 0 { text.extend(separator) }
    @write(edit text, id)
  }
}

const block_size = 32

// Adds `source[start..end]`. Copying a whole block and cutting it back takes no call or loop.
pub inline fn add_part(edit text: List<u8>, source: [u8], start: Size, end: Size) {
  if end - start <= block_size and start + block_size <= source.size {
    size = text.size + (end - start)
    text.extend(source[start..start + block_size])
    text.truncate(size)
  } else {
    text.extend(source[start..end])
  }
}

pub inline fn Names.push_part(edit self, text: [u8], start: Size, end: Size) {
  add_part(edit @bytes, text, start, end)
  @starts.push(@bytes.size)
}

pub fn Names.extend(edit self, more: Names) {
  base = @bytes.size
  @bytes.extend(more.bytes)
  for end in more.starts[1..] { @starts.push(base + end) }
}

pub fn Names.reserve(edit self, count: Size, bytes: Size) {
  @starts.reserve_exact(count)
  @bytes.reserve_exact(bytes)
}
