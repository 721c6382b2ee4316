// Names, packed one after another and known by their positions.

pub type Names { bytes: List<u8> = [], starts: List<Size> = [0] }

pub fn Names.new() -> Names { Names {} }

pub inline fn Names.count(self) -> Size { @starts.size - 1 }

pub inline fn Names.at(self, id: Size) -> [u8] { @bytes[@starts[id]..@starts[id + 1]] }

pub fn Names.text(self, id: Size) -> Text { @at(id).utf8_lossy() }

pub fn Names.push(edit self, name: [u8]) {
  @bytes.extend(name)
  @starts.push(@bytes.size)
}
