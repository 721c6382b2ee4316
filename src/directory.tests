// The names differ only in their lengths and in one byte, which may be anywhere.
fn name_of(size: u8, odd_place: u8) -> List<u8> {
  List.filled_by(size % 40, at => if at == odd_place % 40 { u8(0) } else { u8('a') })
}

test "a directory finds what a search does" (shapes: List<(u8, u8)>, wanted: (u8, u8), spare: u8) {
  var given = shapes.map(shape => name_of(shape.0, shape.1)), names = Names()
  for name in given { names.push(name) }
  directory = Directory(names)
  repeat = List.filled_by(given.size, id => u32(id)).first_where(id => given[..id].has(given[id]))
  expect directory.first_repeat == repeat

  given.truncate(repeat else u32(given.size))
  for name in given + [name_of(wanted.0, wanted.1)] {
    text = concat(["x", name, "y".repeat(spare % 20)])
    for guess in [directory.guess(text, 1, 1 + name.size), 0, u32(min(spare, given.size))] {
      expect directory.find(names, text, 1, 1 + name.size, guess)
        == given.find(name).map(id => u32(id))
    }
  }
}

test "every name is found in a table that's large enough to be crowded in places" {
  var names = Names()
  for id in 0..3000 { names.push("host-{id}") }
  directory = Directory(names)
  expect directory.first_repeat is none
  for id in 0..u32(3000) {
    name = names.at(id)
    expect directory.find(names, name, 0, name.size, directory.guess(name, 0, name.size)) == id
  }
}
