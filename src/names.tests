test "names of any length are written as they were given" (given: List<List<u8>>) {
  var names = Names(), text = List<u8>()
  for name in given { names.push(name) }
  names.write_all(edit text, List.filled_by(given.size, id => u32(id)), ", ")
  expect text == given.join(", ")
}
