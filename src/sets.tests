test "a set of ids acts as a Set" (added: List<u8>, removed: List<u8>) {
  var set = IdSet(256), members = List<u32>()
  for id in added { set.add(id) }
  for id in removed { set.remove(id) }
  expected = Set.of(added).difference(Set.of(removed)).keys().sorted().map(id => u32(id))
  for id in 0..u32(256) {
    expect set.has(id) == expected.has(id) and sorted_has(expected, id) == expected.has(id)
  }

  set.list_in(edit members)
  set.clear()
  expect members == expected and set == IdSet(256)
}

test "a set sorts both few ids and many" (ids: List<u8>) {
  var set = IdSet(each(256, 65_536)), unique_ids = Set.of(ids).keys().map(id => u32(id))
  expected = unique_ids.sorted()
  set.sort(edit unique_ids)
  expect unique_ids == expected
}
