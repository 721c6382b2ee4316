test "items are grouped in the order that they're given" (pairs: List<(u8, Int)>) {
  sizes = List.filled_by(4, group => u32(pairs.count(pair => pair.0 % 4 == group)))
  var groups = Groups(sizes, 0), lists = Lists<Int>()
  for (key, item) in pairs { groups.add(key % 4, item) }
  lists.push([7, 8])
  lists.extend(groups.finish())

  expect lists.count() == 5 and lists.at(0) == [7, 8]
  for group in 0..4 {
    expect lists.at(1 + group) == pairs.filter(pair => pair.0 % 4 == group).map(pair => pair.1)
  }
}
