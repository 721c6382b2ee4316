test "items are grouped in the order that they're given" (pairs: List<(u8, Int)>) {
  var lists = Lists<Int>()
  lists.push([7, 8])
  lists.push_groups(
    4,
    0,
    tally => for (key, _) in pairs { tally(key % 4) },
    add => for (key, item) in pairs { add(key % 4, item) },
  )

  expect lists.count() == 5 and lists.at(0) == [7, 8]
  for group in 0..4 {
    expect lists.at(1 + group) == pairs.filter(pair => pair.0 % 4 == group).map(pair => pair.1)
  }
}
