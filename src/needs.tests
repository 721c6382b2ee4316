test "lists are taken as needs just if each has an alternative" (given: List<List<ServiceId>>) {
  var lists = Lists<ServiceId>()
  for list in given { lists.push(list) }
  expect (Needs.of(lists) is none) == given.any(list => list.is_empty())
}
