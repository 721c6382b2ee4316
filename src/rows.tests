fn row_of(members: [Lane]) -> Row {
  var row = empty_row
  for member in members { row.add(member) }
  row
}

fn Row.list(self) -> List<Lane> {
  var members = List<Lane>(), left = self
  while left.pop() is some(lane) { members.push(lane) }
  members
}

fn lanes_where(is_member: fn(Lane) -> Bool) -> List<Lane> {
  List.filled_by(lanes, n => Lane(n)).filter(n => is_member(n))
}

test "a row acts as a set" (a: List<Lane>, b: List<Lane>) {
  var thinned = row_of(a)
  for lane in b { thinned.remove(lane) }

  expect row_of(a).union(row_of(b)).list() == lanes_where(n => a.has(n) or b.has(n))
  expect row_of(a).intersection(row_of(b)).list() == lanes_where(n => a.has(n) and b.has(n))
  expect row_of(a).difference(row_of(b)).list() == lanes_where(n => a.has(n) and not b.has(n))
  expect row_of(a).difference(row_of(b)) == thinned
  expect row_of(a).list() == lanes_where(n => row_of(a).has(n))
  expect row_of(a).is_empty() == a.is_empty()
}
