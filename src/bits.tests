const width = 1100  // This takes three blocks, and doesn't fill the last.

type Member = Int where 0 <= it < width

fn row_of(members: [Member]) -> Bits { Bits.of(width, members.map(member => u32(member))) }

fn numbers_where(is_member: fn(Member) -> Bool) -> List<u32> {
  List.filled_by(width, n => u32(n)).filter(n => is_member(n))
}

test "a row acts as a set" (a: List<Member>, b: List<Member>) {
  var union = row_of(a), difference = row_of(a)
  union.add_all(row_of(b))
  difference.remove_all(row_of(b))

  expect union.list() == numbers_where(n => a.has(n) or b.has(n))
  expect difference.list() == numbers_where(n => a.has(n) and not b.has(n))
  expect union.list() == numbers_where(n => union.has(n))
  expect union.count() == union.list().size
}

test "a product adds just the rows that are picked" {
  var row = row_of([5])
  row.add_product(Bits.of(3, [0, 2]), [row_of([63, 64]), row_of([7]), row_of([511, 512, 1099])])
  expect row.list() == [5, 63, 64, 511, 512, 1099]
}
