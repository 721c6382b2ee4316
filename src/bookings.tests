import ./parser
import ./window { first_time }

fn empty_bookings() -> Bookings {
  Bookings(Graph(parser.parse("service a\nservice b\nservice db needs a | b\n")))
}

test "a link's cuts are found in whatever order they came" (ends: List<u8>, after: u8) {
  var bookings = empty_bookings(), expected = List<ChangeId>()
  for change, end in ends {
    bookings.cut([1], ChangeId(change), Window { start: -1, end })
    if end > after { expected.push(ChangeId(change)) }
  }

  expect bookings.cutters(1, after).sorted() == expected
  expect bookings.cutters(0, after).is_empty()
  expect bookings.lost_until(1) == (ends.max().map(end => Time(end)) else first_time)
}

test "a doubt is only added if it lasts longer" {
  var bookings = empty_bookings(), periods = ""
  expect bookings.doubt(2, 0, 5) and not bookings.doubt(2, 1, 5) and bookings.doubt(2, 2, 7)
  expect not bookings.doubt(2, 9, 9)

  bookings.each_doubt(2, 4, (start, end) => periods.add("{start}..{end} "))
  expect periods == "2..7 0..5 "
}
