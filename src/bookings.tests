import ./parser

fn empty_book() -> WindowBook {
  WindowBook(Graph(parser.parse("service a\nservice b\nservice db needs a | b\n")))
}

test "a link's cuts are found in whatever order they came" (ends: List<u8>, after: u8) {
  var book = empty_book(), expected = List<ChangeId>()
  for change, end in ends {
    book.cut([1], ChangeId(change), Window { start: -1, end })
    if end > after { expected.push(ChangeId(change)) }
  }

  expect book.bookings.cutters(1, after).sorted() == expected
  expect book.bookings.cutters(0, after).is_empty()
  expect book.bookings.lost_until(1) == (ends.max().map(end => Time(end)) else first_time)
}

test "a doubt is only added if it lasts longer" {
  var book = empty_book(), windows = ""
  expect book.doubt(2, 0, 5) and not book.doubt(2, 1, 5) and book.doubt(2, 2, 7)
  expect not book.doubt(2, 9, 9)

  book.bookings.each_doubt(2, 4, (start, end) => windows.add("{start}..{end} "))
  expect windows == "2..7 0..5 "
}

type Cut { links: [Bool; 4], end: u8 }

test "links are merged just if they're twins, and each keeps its own cuts" (
  cuts: List<Cut>,
  since: u8,
) {
  graph = Graph(parser.parse("service a\nservice b\nservice db needs a | b, b | a\n"))
  links: List<LinkId> = [0, 1, 2, 3]
  var plain = WindowBook(graph)
  for change, cut in cuts {
    plain.cut(links.filter(link => cut.links[link]), ChangeId(change), Window {
      start: -1,
      end: cut.end,
    })
  }

  var merged = SlotBook(plain)
  merged.merge_twins(graph, links, since)
  for one in links {
    for other in links {
      expect (merged.bookings.twins.key(one) == merged.bookings.twins.key(other))
        == (plain.bookings.cutters(one, since) == plain.bookings.cutters(other, since))
    }
  }

  for change, cut in cuts {
    if cut.end <= since { continue }
    slot = Window { start: 0, end: Int(cut.end) + 1 }
    plain.cut(links.filter(link => cut.links[link]), ChangeId(change), slot)
    merged.add(links.filter(link => cut.links[link]), ChangeId(change), slot)
  }

  for link in links {
    expect merged.bookings.cutters(link, since) == plain.bookings.cutters(link, since)
  }
}
