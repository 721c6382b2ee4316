import ./parser
import ./window { first_time }

fn empty_bookings() -> Bookings {
  Bookings(Graph(parser.parse("service a\nservice b\nservice db needs a | b\n")))
}

test "a link's cuts are found in whatever order they came" (ends: List<u8>, after: u8) {
  var bookings = empty_bookings(), expected = List<ChangeId>()
  for change, end in ends {
    bookings.cut([1], ChangeId(change), Window { start: -1, end })
    if end > after { expected.push(ChangeId(change)) }
  }

  expect bookings.cutters(1, after).sorted() == expected
  expect bookings.cutters(0, after).is_empty()
  expect bookings.lost_until(1) == (ends.max().map(end => Time(end)) else first_time)
}

test "a doubt is only added if it lasts longer" {
  var bookings = empty_bookings(), windows = ""
  expect bookings.doubt(2, 0, 5) and not bookings.doubt(2, 1, 5) and bookings.doubt(2, 2, 7)
  expect not bookings.doubt(2, 9, 9)

  bookings.each_doubt(2, 4, (start, end) => windows.add("{start}..{end} "))
  expect windows == "2..7 0..5 "
}

type Cut { links: [Bool; 4], end: u8 }

test "links are merged just if they're twins, and each keeps its own cuts" (
  cuts: List<Cut>,
  since: u8,
) {
  graph = Graph(parser.parse("service a\nservice b\nservice db needs a | b, b | a\n"))
  links: List<LinkId> = [0, 1, 2, 3]
  var plain = Bookings(graph)
  for change, cut in cuts {
    plain.cut(links.filter(link => cut.links[link]), ChangeId(change), Window {
      start: -1,
      end: cut.end,
    })
  }

  var merged = copy plain
  merged.merge_twins(graph, links, since)
  for one in links {
    for other in links {
      expect (merged.key(one) == merged.key(other))
        == (plain.cutters(one, since) == plain.cutters(other, since))
    }
  }

  for change, cut in cuts {
    if cut.end <= since { continue }
    slot = Window { start: 0, end: Int(cut.end) + 1 }
    plain.cut(links.filter(link => cut.links[link]), ChangeId(change), slot)
    merged.add_slot(links.filter(link => cut.links[link]), ChangeId(change), slot)
  }

  for link in links {
    expect merged.cutters(link, since) == plain.cutters(link, since)
  }
}
