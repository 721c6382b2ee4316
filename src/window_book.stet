// How the sweep books the planned windows, and the doubts that follow from them.
part of bookings

// Each link is booked by itself, so booking one never touches another, and nothing is forgotten.
pub type WindowBook { pub readonly bookings: Bookings }
  claim @bookings.twins.are_none() and @bookings.since == first_time

pub fn WindowBook.new(graph: Graph, expected_cuts: Size = 0) -> WindowBook {
  WindowBook {
    bookings: Bookings {
      cuts: Diary(graph.links.size + 1, expected_cuts + expected_cuts / 2),
      doubts: Diary(graph.size(), expected_cuts / 2),
    },
  }
}

// These links have been lost for the whole of a window, and nothing else has changed.
pub spec fn Bookings.has_lost(self, was: Bookings, links: [LinkId], window: Window) -> Bool {
  @extends(was) and identical(@doubts, was.doubts) and every link: Int {
    every time: Time {
      @is_lost(link, time)
        == (was.is_lost(link, time) or (window.covers(time) and any id in links { id == link }))
    }
  }
}

pub inline fn WindowBook.cut(edit self, links: [LinkId], change: ChangeId, window: Window) {
  claim @bookings.has_lost(old @bookings, links, window)
  claim every link in links {
    every time: Time {
      if window.covers(time) { @bookings.is_cut_by(link, change, time) }
    }
  }

  if change == no_change { panic("there are too many changes") }
  for link in links { @bookings.cuts.add(link, change, window) }
}

// Returns false, and adds nothing, if the service is already in doubt for that long.
pub inline fn WindowBook.doubt(edit self, service: ServiceId, now: Time, until: Time) -> Bool {
  claim identical(@bookings, Bookings { ..old @bookings, doubts: @bookings.doubts })
    and (result or identical(self, old self))
  claim if (old @bookings).doubts.has_no_gaps_from(now) {
    @bookings.doubts.has_no_gaps_from(now) and every id: ServiceId {
      every time: Time {
        @bookings.is_doubted(id, time)
          == ((old @bookings).is_doubted(id, time) or (id == service and now <= time < until))
      }
    }
  }

  if until <= max(now, @bookings.doubted_until(service)) { return false }
  @bookings.doubts.add(service, no_change, Window { start: now, end: until })
  true
}

// Notes that the provider of a link is in doubt.
pub inline fn WindowBook.doubt_link(edit self, link: LinkId, window: Window) {
  claim @bookings.has_lost(old @bookings, [link], window)

  @bookings.cuts.add(link, no_change, window)
}
