// How the search books slots, once the sweep has booked every planned window.
part of bookings

// A change is only ever booked here for a second time. It cuts all the twins of each link that it
// cuts, since they have the same planned windows, so twins stay twins.
pub type SlotBook { pub readonly bookings: Bookings }

pub fn SlotBook.new(take planned: WindowBook) -> SlotBook {
  claim identical(result.bookings, planned.bookings)

  SlotBook { bookings: take planned.bookings }
}

pub fn SlotBook.add(edit self, links: [LinkId], change: ChangeId, slot: Window) {
  claim @bookings.extends(old @bookings) and @bookings.since == old @bookings.since
  claim identical(@bookings.doubts, old @bookings.doubts)
  claim every link in links {
    every time: Time {
      if slot.covers(time) { @bookings.is_cut_by(link, change, time) }
    }
  }

  if change == no_change { panic("there are too many changes") }
  for key in @bookings.twins.keys_of(links) { @bookings.cuts.add(key.number, change, slot) }
}

// Forgets the cuts before some time, so that those of these links that are alike from then on can
// share a key. A change that's over by then can't have a slot any more.
pub fn SlotBook.merge_twins(edit self, graph: Graph, links: [LinkId], since: Time) {
  claim @bookings.extends(old @bookings) and @bookings.since == max(old @bookings.since, since)
  claim identical(@bookings.doubts, old @bookings.doubts)

  @bookings.twins.merge(@bookings.cuts, graph.links.size, links, since)
  @bookings.since = proof_only(max(@bookings.since, since))
}
