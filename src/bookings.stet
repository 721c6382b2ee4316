// Records when each link is cut, and when each service may be down through several changes
// together.
//
// Bookings can only be asked about. The sweep adds to them through a WindowBook, and the search for
// slots then takes them over in a SlotBook.
part window_book, slot_book

import ./diary { Diary }
import ./graph { Graph, LinkId }
import ./plan { ChangeId, ServiceId }
import ./reach { Reach }
import ./twins { CutKey, Twins }
import ./window { Time, Window, first_time, last_time }
import ./window_lists { any_covers, are_latest_first }

const no_change: ChangeId = u32.max_value()  // A doubt is booked as if it were this change's.

pub type Bookings {
  // For each link, the changes that cut it and the doubts about its provider.
  pub readonly cuts: Diary,
  pub readonly twins: Twins = Twins(),  // Each link's key in `cuts`.
  pub readonly doubts: Diary,  // For each service. Whenever it's endangered, it's in doubt.

  // The cuts are only known from this time on.
  pub readonly since: ProofOnly<Time> = proof_only(first_time),
}

pub spec fn Bookings.is_cut_by(self, link: Int, change: ChangeId, time: Time) -> Bool {
  change != no_change and @cuts.has(@twins.key_of(link), change, time)
}

pub spec fn Bookings.is_cut(self, link: Int, time: Time) -> Bool {
  @is_key_cut(@twins.key_of(link), time)
}

pub spec fn Bookings.is_key_cut(self, key: Int, time: Time) -> Bool {
  any change: ChangeId { change != no_change and @cuts.has(key, change, time) }
}

// The change is booked for this time at all the links that it cuts.
pub spec fn Bookings.has_change(self, reach: Reach, change: ChangeId, time: Time) -> Bool {
  every link in reach.cut_list(change) { @is_cut_by(link, change, time) }
}

// The link is cut, or its provider is in doubt.
pub spec fn Bookings.is_lost(self, link: Int, time: Time) -> Bool {
  @cuts.covers(@twins.key_of(link), time)
}

pub spec fn Bookings.is_doubted(self, service: ServiceId, time: Time) -> Bool {
  @doubts.covers(service, time)
}

// Every alternative of a link's need is lost.
pub spec fn Bookings.is_failing(self, graph: Graph, link: LinkId, time: Time) -> Bool {
  graph.has_link(link)
    and every other in graph.links[link].first..graph.links[link].end { @is_lost(other, time) }
}

// Nothing has been taken out, as far back as these go.
pub spec fn Bookings.extends(self, was: Bookings) -> Bool {
  was.since <= @since
    and (every link: Int {
      every time: Time {
        if @since <= time and was.is_lost(link, time) { @is_lost(link, time) }
      }
    })
    and (every service: ServiceId {
      every time: Time {
        if was.is_doubted(service, time) { @is_doubted(service, time) }
      }
    })
    and every link: Int {
      every change: ChangeId {
        every time: Time {
          if @since <= time and was.is_cut_by(link, change, time) { @is_cut_by(link, change, time) }
        }
      }
    }
}

inline fn Bookings.lost_until(self, link: LinkId) -> Time { @cuts.until(@twins.key(link).number) }

// The link's need can't fail from now on, or else it's listed, by its first link.
pub spec fn Bookings.is_met_or_listed(
  self,
  graph: Graph,
  link: LinkId,
  now: Time,
  failing: [LinkId],
) -> Bool {
  not graph.has_link(link)
    or failing.has(graph.links[link].first)
    or any other in graph.links[link].first..graph.links[link].end {
      @cuts.last_end(@twins.key_of(other)) <= now or now == last_time
    }
}

// Lists those of the links' needs in which every alternative is cut or in doubt at some time from
// now on.
pub inline fn Bookings.list_failing(
  self,
  graph: Graph,
  links: [LinkId],
  now: Time,
  edit failing: List<LinkId>,
) {
  claim every link in links { @is_met_or_listed(graph, link, now, failing) }

  failing.clear()
  for done, link in links {
    invariant every at in 0..done {
      failing.has(links[at]) or @is_met_or_listed(graph, links[at], now, [])
    }

    // One of its neighbors is of the same need, and looking at both is quicker than finding which.
    if max(@lost_until(max(link, 1) - 1), @lost_until(link + 1)) > now { failing.push(link) }
  }

  if failing.is_empty() { return }
  graph.reduce_to_needs(edit failing)
  failing.retain(link => @unmet_until(graph, link, now) > now)
}

pub inline fn Bookings.doubted_until(self, service: ServiceId) -> Time { @doubts.until(service) }

// Visits the cuts that end after a time.
pub inline fn Bookings.each_cut(self, link: LinkId, after: Time, visit: fn(ChangeId, Time, Time)) {
  @cuts.each(@twins.key(link).number, after, (change, start, end) => if change != no_change {
    visit(change, start, end)
  })
}

// Visits the windows of doubt that end after a time.
pub inline fn Bookings.each_doubt(self, service: ServiceId, after: Time, visit: fn(Time, Time)) {
  @doubts.each(service, after, (_, start, end) => visit(start, end))
}

// Returns the first time from now that a change which counts cuts the link.
pub inline fn Bookings.next_cut(
  self,
  link: LinkId,
  now: Time,
  counts: fn(ChangeId) -> Bool,
) -> Time {
  @cuts.free_until(@twins.key(link).number, now, change => change != no_change and counts(change))
}

// Returns the first time from now that a service is in doubt.
pub inline fn Bookings.next_doubt(self, service: ServiceId, now: Time) -> Time {
  claim every time: Time {
    if now <= time and @is_doubted(service, time) { result <= time }
  }

  @doubts.free_until(service, now, _ => true)
}

// Returns the changes whose cuts end after a time.
pub fn Bookings.cutters(self, link: LinkId, after: Time) -> List<ChangeId> {
  var changes = List<ChangeId>()
  @each_cut(link, after, (change, _, _) => changes.push(change))
  changes
}

// Returns the windows in which a key's links are cut, latest first, as far back as some time.
pub fn Bookings.cut_windows(self, key: CutKey, after: Time) -> List<Window> {
  claim are_latest_first(result)
  claim every time: Time {
    if time >= after and @is_key_cut(key.number, time) { any_covers(result, time) }
  }

  @cuts.windows(key.number, after, no_change)
}

// Returns a time after which some alternative of a link's need is neither cut nor in doubt. It's
// the earliest such time, unless that's no later than `now`.
pub inline fn Bookings.unmet_until(self, graph: Graph, link: LinkId, now: Time) -> Time {
  claim link < graph.links.size
  claim result == last_time or any other in graph.links[link].first..graph.links[link].end {
    @cuts.last_end(@twins.key_of(other)) == result
  }

  var until: Time = last_time
  for other in graph.links[link].first..graph.links[link].end {
    until = min(until, @lost_until(other))
    if until <= now { break }
  }

  until
}
