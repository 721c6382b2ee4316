// Records when each link is cut, and when each service may be down through several changes
// together.
//
// Links are *twins* if they're cut and in doubt alike, as when many services name the same pair.
// The search for slots merges twins under one key, so as to go through their windows just once.
import ./diary { Diary }
import ./graph { Graph, LinkId }
import ./plan { ChangeId, ServiceId }
import ./reach { Reach }
import ./window { Time, Window, first_time, last_time }
import ./window_lists { any_covers, are_latest_first }

const no_change: ChangeId = u32.max_value()  // A doubt is booked as if it were this change's.

pub type Bookings {
  // For each link, the changes that cut it and the doubts about its provider.
  pub readonly cuts: Diary,
  pub readonly doubts: Diary,  // For each service. Whenever it's endangered, it's in doubt.

  keys: List<u32> = [],  // Each link's key in `cuts`. While this is empty, that's its own number.
}

pub fn Bookings.is_merged(self) -> Bool { not @keys.is_empty() }

// This is `key` for proofs.
pub spec fn Bookings.key_of(self, link: Int) -> Int {
  if @keys.get(link) is some(key) { key } else { link }
}

inline fn Bookings.key(self, link: LinkId) -> u32 { @keys.get(link) else link }

pub spec fn Bookings.is_cut_by(self, link: Int, change: ChangeId, time: Time) -> Bool {
  change != no_change and @cuts.has(@key_of(link), change, time)
}

pub spec fn Bookings.is_cut(self, link: Int, time: Time) -> Bool {
  @is_key_cut(@key_of(link), time)
}

pub spec fn Bookings.is_key_cut(self, key: Int, time: Time) -> Bool {
  any change: ChangeId { change != no_change and @cuts.has(key, change, time) }
}

// The change is booked for this time at all the links that it cuts.
pub spec fn Bookings.has_change(self, reach: Reach, change: ChangeId, time: Time) -> Bool {
  every link in reach.cut_list(change) { @is_cut_by(link, change, time) }
}

// The link is cut, or its provider is in doubt.
pub spec fn Bookings.is_lost(self, link: Int, time: Time) -> Bool {
  @cuts.covers(@key_of(link), time)
}

pub spec fn Bookings.is_doubted(self, service: ServiceId, time: Time) -> Bool {
  @doubts.covers(service, time)
}

// Every alternative of a link's need is lost.
pub spec fn Bookings.is_failing(self, graph: Graph, link: LinkId, time: Time) -> Bool {
  graph.has_link(link)
    and every other in graph.links[link].first..graph.links[link].end { @is_lost(other, time) }
}

// Nothing has been taken out.
pub spec fn Bookings.extends(self, was: Bookings) -> Bool { @extends_since(was, first_time) }

// That's so for the cuts from some time on, and for all doubts.
pub spec fn Bookings.extends_since(self, was: Bookings, since: Time) -> Bool {
  (every link: Int {
    every time: Time {
      if since <= time and was.is_lost(link, time) { @is_lost(link, time) }
    }
  })
    and (every service: ServiceId {
      every time: Time {
        if was.is_doubted(service, time) { @is_doubted(service, time) }
      }
    })
    and every link: Int {
      every change: ChangeId {
        every time: Time {
          if since <= time and was.is_cut_by(link, change, time) { @is_cut_by(link, change, time) }
        }
      }
    }
}

// These links have been lost for the whole of a window, and nothing else has changed.
pub spec fn Bookings.has_lost(self, was: Bookings, links: [LinkId], window: Window) -> Bool {
  @extends(was) and identical(@doubts, was.doubts) and not @is_merged() and every link: Int {
    every time: Time {
      @is_lost(link, time)
        == (was.is_lost(link, time) or (window.covers(time) and any id in links { id == link }))
    }
  }
}

pub fn Bookings.new(graph: Graph, expected_cuts: Size = 0) -> Bookings {
  Bookings {
    cuts: Diary(graph.links.size + 1, expected_cuts + expected_cuts / 2),
    doubts: Diary(graph.size(), expected_cuts / 2),
  }
}

pub inline fn Bookings.cut(edit self, links: [LinkId], change: ChangeId, window: Window) {
  proved require not @is_merged()
  claim @has_lost(old self, links, window)
  claim every link in links {
    every time: Time {
      if window.covers(time) { @is_cut_by(link, change, time) }
    }
  }

  if change == no_change { panic("there are too many changes") }
  for link in links { @cuts.add(link, change, window) }
}

// Merges those of these links that are twins from some time on. After that, nothing earlier may be
// asked about, and only a change that's already booked beyond that time may get a slot.
pub fn Bookings.merge_twins(edit self, graph: Graph, links: [LinkId], since: Time) {
  proved require not @is_merged()
  claim @extends_since(old self, since) and identical(@doubts, old @doubts)

  var keys = List.filled_by(graph.links.size, link => u32(link)), firsts = Map<u64, LinkId>()
  for link in links {
    // The digest only proposes a twin, so no link loses a window if two digests agree by chance.
    invariant every id, key in keys { @cuts.is_within(id, key, since) }

    twin = firsts.get_or_insert(@cuts.digest(link, since), link)
    if twin != link and @cuts.are_alike(link, twin, since) { keys[link] = twin }
  }

  @keys = keys
}

// Returns the keys of some links, in ascending order and with no repeats.
pub fn Bookings.keys_of(self, links: [LinkId]) -> List<u32> {
  claim every link in links {
    any key in result { key == @key_of(link) }
  }

  claim every key in result {
    any link in links { key == @key_of(link) }
  }

  var keys = links.map(link => @key(link))
  keys.sort()
  keys.dedup()
  keys
}

// Books a change for a second time. It cuts all the twins of each link that it cuts.
pub fn Bookings.add_slot(edit self, links: [LinkId], change: ChangeId, slot: Window) {
  claim @extends(old self) and identical(@doubts, old @doubts)
  claim every link in links {
    every time: Time {
      if slot.covers(time) { @is_cut_by(link, change, time) }
    }
  }

  if change == no_change { panic("there are too many changes") }
  for key in @keys_of(links) { @cuts.add(key, change, slot) }
}

// Returns false, and adds nothing, if the service is already in doubt for that long.
pub inline fn Bookings.doubt(edit self, service: ServiceId, now: Time, until: Time) -> Bool {
  claim identical(self, Bookings { ..old self, doubts: @doubts })
    and (result or identical(self, old self))
  claim if (old @doubts).has_no_gaps_from(now) {
    @doubts.has_no_gaps_from(now) and every id: ServiceId {
      every time: Time {
        @is_doubted(id, time)
          == ((old self).is_doubted(id, time) or (id == service and now <= time < until))
      }
    }
  }

  if until <= max(now, @doubted_until(service)) { return false }
  @doubts.add(service, no_change, Window { start: now, end: until })
  true
}

// Notes that the provider of a link is in doubt.
pub inline fn Bookings.doubt_link(edit self, link: LinkId, window: Window) {
  proved require not @is_merged()
  claim @has_lost(old self, [link], window)

  @cuts.add(link, no_change, window)
}

inline fn Bookings.lost_until(self, link: LinkId) -> Time { @cuts.until(@key(link)) }

// The link's need can't fail from now on, or else it's listed, by its first link.
pub spec fn Bookings.is_met_or_listed(
  self,
  graph: Graph,
  link: LinkId,
  now: Time,
  failing: [LinkId],
) -> Bool {
  not graph.has_link(link)
    or failing.has(graph.links[link].first)
    or any other in graph.links[link].first..graph.links[link].end {
      @cuts.last_end(@key_of(other)) <= now or now == last_time
    }
}

// Lists those of the links' needs in which every alternative is cut or in doubt at some time from
// now on.
pub inline fn Bookings.list_failing(
  self,
  graph: Graph,
  links: [LinkId],
  now: Time,
  edit failing: List<LinkId>,
) {
  claim every link in links { @is_met_or_listed(graph, link, now, failing) }

  failing.clear()
  for done, link in links {
    invariant every at in 0..done {
      failing.has(links[at]) or @is_met_or_listed(graph, links[at], now, [])
    }

    // One of its neighbors is of the same need, and looking at both is quicker than finding which.
    if max(@lost_until(max(link, 1) - 1), @lost_until(link + 1)) > now { failing.push(link) }
  }

  if failing.is_empty() { return }
  graph.reduce_to_needs(edit failing)
  failing.retain(link => @unmet_until(graph, link, now) > now)
}

pub inline fn Bookings.doubted_until(self, service: ServiceId) -> Time { @doubts.until(service) }

// Visits the cuts that end after a time.
pub inline fn Bookings.each_cut(self, link: LinkId, after: Time, visit: fn(ChangeId, Time, Time)) {
  @cuts.each(@key(link), after, (change, start, end) => if change != no_change {
    visit(change, start, end)
  })
}

// Visits the windows of doubt that end after a time.
pub inline fn Bookings.each_doubt(self, service: ServiceId, after: Time, visit: fn(Time, Time)) {
  @doubts.each(service, after, (_, start, end) => visit(start, end))
}

// Returns the first time from now that a change which counts cuts the link.
pub inline fn Bookings.next_cut(
  self,
  link: LinkId,
  now: Time,
  counts: fn(ChangeId) -> Bool,
) -> Time {
  @cuts.free_until(@key(link), now, change => change != no_change and counts(change))
}

// Returns the first time from now that a service is in doubt.
pub inline fn Bookings.next_doubt(self, service: ServiceId, now: Time) -> Time {
  claim every time: Time {
    if now <= time and @is_doubted(service, time) { result <= time }
  }

  @doubts.free_until(service, now, _ => true)
}

// Returns the changes whose cuts end after a time.
pub fn Bookings.cutters(self, link: LinkId, after: Time) -> List<ChangeId> {
  var changes = List<ChangeId>()
  @each_cut(link, after, (change, _, _) => changes.push(change))
  changes
}

// Returns the windows in which a key's links are cut, latest first, as far back as some time.
pub fn Bookings.cut_windows(self, key: u32, after: Time) -> List<Window> {
  claim are_latest_first(result)
  claim every time: Time {
    if time >= after and @is_key_cut(key, time) { any_covers(result, time) }
  }

  @cuts.windows(key, after, no_change)
}

// Returns a time after which some alternative of a link's need is neither cut nor in doubt. It's
// the earliest such time, unless that's no later than `now`.
pub inline fn Bookings.unmet_until(self, graph: Graph, link: LinkId, now: Time) -> Time {
  claim link < graph.links.size
  claim result == last_time or any other in graph.links[link].first..graph.links[link].end {
    @cuts.last_end(@key_of(other)) == result
  }

  var until: Time = last_time
  for other in graph.links[link].first..graph.links[link].end {
    until = min(until, @lost_until(other))
    if until <= now { break }
  }

  until
}
