// Records when each link is cut, and when each service may be down through several changes
// together.
import ./graph { Graph, LinkId }
import ./plan { ChangeId, ServiceId }
import ./window { Time, Window, first_time, last_time }

// Each link and each service has a chain of entries, with those that end last at its head. Every
// chain ends in the first entry, which is over before any time that's asked about.
type Entry { start: Time, end: Time, change: ChangeId, next: u32 }

const no_change: ChangeId = u32.max_value()  // This marks an entry as a doubt.

pub type Bookings {
  entries: List<Entry> = [Entry { start: first_time, end: first_time, change: no_change, next: 0 }],
  cuts: List<u32>,    // For each link, the changes that cut it and the doubts about its provider.
  doubts: List<u32>,  // For each service. Whenever it's endangered, it's in doubt.
}

pub fn Bookings.new(graph: Graph, expected_entries: Size = 0) -> Bookings {
  var bookings = Bookings {
    cuts: List.filled(graph.links.size + 1, u32(0)),
    doubts: List.filled(graph.size(), u32(0)),
  }

  bookings.entries.reserve_exact(expected_entries)
  bookings
}

pub inline fn Bookings.cut(edit self, link: LinkId, change: ChangeId, window: Window) {
  added = u32(@entries.size)
  var next = @cuts[link]
  if @entries[next].end <= window.end {
    @cuts[link] = added
  } else {
    var before = next
    while @entries[@entries[before].next].end > window.end { before = @entries[before].next }
    next = replace(edit @entries[before].next, added)
  }

  @entries.push(Entry { start: window.start, end: window.end, change, next })
}

// Returns false, and adds nothing, if the service is already in doubt for that long.
pub inline fn Bookings.doubt(edit self, service: ServiceId, now: Time, until: Time) -> Bool {
  if until <= max(now, @doubted_until(service)) { return false }
  next = replace(edit @doubts[service], u32(@entries.size))
  @entries.push(Entry { start: now, end: until, change: no_change, next })
  true
}

// Notes that the provider of a link is in doubt.
pub inline fn Bookings.doubt_link(edit self, link: LinkId, window: Window) {
  @cut(link, no_change, window)
}

inline fn Bookings.lost_until(self, link: LinkId) -> Time { @entries[@cuts[link]].end }

// Returns whether every alternative of a link's need is cut or in doubt at any time after this one.
pub inline fn Bookings.may_fail(self, graph: Graph, link: LinkId, now: Time) -> Bool {
  // One of its neighbors is of the same need, and looking at both is quicker than finding which.
  max(@lost_until(max(link, 1) - 1), @lost_until(link + 1)) > now
    and @unmet_until(graph, link, now) > now
}

pub inline fn Bookings.doubted_until(self, service: ServiceId) -> Time {
  @entries[@doubts[service]].end
}

// Visits the cuts that end after a time.
pub inline fn Bookings.each_cut(self, link: LinkId, after: Time, visit: fn(ChangeId, Time, Time)) {
  @each_from(@cuts[link], after, entry => {
    if entry.change != no_change { visit(entry.change, entry.start, entry.end) }
  })
}

// Visits the periods of doubt that end after a time.
pub inline fn Bookings.each_doubt(self, service: ServiceId, after: Time, visit: fn(Time, Time)) {
  @each_from(@doubts[service], after, entry => visit(entry.start, entry.end))
}

inline fn Bookings.each_from(self, head: u32, after: Time, visit: fn(Entry)) {
  var at = head
  while @entries[at].end > after {
    visit(@entries[at])
    at = @entries[at].next
  }
}

// Returns the changes whose cuts end after a time.
pub fn Bookings.cutters(self, link: LinkId, after: Time) -> List<ChangeId> {
  var changes = List<ChangeId>()
  @each_cut(link, after, (change, _, _) => changes.push(change))
  changes
}

// Returns the periods in which a link is cut, latest first, as far back as some time.
pub fn Bookings.cut_periods(self, link: LinkId, after: Time) -> List<Window> {
  var periods = List<Window>()
  @each_cut(link, after, (_, start, end) => {
    if edit periods.last() is some(last) and last.start <= end {
      last = Window { start: min(last.start, start), end: last.end }
    } else {
      periods.push(Window { start, end })
    }
  })

  periods
}

// Returns a time after which some alternative of a link's need is neither cut nor in doubt. It's
// the earliest such time, unless that's no later than `now`.
pub inline fn Bookings.unmet_until(self, graph: Graph, link: LinkId, now: Time) -> Time {
  var until: Time = last_time
  for other in graph.links[link].first..graph.links[link].end {
    until = min(until, @lost_until(other))
    if until <= now { break }
  }

  until
}
