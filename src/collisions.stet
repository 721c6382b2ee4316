// Sweeps through time for the changes that are safe alone but cause an outage together.
//
// Each change's reach is intersected with that of every change still under way, all at once, by
// looking up who has cut the other links of the needs that it cuts. Pairs that meet there are
// examined. Larger groups show up as services that are in doubt for longer than any collision
// explains.
import ./bookings { Bookings }
import ./chains { Collision, Examiner }
import ./culprits
import ./diary { no_gaps_open }
import ./doubts
import ./graph { LinkId }
import ./meaning { is_planned_at }
import ./plan { ChangeId, ServiceId }
import ./postponements { Chooser, Postponement }
import ./risks { Risks }
import ./window { Time, Window, first_time, last_time }

pub data Findings { collisions: List<Collision>, postponed: List<Postponement>, bookings: Bookings }

type Sweep {
  bookings: Bookings,
  chooser: Chooser,
  examiner: Examiner,
  found: List<Collision> = [],
  postponed: List<Postponement> = [],

  // For each service, the collision over it that ends last, as a position in `ends`.
  explanations: List<u32>,
  ends: List<Time> = [first_time],

  watched: List<ServiceId> = [],  // Those that may be in doubt for longer than is explained.
}

pub spec fn is_booked_as_planned(risks: Risks, bookings: Bookings, change: ChangeId) -> Bool {
  every time: Time {
    if is_planned_at(risks.plan, change, time) { bookings.has_change(risks.reach, change, time) }
  }
}

// Finds every pair that collides. There can be exponentially many larger groups, so it finds enough
// of those to account for every postponement, and every endangered service at every moment.
// Changes that start together are taken in the order given.
pub fn find(risks: Risks, changes: [ChangeId]) -> Findings {
  claim doubts.are_complete(result.bookings, risks.graph)
  claim every change in changes { is_booked_as_planned(risks, result.bookings, change) }
  claim every postponement in result.postponed { changes.has(postponement.change) }

  entries = in_order(risks, changes)
  var sweep = Sweep {
    bookings: Bookings(risks.graph, entries.sum(entry => entry.2.size)),
    chooser: Chooser(risks),
    examiner: Examiner(risks),
    explanations: List.filled(risks.graph.size(), u32(0)),
  }

  var now: Time = first_time, failing = List<LinkId>(), doubted = List<ServiceId>()
  for done, (change, window, links) in entries {
    invariant doubts.are_complete(sweep.bookings, risks.graph)
    invariant sweep.bookings.doubts.has_no_gaps_from(now)
      and every at in done..entries.size { now <= entries[at].1.start }
    invariant every at in 0..done { is_booked_as_planned(risks, sweep.bookings, entries[at].0) }
    invariant every postponement in sweep.postponed { changes.has(postponement.change) }

    proof no_gaps_open(sweep.bookings.doubts, now, window.start)
    if window.start > now {
      sweep.find_groups_between(risks, now, window.start)
      now = window.start
    }

    doubts.book(edit sweep.bookings, risks.graph, change, window, links, edit failing)
    if not failing.is_empty() {
      sweep.handle_failing_needs(risks, change, failing)
      doubts.raise(edit sweep.bookings, risks.graph, now, failing, edit doubted)
      sweep.watch(doubted)
    }
  }

  sweep.find_groups_between(risks, now, last_time)
  sweep.found.sort_by(collision => (collision.window.start, collision.changes[..]))
  Findings {
    collisions: take sweep.found,
    postponed: take sweep.postponed,
    bookings: take sweep.bookings,
  }
}

// Gathering these in short loops lets their reads from the large tables overlap.
fn in_order(risks: Risks, changes: [ChangeId]) -> List<(ChangeId, Window, [LinkId])> {
  claim every change in changes {
    any entry in result { entry.0 == change }
  }

  claim every entry in result {
    changes.has(entry.0)
      and risks.plan.windows.get(entry.0) == entry.1
      and entry.2 == risks.reach.cut_list(entry.0)
  }

  claim every at in 0..result.size {
    every earlier in 0..at { result[earlier].1.start <= result[at].1.start }
  }

  var entries = changes.map(change => (change, risks.plan.windows[change], risks.reach.cut(change)))
  for entry in entries { entry.2.prefetch(0) }
  entries.sort_by_int(entry => entry.1.start)
  entries
}

fn Sweep.handle_failing_needs(edit self, risks: Risks, change: ChangeId, links: [LinkId]) {
  claim identical(@bookings, old @bookings)
  claim every postponement in @postponed {
    postponement.change == change or (old @postponed).has(postponement)
  }

  for other in @partners(risks, change, links) {
    @add(risks, [min(change, other), max(change, other)])
  }

  if @chooser.judge(risks, @bookings, change, links) is some(postponement) {
    if postponement.culprits.size > 2 { @add(risks, postponement.culprits) }
    @postponed.push(postponement)
  }
}

// Returns the changes under way that cut all that this one leaves of some need.
fn Sweep.partners(self, risks: Risks, change: ChangeId, links: [LinkId]) -> List<ChangeId> {
  var partners = List<ChangeId>()
  for link in links {
    left = risks.links_left(change, link)
    @bookings.each_cut(left[0], risks.plan.windows[change].start, (partner, _, _) => {
      if left[1..].all(
        other => risks.reach.takes_down(partner, risks.graph.links[other].provider)
      ) {
        partners.push(partner)
      }
    })
  }

  partners.sort()
  partners.dedup()
  partners
}

fn Sweep.watch(edit self, doubted: [ServiceId]) {
  for service in doubted {
    if @bookings.doubted_until(service) > @explained_until(service) { @watched.push(service) }
  }
}

inline fn Sweep.explained_until(self, service: ServiceId) -> Time { @ends[@explanations[service]] }

fn Sweep.add(edit self, risks: Risks, take group: List<ChangeId>) {
  collision = @examiner.examine(risks, group)
  place = u32(@ends.size)
  @ends.push(collision.window.end)
  for service in collision.services {
    if @explained_until(service) < collision.window.end { @explanations[service] = place }
  }

  @found.push(collision)
}

// Finds culprits for each endangered service that no collision explains. No change starts between
// the two times, but one group may outlast another that explained the same service.
fn Sweep.find_groups_between(edit self, risks: Risks, start: Time, end: Time) {
  var now = start
  while now < end and not @watched.is_empty() {
    var watched = @watched.take()
    watched.sort()
    watched.dedup()
    @find_groups(risks, watched, now)

    watched.retain(
      service => @bookings.doubted_until(service) > max(now, @explained_until(service))
    )
    var next = end
    for service in watched {
      if @explained_until(service) > now { next = min(next, @explained_until(service)) }
    }

    @watched = watched
    now = next
  }
}

fn Sweep.find_groups(edit self, risks: Risks, services: [ServiceId], now: Time) {
  var safe = Set<ServiceId>()
  for service in services {
    if @explained_until(service) > now or @bookings.doubted_until(service) <= now { continue }
    if safe.has(service) { continue }
    verdict = culprits.judge(
      risks,
      service,
      link => @bookings.cutters(link, now),
      id => @bookings.doubted_until(id) > now and not safe.has(id),
    )

    match verdict {
      :endangered_by(group) => @add(risks, group)
      :safe(others, _, _) => safe.extend(others)
    }
  }
}
