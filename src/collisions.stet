// Sweeps through time for the changes that are safe alone but cause an outage together.
//
// Each change's reach is intersected with that of every change still under way, all at once, by
// looking up who has cut the other links of the needs that it cuts. Pairs that meet there are
// examined. Larger groups show up as services that are in doubt for longer than any collision
// explains.
part proofs/collisions

import ./accounts { complete_doubts_account_for, is_accounted_for }
import ./bookings { Bookings, WindowBook }
import ./chains { Collision, Examiner }
import ./culprits
import ./doubts
import ./graph { LinkId }
import ./ledger { Ledger, is_reported }
import ./meaning { Group, is_planned_at }
import ./plan { ChangeId, Plan, ServiceId }
import ./postponements { Chooser, Postponement }
import ./risks { Risks }
import ./search
import ./survivors { is_cleared }
import ./window { Time, Window, first_time, last_time }

pub data Findings { collisions: List<Collision>, postponed: List<Postponement>, book: WindowBook }

type Sweep {
  book: WindowBook,
  chooser: Chooser,
  examiner: Examiner,
  ledger: Ledger,
  postponed: List<Postponement> = [],
  watched: List<ServiceId> = [],  // Those that may be in doubt for longer than is explained.
  due: Time = last_time,          // When those next have to be looked at.
}

// From this time on, each doubt is either explained or watched.
spec fn Sweep.is_alert(self, now: Time) -> Bool {
  @ledger.is_current(now) and every service: ServiceId {
    every time: Time {
      if now <= time and @book.bookings.is_doubted(service, time) {
        @watched.has(service) or time < @ledger.last_end(service)
      }
    }
  }
}

// Whatever any group of these changes endangers at this time is in a collision that has that time.
pub spec fn misses_nothing_at(
  plan: Plan,
  changes: [ChangeId],
  found: [Collision],
  time: Time,
) -> Bool {
  every group: Group {
    every service: ServiceId {
      if group.is_under_way(plan, time)
          and (every change in group.changes { changes.has(change) })
          and group.endangers(plan, service) {
        is_reported(found, service, time)
      }
    }
  }
}

pub spec fn is_booked_as_planned(risks: Risks, bookings: Bookings, change: ChangeId) -> Bool {
  every time: Time {
    if is_planned_at(risks.plan, change, time) { bookings.has_change(risks.reach, change, time) }
  }
}

// Finds every pair that collides. There can be exponentially many larger groups, so it finds enough
// of those to account for every postponement, and every endangered service at every moment.
// Changes that start together are taken in the order given.
pub fn find(risks: Risks, changes: [ChangeId]) -> Findings {
  claim every time: Time {
    misses_nothing_at(risks.plan, changes, result.collisions, time)
  }

  claim doubts.are_complete(result.book, risks.graph)
  claim every change in changes { is_booked_as_planned(risks, result.book.bookings, change) }
  claim every postponement in result.postponed { changes.has(postponement.change) }

  entries = in_order(risks, changes)
  var sweep = Sweep {
    book: WindowBook(risks.graph, entries.sum(entry => entry.2.size)),
    chooser: Chooser(risks),
    examiner: Examiner(risks),
    ledger: Ledger(risks.graph.size()),
  }

  var now: Time = first_time, failing = List<LinkId>(), doubted = List<ServiceId>()
  spec var booked = List<ChangeId>()
  for done, (change, window, links) in entries {
    // The doubts follow from all that's booked so far, and nothing is missed until a look is due.
    invariant doubts.are_complete(sweep.book, risks.graph)
    invariant sweep.is_alert(now) and now <= sweep.due and sweep.has_swept(risks.plan, booked)
    invariant sweep.book.bookings.doubts.has_no_gaps_from(now)
      and every at in done..entries.size { now <= entries[at].1.start }
    invariant every id in booked { is_booked_as_planned(risks, sweep.book.bookings, id) }
    invariant every at in 0..done { booked.has(entries[at].0) }

    if window.start > now {
      sweep.find_groups_until(risks, window.start, proof_only(booked))
      now = window.start
    }

    doubts.add_change(edit sweep.book, risks.graph, change, window, links, edit failing)
    if failing.is_empty() {
      proof bystander_adds_nothing(risks, sweep, booked, change, now)
    } else {
      sweep.handle_failing_needs(risks, change, failing, now)
      doubts.raise(edit sweep.book, risks.graph, now, edit failing, edit doubted)
      sweep.watch(doubted)
      sweep.due = now
    }

    if risks.has_breach(change) and sweep.chooser.move_for_breach(change) is some(postponement) {
      sweep.postponed.push(postponement)
    }

    spec booked = booked + [change]
  }

  sweep.find_groups_until(risks, last_time, proof_only(booked))
  proof meaning.all_is_over_at_last(risks.plan)
  Findings {
    collisions: (take sweep.ledger).finish(),
    postponed: take sweep.postponed,
    book: take sweep.book,
  }
}

// Gathering these in short loops lets their reads from the large tables overlap.
fn in_order(risks: Risks, changes: [ChangeId]) -> List<(ChangeId, Window, [LinkId])> {
  claim every change in changes {
    any entry in result { entry.0 == change }
  }

  claim every entry in result {
    changes.has(entry.0)
      and risks.plan.windows.get(entry.0) == entry.1
      and entry.2 == risks.reach.cut_list(entry.0)
  }

  claim every at in 0..result.size {
    every earlier in 0..at { result[earlier].1.start <= result[at].1.start }
  }

  var entries = changes.map(change => (change, risks.plan.windows[change], risks.reach.cut(change)))
  for entry in entries { entry.2.prefetch(0) }
  entries.sort_by_int(entry => entry.1.start)
  entries
}

fn Sweep.handle_failing_needs(
  edit self,
  risks: Risks,
  change: ChangeId,
  links: [LinkId],
  now: Time,
) {
  claim @has_added(old self, now)
  claim every postponement in @postponed {
    postponement.change == change or (old @postponed).has(postponement)
  }

  for other in @partners(risks, change, links) {
    @add(risks, [min(change, other), max(change, other)], now)
  }

  if @chooser.judge(risks, @book.bookings, change, links) is some(postponement) {
    if postponement.culprits.size > 2 { @add(risks, postponement.culprits, now) }
    @postponed.push(postponement)
  }
}

// Returns the changes under way that cut all that this one leaves of some need.
fn Sweep.partners(self, risks: Risks, change: ChangeId, links: [LinkId]) -> List<ChangeId> {
  var partners = List<ChangeId>()
  for link in links {
    left = risks.links_left(change, link)
    @book.bookings.each_cut(left[0], risks.plan.windows[change].start, (partner, _, _) => {
      if left[1..].all(
        other => risks.reach.takes_down(partner, risks.graph.links[other].provider)
      ) {
        partners.push(partner)
      }
    })
  }

  partners.sort()
  partners.dedup()
  partners
}

fn Sweep.watch(edit self, doubted: [ServiceId]) {
  claim identical(self, Sweep { ..old self, watched: @watched })
  claim every service in old @watched { @watched.has(service) }
  claim every service in doubted {
    @watched.has(service) or @book.bookings.doubts.last_end(service) <= @ledger.last_end(service)
  }

  for service in doubted {
    if @book.bookings.doubted_until(service) > @ledger.explained_until(service) {
      @watched.push(service)
    }
  }
}

// Collisions have been added, and the bookings and the watched services are the same.
spec fn Sweep.has_added(self, was: Sweep, now: Time) -> Bool {
  identical(@book, was.book)
    and @watched == was.watched
    and @due == was.due
    and @ledger.extends(was.ledger)
    and (@ledger.is_current(now) or not was.ledger.is_current(now))
}

fn Sweep.add(edit self, risks: Risks, take group: List<ChangeId>, now: Time) {
  claim @has_added(old self, now) and @postponed == old @postponed

  @ledger.add(@examiner.examine(risks, group), now)
}

spec fn Sweep.has_swept(self, plan: Plan, changes: [ChangeId]) -> Bool {
  every time: Time {
    if time < @due { misses_nothing_at(plan, changes, @ledger.collisions, time) }
  }
}

// Finds culprits for each endangered service that no collision explains, until the next change
// starts. A look is due after a need has failed, and when an explanation runs out, since one group
// may outlast another that explained the same service.
fn Sweep.find_groups_until(edit self, risks: Risks, end: Time, changes: ProofOnly<List<ChangeId>>) {
  proved require doubts.are_complete(@book, risks.graph)
  proved require @is_alert(min(@due, end)), @has_swept(risks.plan, changes)
  proved require every change in changes { is_booked_as_planned(risks, @book.bookings, change) }
  claim @is_alert(end) and end <= @due and @has_swept(risks.plan, changes)
  claim identical(@book, old @book) and @postponed == old @postponed

  prove every time: Time {
    every group: Group {
      if group.is_under_way(risks.plan, time)
          and (every change in group.changes { changes.has(change) }) {
        is_accounted_for(risks, @book.bookings, group, time)
      }
    }
  } by {
    complete_doubts_account_for(risks, @book, group, time)
  }

  while @due < end {
    invariant @is_alert(min(@due, end)) and @has_swept(risks.plan, changes)

    @watched.sort()
    @watched.dedup()
    @find_groups(risks, @due)
    @due = @next_look(@due)
  }
}

// Stops watching the services that need it no more. Returns when an explanation for one of the
// others runs out, if any does.
inline fn Sweep.next_look(edit self, now: Time) -> Time {
  proved require now < last_time, @is_alert(now)
  claim identical(self, Sweep { ..old self, watched: @watched })
  claim now < result and @is_alert(now)
  claim every service in @watched {
    (old @watched).has(service) and not now < @ledger.last_end(service) < result
  }

  var kept = List<ServiceId>(), next: Time = last_time
  kept.reserve_exact(@watched.size)
  for done, service in @watched {
    invariant every id in @watched[..done] {
      kept.has(id) or @book.bookings.doubts.last_end(id) <= max(now, @ledger.last_end(id))
    }

    until = @ledger.explained_until(service)
    if @book.bookings.doubted_until(service) <= max(now, until) { continue }
    kept.push(service)
    if until > now { next = min(next, until) }
  }

  @watched = kept
  next
}

fn Sweep.find_groups(edit self, risks: Risks, now: Time) {
  claim @has_added(old self, now) and @postponed == old @postponed
  claim every service in @watched {
    @ledger.last_end(service) > now or is_cleared(risks, @book.bookings, service, now)
  }

  var safe = Set<ServiceId>()
  for done in 0..@watched.size {
    service = @watched[done]
    if @is_decided(service, safe, now) { continue }
    verdict = culprits.judge(
      risks,
      service,
      link => @book.bookings.cutters(link, now),
      id => @book.bookings.doubted_until(id) > now and not safe.has(id),
    )

    match verdict {
      :endangered_by(group) => @add(risks, group, now)
      :safe(survivors) => survivors.clear(risks, @book.bookings, now, edit safe)
    }

    if not @is_decided(service, safe, now) {
      panic("a verdict is about the service that was judged")
    }
  }
}

inline fn Sweep.is_decided(self, service: ServiceId, safe: Set<ServiceId>, now: Time) -> Bool {
  @ledger.explained_until(service) > now
    or @book.bookings.doubted_until(service) <= now
    or safe.has(service)
}
