// Chooses which changes have to move.
//
// First come, first served: a change stays unless it has a breach, or collides with earlier ones
// that stay. Those have all begun by its start, so that's the only moment to check.
import ./bookings { Bookings }
import ./culprits
import ./graph { LinkId, required }
import ./plan { ChangeId, ServiceId }
import ./risks { Risks }
import ./sets { IdSet }
import ./window { Time }

// `culprits` is a group that collides, of this change and some that stay. It's empty if the
// change only has a breach.
pub data Postponement { change: ChangeId, culprits: List<ChangeId> }

pub type Chooser {
  moved: IdSet,

  // These are about the change that's being judged.
  in_doubt: IdSet,
  suspects: List<ServiceId> = [],
  involved: List<ChangeId> = [],  // Up to three of the changes that put those in doubt.
}

pub fn Chooser.new(risks: Risks) -> Chooser {
  Chooser { moved: IdSet(risks.plan.changes.count()), in_doubt: IdSet(risks.graph.size()) }
}

// The change has to be the last that was booked. `links` has one for each need that it cuts, but
// may leave out any that's still met.
pub fn Chooser.judge(
  edit self,
  risks: Risks,
  bookings: Bookings,
  change: ChangeId,
  links: [LinkId],
) -> Postponement? {
  claim if result is some(postponement) { postponement.change == change }

  now = risks.plan.windows[change].start
  for link in links { @try_need(risks, bookings, link, now) }
  if @suspects.is_empty() { return none }

  var next: Size = 0, lost = List<LinkId>()
  while next < @suspects.size {
    for dependent in risks.graph.dependents.at(@suspects[next]) {
      if dependent.link == required {
        @suspect(risks, dependent.service)
      } else {
        lost.push(dependent.link)
      }
    }

    next += 1
    if next == @suspects.size {
      risks.graph.reduce_to_needs(edit lost)
      for link in lost { @try_need(risks, bookings, link, now) }
      lost.clear()
    }
  }

  culprits = if @involved.size == 2 {
    @involved.sorted()
  } else {
    @first_culprits(risks, bookings, now)
  }

  for service in @suspects { @in_doubt.remove(service) }
  @suspects.clear()
  @involved.clear()
  @moved.add(change)
  Postponement { change, culprits }
}

// Moves a change that has a breach, unless it has just been judged to move anyway.
pub fn Chooser.move_for_breach(edit self, change: ChangeId) -> Postponement? {
  claim if result is some(postponement) { postponement.change == change }

  if @moved.has(change) { return none }
  @moved.add(change)
  Postponement { change, culprits: [] }
}

inline fn Chooser.suspect(edit self, risks: Risks, service: ServiceId) {
  if @in_doubt.has(service) { return }
  risks.graph.dependents.at(service).prefetch(0)
  @in_doubt.add(service)
  @suspects.push(service)
}

// Puts a link's service in doubt if the changes that stay may leave none of its alternatives.
fn Chooser.try_need(edit self, risks: Risks, bookings: Bookings, link: LinkId, now: Time) {
  need = risks.graph.links[link]
  for other in need.first..need.end {
    var is_lost = @in_doubt.has(risks.graph.links[other].provider)
    bookings.each_cut(other, now, (change, _, _) => if not @moved.has(change) { is_lost = true })
    if not is_lost { return }
  }

  @suspect(risks, need.service)
  for other in need.first..need.end {
    bookings.each_cut(other, now, (change, _, _) => {
      if @involved.size < 3 and not @moved.has(change) { @involved.push_unique(change) }
    })
  }
}

// Returns the culprits for the first service in the plan that's endangered.
fn Chooser.first_culprits(
  edit self,
  risks: Risks,
  bookings: Bookings,
  now: Time,
) -> List<ChangeId> {
  @suspects.sort()
  for service in @suspects {
    if not @in_doubt.has(service) { continue }
    verdict = culprits.judge(
      risks,
      service,
      link => bookings.cutters(link, now).into_filtered(change => not @moved.has(change)),
      id => @in_doubt.has(id),
    )

    match take verdict {
      :endangered_by(group) => return group
      :safe(survivors) => for id in survivors.safe(risks) { @in_doubt.remove(id) }
    }
  }

  panic("a service is endangered once every alternative of a need is cut")
}
