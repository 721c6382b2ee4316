// Why the doubts of a sweep include every service that's endangered. None of this is run.
import ./bookings { Bookings, WindowBook }
import ./doubts
import ./graph { LinkId, end_link, first_link, graph_has_need, is_required }
import ./meaning { Group, down_is_least, is_unmet, stopped_by }
import ./plan { NeedId, Plan, ServiceId }
import ./risks { Risks, is_cut_or_down }
import ./window { Time }

// The group is booked for this time, and all that it takes down only together is in doubt.
pub spec fn is_accounted_for(risks: Risks, bookings: Bookings, group: Group, time: Time) -> Bool {
  (every change in group.changes { bookings.has_change(risks.reach, change, time) })
    and every service: ServiceId {
      if group.takes_down(risks.plan, service) {
        group.one_takes_down(risks.plan, service) or bookings.is_doubted(service, time)
      }
    }
}

// What's in doubt and what the changes take down alone are settled together, so no more is down.
pub proof fn complete_doubts_account_for(risks: Risks, book: WindowBook, group: Group, time: Time) {
  require doubts.are_complete(book, risks.graph)
  require every change in group.changes { book.bookings.has_change(risks.reach, change, time) }
  claim is_accounted_for(risks, book.bookings, group, time)

  (plan, bookings) = (risks.plan, book.bookings)
  prove every service: ServiceId {
    every need: NeedId {
      if is_unmet(plan, service, need, id => is_expected(plan, bookings, group, id, time)) {
        is_expected(plan, bookings, group, service, time)
      }
    }
  } by {
    unmet_need_is_expected(risks, book, group, service, need, time)
  }

  down_is_least(
    plan,
    stopped_by(plan, group.changes),
    id => is_expected(plan, bookings, group, id, time),
  )
}

spec fn is_expected(
  plan: Plan,
  bookings: Bookings,
  group: Group,
  service: ServiceId,
  time: Time,
) -> Bool {
  group.one_takes_down(plan, service) or bookings.is_doubted(service, time)
}

proof fn unmet_need_is_expected(
  risks: Risks,
  book: WindowBook,
  group: Group,
  service: ServiceId,
  need: NeedId,
  time: Time,
) {
  spec plan = risks.plan
  spec bookings = book.bookings

  require doubts.are_complete(book, risks.graph)
  require every change in group.changes { bookings.has_change(risks.reach, change, time) }
  require is_unmet(plan, service, need, id => is_expected(plan, bookings, group, id, time))

  claim is_expected(plan, bookings, group, service, time)

  if group.one_takes_down(plan, service) { return }
  graph_has_need(risks.graph, plan, service, need)
  is_cut_or_down(risks, service, need)
  prove is_expected(plan, bookings, group, plan.alternatives(need)[0], time)
  if is_required(plan, need) { return }
  link = LinkId(first_link(plan, need))
  prove every other in link..end_link(plan, need) { bookings.is_lost(other, time) } by {
    prove is_expected(plan, bookings, group, plan.alternatives(need)[other - link], time)
  }
}
