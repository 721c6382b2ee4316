// Why a time that's clear of a change's hazards is safe for it.
part of search

spec fn Hazards.are_clear(
  self,
  risks: Risks,
  bookings: Bookings,
  change: ChangeId,
  after: Time,
  time: Time,
) -> Bool {
  is_ready(risks, bookings, change)
    and after <= risks.plan.windows[change].start <= time
    and (every link in risks.reach.cut_list(change) {
      @cover(risks, bookings, change, after, link)
    })
    and not any_covers(@dangers, time)
    and every link in @doubted { hides_nothing(risks, bookings, change, link, time) }
}

// What the group takes down and what the change does are settled together, so no more is down.
proof fn clear_time_is_safe(
  hazards: Hazards,
  risks: Risks,
  bookings: Bookings,
  change: ChangeId,
  after: Time,
  time: Time,
) {
  require hazards.are_clear(risks, bookings, change, after, time)
  claim can_join(risks, bookings, change, time)

  plan = risks.plan
  prove every group: Group {
    if is_accounted_for(risks, bookings, group, time) { group.is_safe_with(plan, change) }
  } by {
    prove every service: ServiceId {
      every need: NeedId { not fails_only_together(plan, group, change, service, need) }
    } by {
      no_need_fails(hazards, risks, bookings, change, after, time, group, service, need)
    }

    down_is_least(
      plan,
      stopped_by(plan, group.changes + [change]),
      id => group.takes_down(plan, id) or is_down_alone(plan, change, id),
    )
  }
}

// A change has no hazards if each need that it cuts keeps an alternative from its start on.
pub proof fn joins_if_no_need_fails(
  risks: Risks,
  bookings: Bookings,
  change: ChangeId,
  start: Time,
  time: Time,
) {
  require is_ready(risks, bookings, change), start == risks.plan.windows[change].start
  require start <= time < last_time
  require every link in risks.reach.cut_list(change) {
    bookings.is_met_or_listed(risks.graph, link, start, [])
  }

  claim can_join(risks, bookings, change, time)

  clear_time_is_safe(Hazards { dangers: [] }, risks, bookings, change, start, time)
}

spec fn fails_only_together(
  plan: Plan,
  group: Group,
  change: ChangeId,
  service: ServiceId,
  need: NeedId,
) -> Bool {
  is_unmet(plan, service, need, id => group.takes_down(plan, id) or is_down_alone(plan, change, id))
    and not group.takes_down(plan, service)
    and not is_down_alone(plan, change, service)
}

proof fn no_need_fails(
  hazards: Hazards,
  risks: Risks,
  bookings: Bookings,
  change: ChangeId,
  after: Time,
  time: Time,
  group: Group,
  service: ServiceId,
  need: NeedId,
) {
  require hazards.are_clear(risks, bookings, change, after, time)
  require is_accounted_for(risks, bookings, group, time)
  claim not fails_only_together(risks.plan, group, change, service, need)

  (plan, links) = (risks.plan, risks.graph.links)
  if not fails_only_together(plan, group, change, service, need) { return }
  down_is_settled(plan, stopped_by(plan, group.changes))
  meaning.group_takes_what_one_does(plan, group, service)
  graph_has_need(risks.graph, plan, service, need)
  is_cut_or_down(risks, service, need)
  doubts.doubts_reach_need(bookings, risks.graph, plan, service, need, time)

  // The group leaves an alternative, so the change cuts that one.
  if plan.alternatives(need).find_where(id => is_down_alone(plan, change, id)) is some(at) {
    prove not is_required(plan, need)
    link = LinkId(first_link(plan, need) + at)
    prove risks.graph.has_link(link) and risks.reach.cut_list(change).has(link)

    // Each link of the need is the change's own, or cut by one of the group, or in doubt.
    prove every other in first_link(plan, need)..end_link(plan, need) {
      provider = links[other].provider
      if is_down_alone(plan, change, provider) {
        bookings.is_lost(other, plan.windows[change].start)
      } else {
        bookings.is_lost(other, time)
          and (bookings.is_cut(other, time) or bookings.is_doubted(provider, time))
      }
    } by {
      prove links[other].provider == plan.alternatives(need)[other - first_link(plan, need)]
    }

    // So the need may fail. Not all that's left is cut, so a doubt has had the service checked.
    prove hazards.cover(risks, bookings, change, after, link)
    prove not is_last_cut(risks, bookings, change, link, time)
    prove survives(risks, bookings, change, service, time)
  }
}
