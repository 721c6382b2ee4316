// Why the bookings account for every group of changes, as one slot after another is added.
part of slots

// What's in doubt and what the changes take down alone are settled together, so no more is down.
proof fn complete_doubts_account_for(risks: Risks, bookings: Bookings, group: Group, time: Time) {
  require doubts.are_complete(bookings, risks.graph)
  require every change in group.changes { bookings.has_change(risks.reach, change, time) }
  claim is_accounted_for(risks, bookings, group, time)

  plan = risks.plan
  prove every service: ServiceId {
    every need: NeedId {
      if is_unmet(plan, service, need, id => is_expected(plan, bookings, group, id, time)) {
        is_expected(plan, bookings, group, service, time)
      }
    }
  } by {
    unmet_need_is_expected(risks, bookings, group, service, need, time)
  }

  down_is_least(
    plan,
    stopped_by(plan, group.changes),
    id => is_expected(plan, bookings, group, id, time),
  )
}

spec fn is_expected(
  plan: Plan,
  bookings: Bookings,
  group: Group,
  service: ServiceId,
  time: Time,
) -> Bool {
  group.one_takes_down(plan, service) or bookings.is_doubted(service, time)
}

proof fn unmet_need_is_expected(
  risks: Risks,
  bookings: Bookings,
  group: Group,
  service: ServiceId,
  need: NeedId,
  time: Time,
) {
  spec plan = risks.plan

  require doubts.are_complete(bookings, risks.graph)
  require every change in group.changes { bookings.has_change(risks.reach, change, time) }
  require is_unmet(plan, service, need, id => is_expected(plan, bookings, group, id, time))

  claim is_expected(plan, bookings, group, service, time)

  if group.one_takes_down(plan, service) { return }
  graph_has_need(risks.graph, plan, service, need)
  is_cut_or_down(risks, service, need)
  doubts.doubts_reach_need(bookings, risks.graph, plan, service, need, time)
  prove is_expected(plan, bookings, group, plan.alternatives(need)[0], time)
  if is_required(plan, need) { return }
  link = LinkId(first_link(plan, need))
  prove every other in link..end_link(plan, need) { bookings.is_lost(other, time) } by {
    prove is_expected(plan, bookings, group, plan.alternatives(need)[other - link], time)
  }

  prove bookings.is_failing(risks.graph, link, time)
  prove not doubts.is_overlooked(bookings, risks.graph, link, time)
}

// Safe slots take down nothing new, so the doubts about the planned windows are still enough.
proof fn slots_need_no_doubts(
  risks: Risks,
  planned: Bookings,
  schedule: Schedule,
  group: Group,
  time: Time,
) {
  require schedule.is_sound(risks, planned), has_all_planned(risks, planned, time)
  require is_booked_at(risks.plan, schedule.suggestions, group, time)
  claim is_accounted_for(risks, schedule.bookings, group, time)

  plan = risks.plan
  stayed = group.changes.filter(change => is_planned_at(plan, change, time))
  moved = group.changes.filter(change => not is_planned_at(plan, change, time))
  complete_doubts_account_for(risks, planned, Group { changes: stayed }, time)
  safety.no_choice_creates_an_outage(plan, schedule.suggestions, time, stayed, moved)
  more_take_down_no_less(plan, group.changes, stayed + moved)
}

proof fn stays_safe(
  risks: Risks,
  planned: Bookings,
  schedule: Schedule,
  added: Suggestion,
  time: Time,
) {
  require schedule.is_sound(risks, planned), has_all_planned(risks, planned, time)
  require if added.slot is some(slot) and slot.covers(time) {
    can_join(risks, schedule.bookings, added.change, time)
  }

  claim are_safe_at(risks.plan, schedule.suggestions + [added], time)

  (plan, earlier) = (risks.plan, schedule.suggestions)
  if added.slot is some(slot) and slot.covers(time) {
    prove every group: Group {
      if is_booked_at(plan, earlier, group, time) { group.is_safe_with(plan, added.change) }
    } by {
      slots_need_no_doubts(risks, planned, schedule, group, time)
    }

    safety.one_more_is_safe(plan, earlier, added, time)
  } else {
    safety.same_slots_are_safe(plan, earlier, earlier + [added], time)
  }
}
