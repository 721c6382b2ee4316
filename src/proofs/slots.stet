// Why the bookings account for every group of changes, as one slot after another is added.
part of slots

// Safe slots take down nothing new, so the doubts about the planned windows are still enough.
proof fn slots_need_no_doubts(
  risks: Risks,
  planned: Survey,
  schedule: Schedule,
  group: Group,
  time: Time,
) {
  require schedule.is_sound(risks, planned), planned.is_whole_at(risks, time)
  require is_booked_at(risks.plan, schedule.suggestions, group, time),
    schedule.book.bookings.since <= time
  claim is_accounted_for(risks, schedule.book.bookings, group, time)

  complete_doubts_account_for(
    risks,
    planned.book,
    safety.planned_part(risks.plan, group, time),
    time,
  )
  safety.only_planned_windows_endanger(risks.plan, schedule.suggestions, time, group)
}

proof fn stays_safe(
  risks: Risks,
  planned: Survey,
  schedule: Schedule,
  added: Suggestion,
  time: Time,
) {
  require schedule.is_sound(risks, planned), planned.is_whole_at(risks, time)
  require if added.slot is some(slot) and slot.covers(time) {
    schedule.book.bookings.since <= time
      and can_join(risks, schedule.book.bookings, added.change, time)
      and is_calm_for(risks.plan, added.change, time)
  }

  claim are_safe_at(risks.plan, schedule.suggestions + [added], time)

  (plan, earlier) = (risks.plan, schedule.suggestions)
  if added.slot is some(slot) and slot.covers(time) {
    prove every group: Group {
      if is_booked_at(plan, earlier, group, time) { group.is_safe_with(plan, added.change) }
    } by {
      slots_need_no_doubts(risks, planned, schedule, group, time)
    }

    safety.one_more_is_safe(plan, earlier, added, time)
  } else {
    safety.same_slots_are_safe(plan, earlier, earlier + [added], time)
  }
}
