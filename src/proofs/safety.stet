// Why slots stay safe as others are added or left out.
part of safety

proof fn joins_safely(
  plan: Plan,
  suggestions: [Suggestion],
  time: Time,
  group: Group,
  change: ChangeId,
) {
  require are_safe_at(plan, suggestions, time),
    has_slot_at(suggestions, change, time),
    is_booked_at(plan, suggestions, group, time)
  claim group.is_safe_with(plan, change)
}

// A new slot that's safe with all that's booked leaves the earlier slots safe too.
pub proof fn one_more_is_safe(plan: Plan, earlier: [Suggestion], added: Suggestion, time: Time) {
  require are_safe_at(plan, earlier, time), is_calm_for(plan, added.change, time)
  require every group: Group {
    if is_booked_at(plan, earlier, group, time) { group.is_safe_with(plan, added.change) }
  }

  claim are_safe_at(plan, earlier + [added], time)

  all = earlier + [added]
  prove every change: ChangeId {
    every group: Group {
      if has_slot_at(all, change, time) and is_booked_at(plan, all, group, time) {
        group.is_safe_with(plan, change)
      }
    }
  } by {
    rest = Group { changes: group.changes.filter(other => other != added.change) }
    prove is_booked_at(plan, earlier, rest, time)
    if change == added.change {
      more_take_down_no_less(plan, rest.changes, group.changes)
      more_take_down_no_less(plan, group.changes + [change], rest.changes + [change])
    } else {
      order_of_joining_is_free(plan, rest, change, added.change, group)
    }
  }
}

// `group` is `rest`, with or without the second change.
proof fn order_of_joining_is_free(
  plan: Plan,
  rest: Group,
  first: ChangeId,
  second: ChangeId,
  group: Group,
) {
  require rest.is_safe_with(plan, first),
    Group { changes: rest.changes + [first] }.is_safe_with(plan, second)
  require every change in rest.changes { group.changes.has(change) }
  require every change in group.changes { change == second or rest.changes.has(change) }
  claim group.is_safe_with(plan, first)

  more_take_down_no_less(plan, rest.changes, group.changes)
  if group.changes.has(second) {
    more_take_down_no_less(plan, group.changes + [first], rest.changes + [first] + [second])
    prove every service: ServiceId {
      if is_down_alone(plan, second, service) { group.takes_down(plan, service) }
    } by {
      group_takes_what_one_does(plan, group, service)
    }
  } else {
    more_take_down_no_less(plan, group.changes + [first], rest.changes + [first])
  }
}

// Only the slots that have a second bear on whether it's safe.
pub proof fn same_slots_are_safe(
  plan: Plan,
  known: [Suggestion],
  others: [Suggestion],
  time: Time,
) {
  require known.size == 0 or are_safe_at(plan, known, time)
  require every change: ChangeId {
    if has_slot_at(others, change, time) { has_slot_at(known, change, time) }
  }

  claim are_safe_at(plan, others, time)
}
