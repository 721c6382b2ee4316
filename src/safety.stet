// What it means for suggested slots to be safe, and what follows from that. None of this is run.
part proofs/safety

import ./meaning {
  Group, is_down_alone, is_down_under, is_planned_at, group_takes_what_one_does, keeps_calendar,
  more_take_down_no_less, threatens,
}
import ./plan { ChangeId, Plan, ServiceId }
import ./rounding { is_mark }
import ./slots { Suggestion }
import ./window { Time }

pub spec fn are_safe(plan: Plan, suggestions: [Suggestion]) -> Bool {
  are_allowed(plan, suggestions) and every time: Time { are_safe_at(plan, suggestions, time) }
}

// Each slot is later and just as long, starts on a mark, and breaks no rule that binds its change.
pub spec fn are_allowed(plan: Plan, suggestions: [Suggestion]) -> Bool {
  every suggestion in suggestions {
    if suggestion.slot is some(slot) {
      plan.windows.get(suggestion.change) is some(planned)
        and slot.postpones(planned)
        and is_mark(slot.start, plan.rounding)
        and keeps_calendar(plan, suggestion.change, slot)
    }
  }
}

// A change whose slot has this second can join any group of the changes that are booked for it,
// and is clear of the collisions that are planned for it.
pub spec fn are_safe_at(plan: Plan, suggestions: [Suggestion], time: Time) -> Bool {
  opaque

  every change: ChangeId {
    if has_slot_at(suggestions, change, time) {
      is_calm_for(plan, change, time) and every group: Group {
        if is_booked_at(plan, suggestions, group, time) { group.is_safe_with(plan, change) }
      }
    }
  }
}

// The planned windows endanger nothing that the change threatens.
pub spec fn is_calm_for(plan: Plan, change: ChangeId, time: Time) -> Bool {
  opaque
  every group: Group {
    every service: ServiceId {
      if group.is_under_way(plan, time) and group.endangers(plan, service) {
        not threatens(plan, change, service)
      }
    }
  }
}

pub spec fn has_slot_at(suggestions: [Suggestion], change: ChangeId, time: Time) -> Bool {
  any suggestion in suggestions {
    suggestion.change == change and suggestion.slot is some(slot) and slot.start <= time < slot.end
  }
}

// A change counts in both its planned window and its slot.
pub spec fn is_booked_at(plan: Plan, suggestions: [Suggestion], group: Group, time: Time) -> Bool {
  every change in group.changes {
    is_planned_at(plan, change, time) or has_slot_at(suggestions, change, time)
  }
}

// Whichever suggestions are taken, a service is only down if the changes that stayed in their
// planned windows take it down anyway, or if one change does so alone.
pub proof fn no_choice_creates_an_outage(
  plan: Plan,
  suggestions: [Suggestion],
  time: Time,
  stayed: [ChangeId],
  moved: [ChangeId],
) {
  require are_safe_at(plan, suggestions, time)
  require every change in stayed { is_planned_at(plan, change, time) }
  require every change in moved { has_slot_at(suggestions, change, time) }
  decreases moved.size
  claim every service: ServiceId {
    if is_down_under(plan, stayed + moved, service) {
      is_down_under(plan, stayed, service)
        or any change in moved { is_down_alone(plan, change, service) }
    }
  }

  if moved.last() is some(last) {
    others = moved[..moved.size - 1]
    no_choice_creates_an_outage(plan, suggestions, time, stayed, others)
    group = Group { changes: stayed + others }
    joins_safely(plan, suggestions, time, group, last)
  }
}

// In no second of a slot do any of the changes that are booked then, with or without its own,
// endanger a service that its change threatens. No other proof calls this. It's here for the
// reader, as the spec's promise that a slot "is checked with all simultaneous changes applied".
pub proof fn no_slot_falls_in_a_collision(
  plan: Plan,
  suggestions: [Suggestion],
  change: ChangeId,
  time: Time,
  group: Group,
  service: ServiceId,
) {
  require are_safe(plan, suggestions), has_slot_at(suggestions, change, time)
  require is_booked_at(plan, suggestions, group, time), threatens(plan, change, service)
  claim not group.endangers(plan, service)

  only_planned_windows_endanger(plan, suggestions, time, group)
}

pub spec fn planned_part(plan: Plan, group: Group, time: Time) -> Group {
  Group { changes: group.changes.filter(change => is_planned_at(plan, change, time)) }
}

pub proof fn only_planned_windows_endanger(
  plan: Plan,
  suggestions: [Suggestion],
  time: Time,
  group: Group,
) {
  require are_safe_at(plan, suggestions, time), is_booked_at(plan, suggestions, group, time)
  claim every service: ServiceId {
    if group.endangers(plan, service) { planned_part(plan, group, time).endangers(plan, service) }
  }

  stayed = planned_part(plan, group, time).changes
  moved = group.changes.filter(change => not is_planned_at(plan, change, time))
  no_choice_creates_an_outage(plan, suggestions, time, stayed, moved)
  more_take_down_no_less(plan, group.changes, stayed + moved)
}
