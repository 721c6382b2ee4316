// Checks a batch of changes by itself.
//
// No collision spans two batches. A slot or its margin may, though, and then those batches are
// checked as one.
part proofs/batches

import ./chains { Collision }
import ./collisions { misses_nothing_at }
import ./meaning { Group, is_planned_at }
import ./plan { ChangeId, Plan, ServiceId }
import ./risks { Risks }
import ./safety { are_allowed, are_safe, are_safe_at, same_slots_are_safe }
import ./slots { Suggestion }
import ./timetable { Timetable }
import ./window { Time }

// The suggestions are for some of these changes, and are safe whenever no other change is under
// way.
pub spec fn are_safe_among(plan: Plan, changes: [ChangeId], suggestions: [Suggestion]) -> Bool {
  opaque
  are_allowed(plan, suggestions)
    and (every suggestion in suggestions { changes.has(suggestion.change) })
    and every time: Time {
      if are_alone_at(plan, changes, time) { are_safe_at(plan, suggestions, time) }
    }
}

spec fn are_alone_at(plan: Plan, changes: [ChangeId], time: Time) -> Bool {
  every change: ChangeId {
    if is_planned_at(plan, change, time) { changes.has(change) }
  }
}

// The suggestions take no account of other batches, until they've been through `settle`.
pub fn check(risks: Risks, changes: [ChangeId]) -> (List<Collision>, List<Suggestion>) {
  claim every time: Time { misses_nothing_at(risks.plan, changes, result.0, time) }
  claim are_safe_among(risks.plan, changes, result.1)

  var findings = collisions.find(risks, changes)
  moved = findings.postponed.map(postponement => postponement.change)
  suggestions = slots.suggest(risks, moved, findings.collisions, take findings.book)
  (take findings.collisions, suggestions)
}

// No group of these changes ever endangers a service.
pub spec fn never_collide(plan: Plan, changes: [ChangeId]) -> Bool {
  opaque
  every time: Time { misses_nothing_at(plan, changes, [], time) }
}

// Changes that are under way together are in one batch, so checking each batch misses nothing.
pub proof fn no_collision_spans_batches(
  plan: Plan,
  timetable: Timetable,
  group: Group,
  time: Time,
) {
  require timetable.divides(plan.windows), group.is_under_way(plan, time), group.changes.size > 0
  claim any batch in 0..timetable.batches.count() {
    every change in group.changes { timetable.batches.list(batch).has(change) }
  }

  prove every batch in 0..timetable.batches.count() {
    if timetable.batches.list(batch).has(group.changes[0]) {
      are_alone_at(plan, timetable.batches.list(batch), time)
    }
  }
}

pub proof fn clear_batches_make_a_clear_plan(plan: Plan, timetable: Timetable) {
  require timetable.divides(plan.windows)
  require every batch in 0..timetable.batches.count() {
    never_collide(plan, timetable.batches.list(batch))
  }

  claim meaning.is_clear(plan)

  prove every time: Time {
    every group: Group {
      every service: ServiceId {
        if group.is_under_way(plan, time) { not group.endangers(plan, service) }
      }
    }
  } by {
    no_collision_spans_batches(plan, timetable, group, time)
  }
}

// Each list is what `check` gives for the batch at the same place.
pub spec fn are_checked(plan: Plan, timetable: Timetable, separate: [List<Suggestion>]) -> Bool {
  every batch, suggestions in separate {
    are_safe_among(plan, timetable.batches.list(batch), suggestions)
  }
}

// Given each batch's own suggestions, returns those for the whole plan.
pub fn settle(
  risks: Risks,
  timetable: Timetable,
  separate: [List<Suggestion>],
) -> List<Suggestion> {
  proved require timetable.divides(risks.plan.windows)
  claim if are_checked(risks.plan, timetable, separate) { are_safe(risks.plan, result) }

  var settled = List<Suggestion>(), first: Size = 0
  while first < timetable.batches.count() {
    // The slots so far are safe, and end before the next batch starts.
    invariant if are_checked(risks.plan, timetable, separate) {
      are_settled(risks.plan, timetable, 0, first, settled)
    }

    (suggestions, end) = settle_from(risks, timetable, first, separate[first])
    proof if are_checked(risks.plan, timetable, separate) {
      settled_spans_join(risks.plan, timetable, settled, first, suggestions, end)
    }

    settled.append(suggestions)
    first = end
  }

  settled
}

// Takes in later batches until no slot comes within a margin of the next. Returns the batch that
// comes next, too.
fn settle_from(
  risks: Risks,
  timetable: Timetable,
  first: Size,
  own: [Suggestion],
) -> (List<Suggestion>, Size) {
  spec is_checked = are_safe_among(risks.plan, timetable.batches.list(first), own)
  proved require timetable.divides(risks.plan.windows), first < timetable.batches.count()
  claim first < result.1 <= timetable.batches.count()
  claim if is_checked {
    are_settled(risks.plan, timetable, first, result.1, result.0)
  }

  batches = timetable.batches
  var suggestions = copy own, end = first + 1
  while timetable.starts.get(end) is some(next)
      and any_ends_after(suggestions, next - risks.plan.margin) {
    // Doubling keeps all the tries together within twice the cost of the last.
    end = min(first + 2 * (end - first), batches.count())
    suggestions = check(risks, batches.between(first, end)).1
  }

  proof if is_checked {
    span_is_settled(risks.plan, timetable, first, end, suggestions)
  }

  (suggestions, end)
}

fn any_ends_after(suggestions: [Suggestion], time: Int) -> Bool {
  suggestions.any(suggestion => suggestion.slot is some(slot) and slot.end > time)
}

// A batch's time lasts until the next starts. The first has all the time before it too.
spec fn is_during(timetable: Timetable, first: Int, end: Int, time: Time) -> Bool {
  first < end
    and (first == 0 or (timetable.starts.get(first) is some(start) and start <= time))
    and not (timetable.starts.get(end) is some(next) and next <= time)
}

// The slots all lie in the time of these batches, and are safe throughout that time.
spec fn are_settled(
  plan: Plan,
  timetable: Timetable,
  first: Int,
  end: Int,
  suggestions: [Suggestion],
) -> Bool {
  are_allowed(plan, suggestions) and every time: Time {
    if is_during(timetable, first, end, time) {
      are_safe_at(plan, suggestions, time)
    } else {
      every change: ChangeId { not safety.has_slot_at(suggestions, change, time) }
    }
  }
}
