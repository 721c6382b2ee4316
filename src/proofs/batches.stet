// Why slots that stay within their own batches' time are safe for the whole plan.
part of batches

proof fn span_is_settled(
  plan: Plan,
  timetable: Timetable,
  first: Int,
  end: Int,
  suggestions: [Suggestion],
) {
  spec changes = timetable.batches.span(first, end)

  require timetable.divides(plan.windows), 0 <= first < end <= timetable.batches.count()
  require are_safe_among(plan, changes, suggestions)
  require if timetable.starts.get(end) is some(next) { not any_ends_after(suggestions, next) }

  claim are_settled(plan, timetable, first, end, suggestions)

  prove every change: ChangeId {
    changes.has(change) == any batch in first..end { timetable.batches.list(batch).has(change) }
  }

  prove every time: Time {
    if is_during(timetable, first, end, time) { are_alone_at(plan, changes, time) }
  }
}

proof fn settled_spans_join(
  plan: Plan,
  timetable: Timetable,
  earlier: [Suggestion],
  middle: Int,
  later: [Suggestion],
  end: Int,
) {
  require timetable.divides(plan.windows), 0 <= middle < end <= timetable.batches.count()
  require are_settled(plan, timetable, 0, middle, earlier),
    are_settled(plan, timetable, middle, end, later)
  claim are_settled(plan, timetable, 0, end, earlier + later)

  prove every time: Time {
    if is_during(timetable, 0, end, time) { are_safe_at(plan, earlier + later, time) }
  } by {
    same_slots_are_safe(
      plan,
      if is_during(timetable, 0, middle, time) { earlier } else { later },
      earlier + later,
      time,
    )
  }
}
