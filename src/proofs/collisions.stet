// Why the sweep needn't look again when a change fails no need.
part of collisions

// Whatever a group endangers with such a change, it endangers without it.
proof fn bystander_adds_nothing(
  risks: Risks,
  sweep: Sweep,
  booked: [ChangeId],
  change: ChangeId,
  now: Time,
) {
  spec plan = risks.plan
  spec bookings = sweep.book.bookings

  require doubts.are_complete(sweep.book, risks.graph), sweep.has_swept(plan, booked)
  require every id in booked { is_booked_as_planned(risks, bookings, id) }
  require is_booked_as_planned(risks, bookings, change)
  require plan.windows.get(change) is some(window) and window.start == now
  require every link in risks.reach.cut_list(change) {
    bookings.is_met_or_listed(risks.graph, link, now, [])
  }

  claim sweep.has_swept(plan, booked + [change])

  prove every time: Time {
    every group: Group {
      every service: ServiceId {
        if time < sweep.due
            and group.is_under_way(plan, time)
            and (every id in group.changes { booked.has(id) or id == change })
            and group.endangers(plan, service) {
          is_reported(sweep.ledger.collisions, service, time)
        }
      }
    }
  } by {
    if group.changes.has(change) {
      others = Group { changes: group.changes.filter(id => id != change) }
      complete_doubts_account_for(risks, sweep.book, others, time)
      search.joins_if_no_need_fails(risks, bookings, change, now, time)
      meaning.more_take_down_no_less(plan, group.changes, others.changes + [change])

      // The change adds only what it takes down alone, which this service isn't.
      prove others.is_safe_with(plan, change)
      prove others.endangers(plan, service)
    }
  }
}
