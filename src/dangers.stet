// Finds the collisions that a slot has to avoid: those over a service that its change threatens.
import ./chains { Collision }
import ./meaning { threatens }
import ./plan { ChangeId, Plan }
import ./risks { Risks }
import ./rows { Row, empty_row }
import ./window { Time, Window, last_time }
import ./window_lists { add_window, any_covers }

// From a margin before the change's planned start, the windows have each collision over a service
// that it threatens.
pub spec fn cover_collisions(
  windows: [Window],
  plan: Plan,
  change: ChangeId,
  collisions: [Collision],
) -> Bool {
  every collision in collisions {
    every time: Time {
      if collision.window.covers(time)
          and plan.windows.get(change) is some(planned)
          and planned.start - plan.margin <= time
          and (any service in collision.services { threatens(plan, change, service) }) {
        any_covers(windows, time)
      }
    }
  }
}

// Returns the first time that bears on the slot of any of these changes.
pub fn search_start(plan: Plan, changes: [ChangeId]) -> Time {
  claim every change in changes {
    plan.windows.get(change) is some(planned) and result <= planned.widened(plan.margin).start
  }

  var first: Time = last_time
  for change in changes {
    first = min(first, plan.windows[change].widened(plan.margin).start)
  }

  first
}

// Returns those windows for each of the changes, which have to fit in a strip.
pub simd fn collisions_to_avoid(
  risks: Risks,
  changes: [ChangeId],
  collisions: [Collision],
) -> List<List<Window>> {
  claim result.size == changes.size
  claim every lane, change in changes {
    cover_collisions(result[lane], risks.plan, change, collisions)
  }

  since = search_start(risks.plan, changes)
  threats = risks.threats(changes)
  var windows = List.filled(changes.size, List<Window>())
  for collision in collisions {
    if collision.window.end <= since { continue }
    var meeting = empty_row
    for next, service in collision.services {
      invariant every at in 0..next {
        every lane, change in changes {
          if threatens(risks.plan, change, collision.services[at]) { meeting.holds(lane) }
        }
      }

      meeting = meeting.union(threats[service])
    }

    add_to_lanes(edit windows, meeting, collision.window)
  }

  windows
}

inline fn add_to_lanes(edit windows: List<List<Window>>, row: Row, window: Window) {
  claim windows.size == old windows.size
  claim every lane, was in old windows {
    every time: Time {
      if any_covers(was, time) or (row.holds(lane) and window.covers(time)) {
        any_covers(windows[lane], time)
      }
    }
  }

  var left = row
  while left.pop() is some(next) {
    invariant every lane, was in old windows {
      every time: Time {
        if any_covers(was, time)
            or (row.holds(lane) and not left.holds(lane) and window.covers(time)) {
          any_covers(windows[lane], time)
        }
      }
    }

    add_window(edit windows[next], window)
  }
}
