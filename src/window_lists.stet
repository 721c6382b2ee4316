// Sets of times, each kept as a list of windows.
import ./window { Time, Window }

pub spec fn any_covers(windows: [Window], time: Time) -> Bool {
  any window in windows { window.covers(time) }
}

// They're in descending order, with no overlaps.
pub spec fn are_latest_first(windows: [Window]) -> Bool {
  every at in 0..windows.size {
    every ahead in 0..at { windows[at].end <= windows[ahead].start }
  }
}

// Adds a window that ends no later than any of the others.
pub inline fn join(edit windows: List<Window>, window: Window) {
  proved require are_latest_first(windows)
  proved require windows.size == 0 or windows[windows.size - 1].end >= window.end
  claim are_latest_first(windows) and windows.last() is some(last) and last.end >= window.end
  claim every time: Time {
    any_covers(windows, time) == (any_covers(old windows, time) or window.covers(time))
  }

  if edit windows.last() is some(last) and last.start <= window.end {
    last = Window { start: min(last.start, window.start), end: last.end }
  } else {
    windows.push(window)
  }
}

pub fn shared_windows(ours: [Window], theirs: [Window]) -> List<Window> {
  proved require are_latest_first(ours), are_latest_first(theirs)
  claim are_latest_first(result)
  claim every time: Time {
    any_covers(result, time) == (any_covers(ours, time) and any_covers(theirs, time))
  }

  var shared = List<Window>(), our_next: Size = 0, their_next: Size = 0
  while ours.get(our_next) is some(our) and theirs.get(their_next) is some(their) {
    invariant our_next >= ours.size or their_next >= theirs.size or every window in shared {
      window.start >= min(ours[our_next].end, theirs[their_next].end)
    }

    invariant every time: Time {
      if any_covers(shared, time) { any_covers(ours, time) and any_covers(theirs, time) }
    }

    invariant every time: Time {
      every i, one in ours {
        every j, other in theirs {
          if one.covers(time) and other.covers(time) and (i < our_next or j < their_next) {
            any_covers(shared, time)
          }
        }
      }
    }

    if our.overlaps(their) { shared.push(our.shared_with(their)) }
    if our.start > their.start { our_next += 1 } else { their_next += 1 }
  }

  shared
}

// Joins a window to the last in the list if they meet, and otherwise adds it.
pub inline fn add_window(edit windows: List<Window>, window: Window) {
  claim every time: Time {
    any_covers(windows, time) == (any_covers(old windows, time) or window.covers(time))
  }

  if edit windows.last() is some(last) and last.start <= window.start <= last.end {
    last = Window { start: last.start, end: max(last.end, window.end) }
  } else {
    windows.push(window)
  }
}
