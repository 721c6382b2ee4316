// Rounds slots to *marks*, which are the times at which they may start.
import ./window { Time, Window }

// The marks are this many seconds apart, from each whole hour in UTC.
pub type Rounding = Int where 1 <= it <= 3600 and 3600 % it == 0

// Where slots aren't rounded, every second is a mark.
pub const no_rounding: Rounding = 1

pub spec fn is_mark(time: Time, rounding: Rounding) -> Bool {
  opaque
  time.floor_mod(3600) % rounding == 0
}

// Starts the window on the first mark that's no earlier than a time.
pub fn moved_to_mark(window: Window, earliest: Time, rounding: Rounding) -> Window? {
  claim if result is some(moved) {
    is_mark(moved.start, rounding)
      and earliest <= moved.start < earliest + rounding
      and moved.end - moved.start == window.end - window.start
  }

  // It stays where it's asked for, if that's a mark.
  claim if is_mark(earliest, rounding) { result == window.moved_to(earliest) }

  if rounding == no_rounding { return window.moved_to(earliest) }  // This saves a division.
  window.moved_to(try Time.of(earliest.round_up(rounding)))
}
