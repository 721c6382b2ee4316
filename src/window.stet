// Times and maintenance windows.

// These span the years 0 to 9999, which are those that ISO 8601 can write.
pub const first_time = -62_167_219_200
pub const last_time = 253_402_300_799

// Seconds since 1970, in UTC.
pub type Time = Int where first_time <= it <= last_time

// A window includes its start but not its end.
pub data Window { start: Time, end: Time } where start < end

pub fn Window.covers(self, time: Time) -> Bool { @start <= time < @end }

pub fn Window.overlaps(self, other: Window) -> Bool {
  claim result == any time: Time { @covers(time) and other.covers(time) }

  // Windows that only touch don't overlap.
  claim if @end == other.start or other.end == @start { not result }

  @start < other.end and other.start < @end
}

pub fn Window.shared_with(self, other: Window) -> Window {
  require @overlaps(other)
  claim every time: Time {
    result.covers(time) == (@covers(time) and other.covers(time))
  }

  Window { start: max(@start, other.start), end: min(@end, other.end) }
}

// This window is later than the planned one, and just as long.
pub spec fn Window.postpones(self, planned: Window) -> Bool {
  @start > planned.start and @end - @start == planned.end - planned.start
}

// Returns none if the window would end after the year 9999.
pub fn Window.moved_to(self, start: Time) -> Window? {
  claim if result is some(moved) { moved.start == start and moved.end - start == @end - @start }

  Window { start, end: try Time.of(start + (@end - @start)) }
}

// Adds some seconds at each end. Nothing ever happens outside the years 0 to 9999, so it stops
// there.
pub fn Window.widened(self, margin: Size) -> Window {
  Window { start: max(@start - margin, first_time), end: min(@end + margin, last_time) }
}
