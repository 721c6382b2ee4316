// Times and maintenance windows.
import time as calendar
import zone

// These span the years 0 to 9999, which are those that ISO 8601 can write.
pub const first_time = -62_167_219_200
pub const last_time = 253_402_300_799

// Seconds since 1970, in UTC.
pub type Time = Int where first_time <= it <= last_time

// A window includes its start but not its end.
pub data Window { start: Time, end: Time } where start < end

pub fn Window.covers(self, time: Time) -> Bool { @start <= time < @end }

pub fn Window.overlaps(self, other: Window) -> Bool {
  claim result == any time: Time { @covers(time) and other.covers(time) }

  // Windows that only touch don't overlap.
  claim if @end == other.start or other.end == @start { not result }

  @start < other.end and other.start < @end
}

pub fn Window.shared_with(self, other: Window) -> Window {
  require @overlaps(other)
  claim every time: Time {
    result.covers(time) == (@covers(time) and other.covers(time))
  }

  Window { start: max(@start, other.start), end: min(@end, other.end) }
}

// Returns none if the window would end after the year 9999.
pub fn Window.moved_to(self, start: Time) -> Window? {
  claim if result is some(moved) { moved.start == start and moved.end - start == @end - @start }

  Window { start, end: try Time.of(start + (@end - @start)) }
}

pub fn Window.write(self, edit text: List<u8>) {
  text.extend("from ")
  write_time(edit text, @start)
  text.extend(" to ")
  write_time(edit text, @end)
}

// Reads an ISO 8601 time in whole seconds. It needs an offset, since a wrong guess at a team's zone
// would hide a collision.
pub fn parse_time(text: Str) -> Time? {
  parsed = try zone.parse_iso8601(text)
  moment = try parsed.moment()
  if moment.ms() % 1000 != 0 or parsed.extra_nanos != 0 { return none }
  Time.of(moment.seconds())
}

// Adds a time in UTC, with its seconds only if it has any.
fn write_time(edit text: List<u8>, time: Time) {
  date = calendar.date(Moment.from_seconds(time))
  seconds = time.floor_mod(86_400)
  add_two_digits(edit text, date.year / 100)
  add_two_digits(edit text, date.year % 100)
  add_field(edit text, '-', date.month)
  add_field(edit text, '-', date.day)
  add_field(edit text, 'T', seconds / 3600)
  add_field(edit text, ':', seconds / 60 % 60)
  if seconds % 60 != 0 { add_field(edit text, ':', seconds % 60) }
  text.push('Z')
}

inline fn add_field(edit text: List<u8>, separator: u8, number: Int) {
  text.push(separator)
  add_two_digits(edit text, number)
}

inline fn add_two_digits(edit text: List<u8>, number: Int) {
  text.extend([u8(48 + number / 10), u8(48 + number % 10)])
}
