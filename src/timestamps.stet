// Reads and prints times, as ISO 8601 writes them.
import time as dates
import zone
import ./window { Time, Window, first_time }

// Reads an ISO 8601 time in whole seconds. It needs an offset, since a wrong guess at a team's zone
// would hide a collision.
pub fn parse_time(text: Str) -> Time? {
  parsed = try zone.parse_iso8601(text)
  moment = try parsed.moment()
  if moment.ms() % 1000 != 0 or parsed.extra_nanos != 0 { return none }
  Time.of(moment.seconds())
}

pub const usual_time_size = 17

// Reads the form 2027-01-16T22:00Z quickly. For any other, which may still be a time, returns none.
pub inline fn parse_usual_time(text: [u8]) -> Time? {
  require text.size == usual_time_size

  date = try digit_pairs(text.load_le64(0), "0000-00-")
  clock = try digit_pairs(text.load_le64(8), "00T00:00")
  year = 100 * byte_of(date, 0) + byte_of(date, 2)
  (month, day) = (byte_of(date, 5), byte_of(clock, 0))
  (hour, minute) = (byte_of(clock, 3), byte_of(clock, 6))
  if text[16] != 'Z' or not 1 <= month <= 12 or hour > 23 or minute > 59 { return none }

  // The leap days that come before a month are those of the years up to this one, or the last.
  // They're counted from the year -400, to keep the number positive.
  years = u32(year + 399 + Int(month > 2))
  days =
    365 * year + Int(years / 4 - years / 100 + years / 400) - 96 + days_before[month - 1] + day - 1
  if not 1 <= day <= days_before[month] - days_before[month - 1] { return none }
  first_time + 86_400 * days + 3600 * hour + 60 * minute
}

// These are for a common year, so the 29th of February is left to parse_time.
const days_before = [0, 31, 59, 90, 120, 151, 181, 212, 243, 273, 304, 334, 365]

// Checks eight bytes against a pattern in which 0 stands for any digit. Each byte of the result is
// the number that the two digits from that place make.
inline fn digit_pairs(word: u64, pattern: [u8]) -> u64? {
  var headroom: u64 = 0  // Adding this sets the top bit of any byte that's too large.
  for at in 0..8 {
    headroom |= (if pattern[at] == '0' { u64(0x76) } else { u64(0x7f) }) << (8 * at)
  }

  digits = word ^ pattern.load_le64(0)
  if ((digits | (digits +% headroom)) & 0x8080_8080_8080_8080) != 0 { return none }
  digits * 10 + (digits >> 8)
}

inline fn byte_of(word: u64, place: Size) -> Int { Int((word >> (8 * place)) & 255) }

pub fn write_window(edit text: List<u8>, window: Window) {
  text.extend("from ")
  write_time(edit text, window.start)
  text.extend(" to ")
  write_time(edit text, window.end)
}

// Adds a time in UTC, with its seconds only if it has any.
fn write_time(edit text: List<u8>, time: Time) {
  date = dates.date(Moment.from_seconds(time))
  seconds = time.floor_mod(86_400)
  add_two_digits(edit text, date.year / 100)
  add_two_digits(edit text, date.year % 100)
  add_field(edit text, '-', date.month)
  add_field(edit text, '-', date.day)
  add_field(edit text, 'T', seconds / 3600)
  add_field(edit text, ':', seconds / 60 % 60)
  if seconds % 60 != 0 { add_field(edit text, ':', seconds % 60) }
  text.push('Z')
}

inline fn add_field(edit text: List<u8>, separator: u8, number: Int) {
  text.push(separator)
  add_two_digits(edit text, number)
}

inline fn add_two_digits(edit text: List<u8>, number: Int) {
  text.extend([u8(48 + number / 10), u8(48 + number % 10)])
}
