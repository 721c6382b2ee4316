// Reads the lines of the office's calendar, given their words. A plan has few of those.
import tzdata
import ./calendar { Margin, Rule, most_margin_minutes }
import ./hours { Hours, Minute, Period, Weekday }
import ./mistakes { Mistake, check_name }
import ./rounding { Rounding }
import ./timestamps { parse_time }
import ./window { Time, Window }

// `scope` is the list that comes after `for`. Its services are looked up in the second pass.
pub data RuleLine { name: Text, rule: Rule, scope: Text? }

pub fn read_freeze(words: [Str]) -> RuleLine {
  [_, name, "from", from, "to", to, ..] = words else fail Mistake.malformed_freeze
  scope = read_scope(words[6..], :malformed_freeze)
  check_name(name)
  (start, end) = (read_time(from), read_time(to))
  if end <= start { fail Mistake.empty_freeze }
  RuleLine { name, rule: :freeze(Window { start, end }), scope }
}

pub fn read_hours(words: [Str]) -> RuleLine {
  [_, name, _, ..] = words else fail Mistake.malformed_hours
  list_end = 3 + (words[3..].find("in") else fail Mistake.malformed_hours)
  zone_name = words.get(list_end + 1) else fail Mistake.malformed_hours
  scope = read_scope(words[list_end + 2..], :malformed_hours)
  check_name(name)
  list = words[2..list_end].join(" ")
  periods =
    list.split(',').map(part => read_period(part.trim()) else fail Mistake.bad_period(part.trim()))
  clocks = tzdata.load(zone_name) else fail Mistake.unknown_zone(zone_name)
  RuleLine { name, rule: :hours(Hours(periods, clocks)), scope }
}

pub fn read_margin(words: [Str]) -> Margin {
  [_, digits, "minutes"] = words else fail Mistake.malformed_margin
  60 * (digits.parse_digits_max(10, most_margin_minutes) else fail Mistake.malformed_margin)
}

pub fn read_rounding(words: [Str]) -> Rounding {
  [_, "slots", "to", digits, "minutes"] = words else fail Mistake.malformed_rounding
  minutes = digits.parse_digits_max(10, 60) else fail Mistake.malformed_rounding
  Rounding.of(60 * minutes) else fail Mistake.malformed_rounding
}

// Reads one such as `Sat 22:00-06:00` or `Mon-Fri 20:00-06:00`.
fn read_period(text: Str) -> Period? {
  (days, some(times)) = text.cut(' ') else return none
  (first, last) = days.cut('-')
  (start, some(end)) = times.cut('-') else return none
  Period {
    first_day: try read_day(first),
    last_day: try read_day(last else first),
    start: try read_minute(start),
    end: try read_minute(end),
  }
}

fn read_day(text: Str) -> Weekday? { ["Mon", "Tue", "Wed", "Thu", "Fri", "Sat", "Sun"].find(text) }

fn read_minute(text: Str) -> Minute? {
  (hours, some(minutes)) = text.cut(':') else return none
  if hours.size != 2 or minutes.size != 2 { return none }
  (hour, minute) = (try hours.parse_digits(10), try minutes.parse_digits(10))
  if hour < 24 and minute < 60 { 60 * hour + minute } else { none }
}

fn read_scope(last_words: [Str], if_malformed: Mistake) -> Text? {
  match last_words {
    [] => none
    ["for", ..] => last_words[1..].join(" ")
    else => fail if_malformed
  }
}

fn read_time(text: Str) -> Time { parse_time(text) else fail Mistake.bad_time(text) }
