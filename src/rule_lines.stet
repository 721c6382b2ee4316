// Reads the lines of the office's calendar, given their words. A plan has few of those.
import ./calendar { Rule }
import ./mistakes { Mistake, check_name }
import ./window { Time, Window, parse_time }

// `scope` is the list that comes after `for`. Its services are looked up in the second pass.
pub data RuleLine { name: Text, rule: Rule, scope: Text? }

pub fn read_freeze(words: [Str]) -> RuleLine {
  [_, name, "from", from, "to", to, ..] = words else fail Mistake.malformed_freeze
  scope = read_scope(words[6..], :malformed_freeze)
  check_name(name)
  (start, end) = (read_time(from), read_time(to))
  if end <= start { fail Mistake.empty_freeze }
  RuleLine { name, rule: :freeze(Window { start, end }), scope }
}

fn read_scope(last_words: [Str], if_malformed: Mistake) -> Text? {
  match last_words {
    [] => none
    ["for", ..] => last_words[1..].join(" ")
    else => fail if_malformed
  }
}

fn read_time(text: Str) -> Time { parse_time(text) else fail Mistake.bad_time(text) }
