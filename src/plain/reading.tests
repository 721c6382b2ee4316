// The plain way to read a plan, which the program's parser is compared with.
import tzdata
import ../hours { Period }
import ../mistakes { BadPlan, Mistake }
import ../plan { ServiceId }
import ./plans { Change, Need, Plan, Rule, Service, clock_text, day_names }
import ../timestamps { parse_time }
import ../window { Time, Window }

type ServiceIds = Map<Text, ServiceId>

pub fn parse(input: [u8]) -> Plan {
  text = input.utf8() else fail BadPlan.not_utf8
  for index, line in text.lines() {
    comment = split_comment(line).1.trim_end()
    if ["\r", "\u{b}", "\u{c}", "\u{85}", "\u{2028}", "\u{2029}"].any(
      end => comment.contains(end)
    ) {
      fail BadPlan.on_line(index + 1, :hidden_line)
    }
  }

  // Services are numbered first, so that a line can name one that's declared further down.
  var ids = ServiceIds()
  each_statement(text, words => {
    if words is ["service", name, ..] {
      check_name(name)
      if ids.has(name) { fail Mistake.declared_twice(name) }
      id = ServiceId(ids.size)
      ids[name] = id
    }
  })

  var plan = Plan { services: [], changes: [] }, change_names = Set<Text>(), has_margin = false
  each_statement(text, words => match words[0] {
    "service" => plan.services.push(parse_service(words, ids))
    "change" => {
      change = parse_change(words, ids)
      if not change_names.add(change.name) { fail Mistake.declared_twice(change.name) }
      plan.changes.push(change)
    }
    "hours" => plan.add_rule(parse_hours(words, ids))
    "freeze" => plan.add_rule(parse_freeze(words, ids))
    "margin" => {
      [_, number, "minutes"] = words else fail Mistake.malformed_margin
      if not (number.to_u64() is some(0..=1440)) { fail Mistake.malformed_margin }
      if replace(edit has_margin, true) { fail Mistake.second_margin }
      plan.margin = 60 * (number.to_int() else panic("it's a number"))
    }
    "round" => {
      [_, "slots", "to", number, "minutes"] = words else fail Mistake.malformed_rounding
      if not (number.to_u64() is some(1..=6 | 10 | 12 | 15 | 20 | 30 | 60)) {
        fail Mistake.malformed_rounding
      }

      if plan.rounding > 1 { fail Mistake.second_rounding }
      plan.rounding = 60 * (number.to_int() else panic("it's a number"))
    }
    else => fail Mistake.unknown_statement
  })

  each_statement(text, words => {
    if words is ["service", name, ..] {
      id = ids.get(name) else panic("it was numbered")
      if plan.services[id].needs.any(need => need.size >= 2 and need.has(id)) {
        fail Mistake.own_alternative(name)
      }
    }
  })

  // An export that failed and left nothing mustn't look like a safe plan.
  if plan.services.is_empty() { fail BadPlan.no_services }
  if not text.ends_with("\n") { fail BadPlan.on_line(text.lines().size, :unfinished_line) }
  plan
}

// Passes on the words of each line that has any before its comment.
fn each_statement(text: Str, handle: fn([Str]) fails Mistake) {
  for index, line in text.lines() {
    words = split_comment(line).0.words().list()
    if words.is_empty() { continue }
    handle(words) catch mistake { fail BadPlan.on_line(index + 1, mistake) }
  }
}

fn split_comment(line: Str) -> (Str, Str) {
  for at, byte in line.bytes {
    if byte == '#' and (at == 0 or line[at - 1].is_space()) { return (line[..at], line[at..]) }
  }

  (line, "")
}

fn parse_service(words: [Str], ids: ServiceIds) -> Service {
  if words is [_, name] { return Service { name, needs: [] } }
  [_, name, "needs", ..] = words else fail Mistake.malformed_service
  list = words[3..].join(" ")
  var needs = List<Need>()
  for alternatives in list.split(',') {
    needs.push(find_services(alternatives.split('|').list(), ids))
  }

  Service { name, needs }
}

fn parse_change(words: [Str], ids: ServiceIds) -> Change {
  [_, name, "from", from, "to", to, "stops", ..] = words else fail Mistake.malformed_change
  check_name(name)
  start = read_time(from)
  end = read_time(to)
  if end <= start { fail Mistake.empty_window }
  list = words[7..].join(" ")
  Change { name, window: Window { start, end }, stops: find_services(list.split(',').list(), ids) }
}

fn Plan.add_rule(edit self, rule: Rule) {
  if @rules.any(other => other.name == rule.name) { fail Mistake.declared_twice(rule.name) }
  @rules.push(rule)
}

fn parse_freeze(words: [Str], ids: ServiceIds) -> Rule {
  if not (words is [_, _, "from", _, "to", _] | [_, _, "from", _, "to", _, "for", ..]) {
    fail Mistake.malformed_freeze
  }

  check_name(words[1])
  start = read_time(words[3])
  end = read_time(words[5])
  if end <= start { fail Mistake.empty_freeze }
  Rule { name: words[1], kind: :freeze(Window { start, end }), services: scope(words[6..], ids) }
}

fn parse_hours(words: [Str], ids: ServiceIds) -> Rule {
  var at = 3
  while at < words.size and words[at] != "in" { at += 1 }
  if at >= words.size or not (words[at..] is [_, _] | [_, _, "for", ..]) {
    fail Mistake.malformed_hours
  }

  check_name(words[1])
  list = words[2..at].join(" ")
  periods = list.split(',').map(text => parse_period(text.trim()))
  clocks = tzdata.load(words[at + 1]) else fail Mistake.unknown_zone(words[at + 1])
  Rule { name: words[1], kind: :hours(periods, clocks), services: scope(words[at + 2..], ids) }
}

const clock_texts: List<Text> = List.filled_by(1440, minute => clock_text(minute))

fn parse_period(text: Str) -> Period {
  mistake = Mistake.bad_period(text)
  [day_text, time_text] = text.words().list() else fail mistake
  days = day_text.split('-').map(name => day_names.find_where(it => it == name) else fail mistake)
  times =
    time_text.split('-').map(time => clock_texts.find_where(it => it == time) else fail mistake)
  if days.size > 2 or times.size != 2 { fail mistake }
  Period { first_day: days[0], last_day: days[days.size - 1], start: times[0], end: times[1] }
}

fn scope(words: [Str], ids: ServiceIds) -> List<ServiceId> {
  if words.is_empty() { return [] }
  list = words[1..].join(" ")
  find_services(list.split(',').list(), ids)
}

// A repeat is refused because it's likely a slip, such as `db-a | db-a` for a redundant pair.
fn find_services(names: [Str], ids: ServiceIds) -> List<ServiceId> {
  var found = Set<ServiceId>()
  for spaced_name in names {
    name = spaced_name.trim()
    check_name(name)
    id = ids.get(name) else fail Mistake.unknown_service(name)
    if not found.add(id) { fail Mistake.listed_twice(name) }
  }

  found.keys()
}

fn check_name(name: Str) {
  if name.is_empty() { fail Mistake.missing_name }
  for char in name.chars {
    if char is ',' | '|' | '#' or char.is_space() or char.is_unsafe_to_print() {
      fail Mistake.bad_name(name)
    }
  }
}

fn read_time(text: Str) -> Time { parse_time(text) else fail Mistake.bad_time(text) }
