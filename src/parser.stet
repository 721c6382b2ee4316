// Reads a plan. README.md describes the format.
import ./plan { NeedId, Plan, ServiceId }
import ./window { Time, Window, parse_time }

pub type Mistake =
  | unknown_statement
  | malformed_service
  | malformed_change
  | missing_name
  | bad_name(Text)
  | declared_twice(Text)
  | listed_twice(Text)
  | unknown_service(Text)
  | bad_time(Text)
  | empty_window

pub type BadPlan = not_utf8 | no_services | on_line(Int, Mistake)

pub fn BadPlan.message(self) -> Text {
  match self {
    :not_utf8 => "the plan isn't UTF-8"
    :no_services => "the plan has no services"
    :on_line(number, mistake) => "line {number}: {mistake.message()}"
  }
}

fn Mistake.message(self) -> Text {
  match self {
    :unknown_statement => "expected 'service' or 'change'"
    :malformed_service => "expected 'service NAME' or 'service NAME needs A, B | C'"
    :malformed_change => "expected 'change NAME from TIME to TIME stops A, B'"
    :missing_name => "a name is missing"
    :bad_name(text) => "'{text}' isn't a name, which is one word without ',' or '|'"
    :declared_twice(name) => "'{name}' is declared twice"
    :listed_twice(name) => "'{name}' is listed twice"
    :unknown_service(name) => "no service is named '{name}'"
    :bad_time(text) => "'{text}' isn't a time like 2027-01-16T22:00Z or 2027-01-16T23:00:30+01:00"
    :empty_window => "a window has to end after it starts"
  }
}

type ServiceIds = Map<Text, ServiceId>

pub fn parse(input: [u8]) -> Plan {
  text = input.utf8() else fail BadPlan.not_utf8

  // Services are numbered first, so that a line can name one that's declared further down.
  var ids = ServiceIds()
  each_statement(text, words => {
    if words is ["service", name, ..] {
      check_name(name)
      if ids.has(name) { fail Mistake.declared_twice(name) }
      id = ServiceId(ids.size)
      ids[name] = id
    }
  })

  var plan = Plan {}, change_names = Set<Text>()
  each_statement(text, words => match words[0] {
    "service" => add_service(edit plan, words, ids)
    "change" => {
      add_change(edit plan, words, ids)
      if not change_names.add(words[1]) { fail Mistake.declared_twice(words[1]) }
    }
    else => fail Mistake.unknown_statement
  })

  // An export that failed and left nothing mustn't look like a safe plan.
  if plan.services.count() == 0 { fail BadPlan.no_services }
  plan
}

// Passes on the words of each line that has any before its comment.
fn each_statement(text: Str, handle: fn([Str]) fails Mistake) {
  for index, line in text.lines() {
    words = line.cut('#').0.words().list()
    if words.is_empty() { continue }
    handle(words) catch mistake { fail BadPlan.on_line(index + 1, mistake) }
  }
}

fn add_service(edit plan: Plan, words: [Str], ids: ServiceIds) {
  if words.size != 2 {
    [_, _, "needs", ..] = words else fail Mistake.malformed_service
    list = words[3..].join(" ")
    for alternatives in list.split(',') {
      plan.needs.push(find_services(alternatives.split('|').list(), ids))
    }
  }

  plan.services.push(words[1])
  plan.first_needs.push(NeedId(plan.needs.count()))
}

fn add_change(edit plan: Plan, words: [Str], ids: ServiceIds) {
  [_, name, "from", from, "to", to, "stops", ..] = words else fail Mistake.malformed_change
  check_name(name)
  start = read_time(from)
  end = read_time(to)
  if end <= start { fail Mistake.empty_window }
  list = words[7..].join(" ")
  plan.stops.push(find_services(list.split(',').list(), ids))
  plan.changes.push(name)
  plan.windows.push(Window { start, end })
}

// A repeat is refused because it's likely a slip, such as `db-a | db-a` for a redundant pair.
fn find_services(names: [Str], ids: ServiceIds) -> List<ServiceId> {
  var found = Set<ServiceId>()
  for spaced_name in names {
    name = spaced_name.trim()
    check_name(name)
    id = ids.get(name) else fail Mistake.unknown_service(name)
    if not found.add(id) { fail Mistake.listed_twice(name) }
  }

  found.keys()
}

fn check_name(name: Str) {
  if name.is_empty() { fail Mistake.missing_name }
  for char in name.chars {
    if char is ',' | '|' or char.is_space() or char.is_unsafe_to_print() {
      fail Mistake.bad_name(name)
    }
  }
}

fn read_time(text: Str) -> Time { parse_time(text) else fail Mistake.bad_time(text) }
