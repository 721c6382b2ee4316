// The second of the parser's two passes, which looks up the services that an outline lists.
import ./cursor { Cursor }
import ./directory { Directory }
import ./flaws { Flaws }
import ./lists { Lists }
import ./mistakes { Mistake, check_name }
import ./names { Names }
import ./needs { Needs }
import ./outline { bare_rule, bare_service, change_with_stops, rule_with_scope, service_with_needs }
import ./plan { NeedId, ServiceId }
import ./sets { IdSet }

pub data Mentions {
  need_ends: List<NeedId> = [],  // For each service, how many needs have been read by its end.
  needs: Needs = Needs(),
  stops: Lists<ServiceId> = Lists(),
  scopes: Lists<ServiceId> = Lists(),
  flaws: Flaws = Flaws(),  // If there's any, the rest means nothing.
}

// Where a name is in the outline.
type Span { start: Size, end: Size }

// A mistake, and how far into the outline it is.
type Fault { at: Size, mistake: Mistake }

pub simd fn look_up(lists: [u8], services: Names, directory: Directory) -> Mentions {
  var found = Mentions {}, needs = Lists<Span>(), stops = Lists<Span>(), scopes = Lists<Span>()
  var faults = List<Fault>(), cursor = Cursor { text: lists }
  while cursor.at < lists.size {
    tag = cursor.peek()
    if tag != '\n' { cursor.at += 1 }
    if tag == change_with_stops {
      read_list(edit cursor, ',', edit stops, edit faults)
    } else if tag == service_with_needs {
      loop {
        read_list(edit cursor, '|', edit needs, edit faults)
        if cursor.peek() == '\n' { break }
        cursor.at += 1
      }
    } else if tag == rule_with_scope {
      read_list(edit cursor, ',', edit scopes, edit faults)
    } else if tag == bare_rule {
      scopes.close()
    }

    if (tag == service_with_needs) | (tag == bare_service) {
      found.need_ends.push(NeedId(needs.count()))
    }

    cursor.at += 1
  }

  alternatives = identify(lists, needs, services, directory, edit faults)
  found.stops = identify(lists, stops, services, directory, edit faults)
  if scopes.count() > 0 {
    found.scopes = identify(lists, scopes, services, directory, edit faults)
  }

  if faults.min_by(fault => fault.at) is some(first) {
    line = 1 + lists[..first.at].count(byte => byte == '\n')
    found.flaws.add(:statement, :on_line(line, first.mistake))
  } else {
    found.needs = Needs.of(alternatives) else panic("a missing name is a flaw")
  }

  found
}

inline fn read_list(
  edit cursor: Cursor,
  separator: u8,
  edit spans: Lists<Span>,
  edit faults: List<Fault>,
) {
  loop {
    name = cursor.plain_run()
    cursor.skip_spaces()
    if name.is_plain and ends_name(cursor.peek(), separator) {
      spans.add(Span { start: name.start, end: name.end })
    } else {
      cursor.at = read_odd_name(cursor.text, name.start, separator, edit spans, edit faults)
    }

    if cursor.peek() != separator { return spans.close() }
    cursor.at += 1
  }
}

inline fn ends_name(byte: u8, separator: u8) -> Bool {
  (byte == '\n') | (byte == ',') | (byte == separator)
}

// Reads and checks what stands for a name but isn't a plain one. Returns where it ends.
fn read_odd_name(
  text: [u8],
  start: Size,
  separator: u8,
  edit spans: Lists<Span>,
  edit faults: List<Fault>,
) -> Size {
  var end = start
  while not ends_name(text[end], separator) { end += 1 }
  name = text[start..end].utf8_lossy().words().list().join(" ")
  check_name(name) catch mistake {
    if faults.is_empty() { faults.push(Fault { at: start, mistake }) }
    return end
  }

  spans.add(Span { start, end: start + name.size })
  end
}

// Each stage is a short loop of its own, so that its reads from the large tables overlap.
simd fn identify(
  text: [u8],
  spans: Lists<Span>,
  services: Names,
  directory: Directory,
  edit faults: List<Fault>,
) -> Lists<ServiceId> {
  var ids = List.filled(spans.items.size, ServiceId(0))
  for at, span in spans.items { ids[at] = directory.guess(text, span.start, span.end) }

  var known = ids.size
  for at, span in spans.items {
    ids[at] = directory.find(services, text, span.start, span.end, ids[at]) else {
      faults.push(Fault { at: span.start, mistake: :unknown_service(span.text(text)) })
      known = at
      break
    }
  }

  // A repeat is refused because it's likely a slip, such as `db-a | db-a` for a redundant pair.
  found = spans.with_items(ids)
  if first_repeat(found, known, services.count()) is some(at) {
    span = spans.items[at]
    faults.push(Fault { at: span.start, mistake: :listed_twice(span.text(text)) })
  }

  found
}

fn Span.text(self, text: [u8]) -> Text { text[@start..@end].utf8_lossy() }

// Looks among the first `count` items for one that's already in its own list.
fn first_repeat(lists: Lists<ServiceId>, count: Size, size: Size) -> Size? {
  var seen = IdSet(size), at: Size = 0
  for index in 0..lists.count() {
    list = lists.at(index)
    if list.size == 1 {
      at += 1
      continue
    }

    for id in list {
      if at >= count { return none }
      if seen.has(id) { return at }
      seen.add(id)
      at += 1
    }

    for id in list { seen.remove(id) }
  }

  none
}
