// The second of the parser's two passes, which looks up the services that an outline lists.
import ./cursor { Cursor, Word, check_word, text_of }
import ./directory { Directory }
import ./lists { Lists }
import ./mistakes { Mistake, check_name }
import ./names { Names }
import ./outline { Flaw, bare_service, change_with_stops, service_with_needs }
import ./plan { NeedId, ServiceId }

pub data Mentions {
  need_ends: List<NeedId> = [],  // For each service, how many needs have been read by its end.
  needs: Lists<ServiceId> = Lists(),
  stops: Lists<ServiceId> = Lists(),
  flaw: Flaw? = none,  // Reading stops at the first.
}

pub simd fn look_up(lists: [u8], services: Names, directory: Directory) -> Mentions {
  var found = Mentions {}, cursor = Cursor { text: lists }, line = 1
  while cursor.at < lists.size {
    tag = cursor.peek()
    if tag != '\n' { cursor.at += 1 }
    {
      if tag == change_with_stops {
        read_list(edit cursor, ',', services, directory, edit found.stops)
      } else if tag == service_with_needs {
        loop {
          read_list(edit cursor, '|', services, directory, edit found.needs)
          if cursor.peek() == '\n' { break }
          cursor.at += 1
        }
      }
    } catch mistake {
      found.flaw = Flaw { line, mistake }
      return found
    }

    if tag == service_with_needs or tag == bare_service {
      found.need_ends.push(NeedId(found.needs.count()))
    }

    cursor.at += 1
    line += 1
  }

  found
}

const few = 16  // A longer list is checked for repeats by a Set.

// A repeat is refused because it's likely a slip, such as `db-a | db-a` for a redundant pair.
inline fn read_list(
  edit cursor: Cursor,
  separator: u8,
  services: Names,
  directory: Directory,
  edit lists: Lists<ServiceId>,
) {
  first = lists.items.size
  var many: Set<ServiceId>? = none
  loop {
    var name = cursor.plain_run()
    cursor.skip_spaces()
    if not (name.is_plain and ends_name(cursor.peek(), separator)) {
      (name, cursor.at) = read_odd_name(cursor.text, name.start, separator)
    }

    id = directory.find(services, cursor.text, name.start, name.end)
      else fail Mistake.unknown_service(text_of(cursor.text, name))
    earlier = lists.items[first..]
    if earlier.size == few { many = Set.of(earlier) }
    is_repeat = if edit many is some(seen) { not seen.add(id) } else { earlier.has(id) }
    if is_repeat { fail Mistake.listed_twice(text_of(cursor.text, name)) }

    lists.add(id)
    if cursor.peek() != separator { return lists.close() }
    cursor.at += 1
  }
}

inline fn ends_name(byte: u8, separator: u8) -> Bool {
  (byte == '\n') | (byte == ',') | (byte == separator)
}

// Reads and checks what stands for a name but isn't a plain one. Also returns where it ends.
fn read_odd_name(text: [u8], start: Size, separator: u8) -> (Word, Size) {
  var end = start
  while not ends_name(text[end], separator) { end += 1 }
  name = text[start..end].utf8_lossy().words().list().join(" ")
  check_name(name)
  (Word { start, end: start + name.size, is_plain: false }, end)
}
