// The first of the parser's two passes, which needs nothing but the lines that it's given.
//
// A line may name a service that's declared further down, so each list of services is put aside for
// the second pass. The rest of the text can then be dropped.
import ./cursor { Cursor, Word, check_word, text_of }
import ./declarations { Declarations, Setting }
import ./flaws { Flaws, Rank }
import ./mistakes { Mistake, hides_a_line }
import ./names { add_part }
import ./rule_lines { RuleLine, read_freeze, read_hours, read_margin, read_rounding }
import ./timestamps { parse_time, parse_usual_time, usual_time_size }
import ./window { Time, Window }

// `lists` has a line for each line of the plan. One that declares something begins with one of
// these.
pub const bare_service: u8 = 's'
pub const service_with_needs: u8 = 'n'
pub const change_with_stops: u8 = 'c'
pub const bare_rule: u8 = 'r'
pub const rule_with_scope: u8 = 'f'
pub const setting_line: u8 = 'o'

pub const service_tags = [bare_service, service_with_needs]
pub const change_tags = [change_with_stops]
pub const rule_tags = [bare_rule, rule_with_scope]

pub data Outline {
  declared: Declarations,
  flaws: Flaws = Flaws(),
  lists: List<u8> = [],
  line_count: Size = 0,
}

pub fn Outline.new(text_size: Size) -> Outline {
  Outline { declared: Declarations.with_room(text_size) }
}

// The text has to end in a line feed.
pub simd fn Outline.add_lines(edit self, text: [u8]) {
  if text.utf8() is none { return @flaws.add(:encoding, :not_utf8) }

  var cursor = Cursor { text }
  while cursor.at < text.size {
    @add_statement(edit cursor) catch mistake { @add_flaw(:statement, mistake) }
    comment = cursor.next_line()
    if not comment.is_empty() and hides_a_line(comment) { @add_flaw(:comment, :hidden_line) }
    @lists.push('\n')
    @line_count += 1
  }
}

// Adds one on the line that's being read.
fn Outline.add_flaw(edit self, rank: Rank, take mistake: Mistake) {
  @flaws.add(rank, :on_line(@line_count + 1, mistake))
}

inline fn Outline.add_statement(edit self, edit cursor: Cursor) {
  if cursor.accept("change ") {
    @add_change(edit cursor)
  } else if cursor.accept("service ") {
    @add_service(edit cursor)
  } else if cursor.has_word() {
    start = cursor.at
    cursor.finish_statement()
    @add_calendar_line(cursor.text[start..cursor.at].utf8() else panic("statements are UTF-8"))
  }
}

fn Outline.add_calendar_line(edit self, statement: Str) {
  words = statement.words().list()
  match words[0] {
    "hours" => @add_rule(read_hours(words))
    "freeze" => @add_rule(read_freeze(words))
    "margin" => @add_setting(:margin(read_margin(words)))
    "round" => @add_setting(:rounding(read_rounding(words)))
    else => fail Mistake.unknown_statement
  }
}

fn Outline.add_setting(edit self, setting: Setting) {
  @declared.settings.push(setting)
  @lists.push(setting_line)
}

fn Outline.add_rule(edit self, take line: RuleLine) {
  @declared.rule_names.push(line.name)
  @declared.rules.push(take line.rule)
  scope = line.scope else return @lists.push(bare_rule)
  @lists.push(rule_with_scope)
  @lists.extend(scope)
}

inline fn Outline.add_service(edit self, edit cursor: Cursor) {
  name = cursor.word()
  if name.start == name.end { fail Mistake.malformed_service }
  check_word(cursor.text, name) catch mistake { return @add_flaw(:service_name, mistake) }
  @declared.services.push_part(cursor.text, name.start, name.end)
  if cursor.accept(" needs ") { return @add_list(service_with_needs, edit cursor) }
  @lists.push(bare_service)
  if cursor.has_word() { fail Mistake.malformed_service }
}

inline fn Outline.add_change(edit self, edit cursor: Cursor) {
  name = cursor.word()
  if not cursor.accept(" from ") { fail Mistake.malformed_change }
  (from, start) = read_time(edit cursor)
  if not cursor.accept(" to ") { fail Mistake.malformed_change }
  (to, end) = read_time(edit cursor)
  if not cursor.accept(" stops ") { fail Mistake.malformed_change }

  check_word(cursor.text, name)
  start_time = start else fail Mistake.bad_time(text_of(cursor.text, from))
  end_time = end else fail Mistake.bad_time(text_of(cursor.text, to))
  if end_time <= start_time { fail Mistake.empty_window }
  @declared.changes.push_part(cursor.text, name.start, name.end)
  @declared.windows.push(Window { start: start_time, end: end_time })
  @add_list(change_with_stops, edit cursor)
}

inline fn read_time(edit cursor: Cursor) -> (Word, Time?) {
  cursor.skip_spaces()
  if cursor.ahead(usual_time_size) is some(text) and parse_usual_time(text) is some(time) {
    cursor.at += usual_time_size
    return (Word { start: cursor.at - usual_time_size, end: cursor.at, is_plain: true }, time)
  }

  word = cursor.word()
  (word, parse_time(cursor.text[word.start..word.end].utf8() else panic("words are UTF-8")))
}

inline fn Outline.add_list(edit self, tag: u8, edit cursor: Cursor) {
  cursor.skip_spaces()
  start = cursor.at
  cursor.finish_statement()
  @lists.push(tag)
  add_part(edit @lists, cursor.text, start, cursor.at)
}
