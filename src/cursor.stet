// Steps through the words of some lines, the last of which has to end in a line feed.
import masks
import ./mistakes { check_name }

pub data Cursor { text: [u8], at: Size = 0 }

// Some bytes of the text. It's plain if it's known to be a valid name.
pub data Word { start: Size, end: Size, is_plain: Bool }

// Words end only at ASCII spaces. A comment begins with a '#' where a word would.
inline fn ends_word(byte: u8) -> Bool { byte.is_space() }

inline fn is_plain(byte: u8) -> Bool {
  (byte > ' ') & (byte < 127) & (byte != ',') & (byte != '|') & (byte != '#')
}

// Returns where the next byte that passes a test is. A line feed has to pass it.
inline fn Cursor.find(self, is_wanted: fn(u8) -> Bool) -> Size {
  var at = @at
  while at + 32 <= @text.size {
    block = @text[at..at + 32]
    found = masks.bitmask_x32(k => is_wanted(block[k]))
    if found != 0 { return at + found.trailing_zeros() }
    at += 32
  }

  while not is_wanted(@text[at]) { at += 1 }
  at
}

pub inline fn Cursor.peek(self) -> u8 { @text[@at] }

inline fn Cursor.is_at_comment(self) -> Bool {
  @peek() == '#' and (@at == 0 or ends_word(@text[@at - 1]))
}

pub inline fn Cursor.skip_spaces(edit self) {
  while @peek() <= ' ' and @peek() != '\n' and @peek().is_space() { @at += 1 }
}

// Moves to the next word, and returns whether the statement has one.
pub inline fn Cursor.has_word(edit self) -> Bool {
  @skip_spaces()
  @peek() != '\n' and not @is_at_comment()
}

// Returns the next `size` bytes, without moving past them, if a word ends there.
pub inline fn Cursor.ahead(self, size: Size) -> [u8]? {
  if @at + size < @text.size and ends_word(@text[@at + size]) {
    @text[@at..@at + size]
  } else {
    none
  }
}

// Moves past the next word if it's this keyword, which is given with the spaces that it usually
// has.
pub inline fn Cursor.accept(edit self, usual: Str) -> Bool {
  if @at + usual.size < @text.size and @text[@at..@at + usual.size] == usual.bytes {
    @at += usual.size
    return true
  }

  @skip_spaces()
  keyword = usual.bytes[Int(usual[0] == ' ')..usual.size - 1]
  if not (@ahead(keyword.size) is some(word) and word == keyword) { return false }
  @at += keyword.size
  true
}

// Reads the bytes that can be in a plain name, if there are any.
pub inline fn Cursor.plain_run(edit self) -> Word {
  @skip_spaces()
  start = @at
  @at = @find(byte => not is_plain(byte))
  Word { start, end: @at, is_plain: @at > start }
}

// Reads the next word, which is empty if the statement has no more.
pub inline fn Cursor.word(edit self) -> Word {
  run = @plain_run()
  if ends_word(@peek()) or @is_at_comment() { return run }
  while not ends_word(@peek()) { @at += 1 }
  Word { start: run.start, end: @at, is_plain: false }
}

// Moves to the line's comment, or else to its line feed.
pub inline fn Cursor.finish_statement(edit self) {
  loop {
    @at = @find(byte => (byte == '\n') | (byte == '#'))
    if @peek() == '\n' or @is_at_comment() { return }
    @at += 1
  }
}

// Moves to the next line, and returns the comment of this one, which may be empty.
pub inline fn Cursor.next_line(edit self) -> [u8] {
  if @peek() != '\n' { @finish_statement() }
  start = @at
  if @peek() != '\n' { @at = @find(byte => byte == '\n') }
  @at += 1
  @text[start..@at - 1]
}

pub fn text_of(text: [u8], word: Word) -> Text { text[word.start..word.end].utf8_lossy() }

pub inline fn check_word(text: [u8], word: Word) {
  if not word.is_plain { check_name(text_of(text, word)) }
}
