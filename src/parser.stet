// Reads a plan, in pieces that are parsed side by side. README.md describes the format.
import cores
import io
import ./draft { Draft }
import ./outline { Outline }
import ./plan { Plan }

// Parses a plan that's already in memory, on one core.
pub fn parse(input: [u8], chunk_size: Size = 4096) -> Plan {
  var cutter = Cutter {}, draft = Draft(0)
  for chunk in input.chunks(chunk_size) {
    if cutter.add(chunk) is some(piece) { draft.add(piece.outline()) }
  }

  if cutter.finish() is some(piece) { draft.add(piece.outline()) }
  draft.finish()
}

pub fn read_plan(take reader: io.Reader) -> Plan {
  empty = Draft(reader.size() else 0)
  (draft, _) = cores.fold_stream(
    Input { reader },
    Input.next,
    :in_order,
    empty,
    piece => piece.outline(),
    (edit draft, take found) => draft.add(found),
  )

  draft.finish()
}

type Input { reader: io.Reader, cutter: Cutter = Cutter {} }

fn Input.next(edit self) -> Piece? {
  while @reader.next() is some(chunk) {
    if @cutter.add(chunk) is some(piece) { return piece }
  }

  @cutter.finish()
}

// Some whole lines, each ending in a line feed. The first may have begun in an earlier chunk of the
// input, and the others are in `chunk[rest..]`.
type Piece {
  first_line: List<u8>,
  chunk: List<u8>,
  rest: Size,
  is_cut_short: Bool = false,  // Its last line feed wasn't in the input.
}

fn Piece.outline(self) -> Outline {
  var found = Outline(@chunk.size)
  found.add_lines(@first_line)
  found.add_lines(@chunk[@rest..])
  if @is_cut_short {
    found.flaws.add(:cut_short, :on_line(found.line_count, :unfinished_line))
  }

  found
}

type Cutter { unfinished: List<u8> = [], has_begun: Bool = false }

const byte_order_mark = "\u{feff}"

fn Cutter.add(edit self, take chunk: List<u8>) -> Piece? {
  first_end = chunk.find_or_end('\n')
  @unfinished.extend(chunk.first_items(first_end + 1))
  last_end = try chunk.find_last('\n')
  var first_line = replace(edit @unfinished, chunk.split_off(last_end + 1))
  if not replace(edit @has_begun, true) and first_line.starts_with(byte_order_mark) {
    first_line.remove_range(0, byte_order_mark.size)
  }

  Piece { first_line, chunk, rest: first_end + 1 }
}

// A last line with no line feed is still read, since any other mistake comes before that one.
fn Cutter.finish(edit self) -> Piece? {
  if @unfinished.is_empty() { return none }
  Piece { ..try @add(['\n']), is_cut_short: true }
}
