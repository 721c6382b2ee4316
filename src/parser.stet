// Reads a plan, in pieces that are parsed side by side. README.md describes the format.
import cores
import io
import parallel
import ./declarations { Declarations }
import ./directory { Directory }
import ./mentions { Mentions, look_up }
import ./mistakes { BadPlan, Mistake }
import ./outline {
  Flaw, Outline, bare_rule, bare_service, change_with_stops, rule_with_scope, service_with_needs,
  setting_line,
}
import ./plan { ChangeId, Plan, RuleId, ServiceId }

// Parses a plan that's already in memory, on one core.
pub fn parse(input: [u8], chunk_size: Size = 4096) -> Plan {
  var cutter = Cutter {}, draft = Draft {}
  for chunk in input.chunks(chunk_size) {
    if cutter.add(chunk) is some(piece) { draft.add(piece.outline()) }
  }

  if cutter.finish() is some(piece) { draft.add(piece.outline()) }
  draft.finish(cutter.ended_mid_line)
}

pub fn read_plan(take reader: io.Reader) -> Plan {
  empty = Draft { declared: Declarations.with_room(reader.size() else 0) }
  (draft, input) = cores.fold_stream(
    Input { reader },
    Input.next,
    :in_order,
    empty,
    piece => piece.outline(),
    (edit draft, take found) => draft.add(found),
  )

  draft.finish(input.cutter.ended_mid_line)
}

type Input { reader: io.Reader, cutter: Cutter = Cutter {} }

fn Input.next(edit self) -> Piece? {
  while @reader.next() is some(chunk) {
    if @cutter.add(chunk) is some(piece) { return piece }
  }

  @cutter.finish()
}

// Some whole lines, each ending in a line feed. The first may have begun in an earlier chunk of the
// input, and the others are in `chunk[rest..]`.
type Piece { first_line: List<u8>, chunk: List<u8>, rest: Size }

fn Piece.outline(self) -> Outline {
  var found = Outline { declared: Declarations.with_room(@chunk.size) }
  found.add_lines(@first_line)
  found.add_lines(@chunk[@rest..])
  found
}

type Cutter { unfinished: List<u8> = [], has_begun: Bool = false, ended_mid_line: Bool = false }

const byte_order_mark = "\u{feff}"

fn Cutter.add(edit self, take chunk: List<u8>) -> Piece? {
  first_end = chunk.find_or_end('\n')
  @unfinished.extend(chunk.first_items(first_end + 1))
  last_end = try chunk.find_last('\n')
  var first_line = replace(edit @unfinished, chunk.split_off(last_end + 1))
  if not replace(edit @has_begun, true) and first_line.starts_with(byte_order_mark) {
    first_line.remove_range(0, byte_order_mark.size)
  }

  Piece { first_line, chunk, rest: first_end + 1 }
}

// A last line with no line feed is still read, since any other mistake comes before that one.
fn Cutter.finish(edit self) -> Piece? {
  if @unfinished.is_empty() { return none }
  @ended_mid_line = true
  @add(['\n'])
}

// A plan that has its names and windows, but not yet its needs, stops and scopes.
type Draft {
  declared: Declarations = Declarations {},
  lists: List<List<u8>> = [],  // For each piece.
  is_utf8: Bool = true,
  comment_flaw: Flaw? = none,
  name_flaw: Flaw? = none,
  other_flaw: Flaw? = none,
}

fn Draft.add(edit self, take found: Outline) {
  @declared.extend(take found.declared)
  if not found.is_utf8 { @is_utf8 = false }
  if @comment_flaw is none { @comment_flaw = @locate(@lists.size, found.comment_flaw) }
  if @name_flaw is none { @name_flaw = @locate(@lists.size, found.name_flaw) }
  if @other_flaw is none { @other_flaw = @locate(@lists.size, found.other_flaw) }
  @lists.push(take found.lists)
}

// The comments are checked first, since one could hide a declaration, and then the services' names.
// After that, the earliest mistake is reported. A service that stands in for itself comes later, as
// the needs mean nothing until those are mended. A missing line feed comes last.
fn Draft.finish(take self, ended_mid_line: Bool) -> Plan {
  claim if succeeds { not result.has_stand_in() }

  if not @is_utf8 { fail BadPlan.not_utf8 }
  refuse_first([@comment_flaw])
  ((repeated_service, pieces), repeated_change) = parallel.both_complete(
    () => {
      directory = Directory(@declared.services)
      (
        directory.first_repeat,
        parallel.map(@lists, lists => look_up(lists, @declared.services, directory)),
      )
    },
    () => Directory(@declared.changes).first_repeat,
  )

  refuse_first([
    @name_flaw,
    repeated_service.map(id => @service_flaw(id, :declared_twice(@declared.services.text(id)))),
  ])

  repeated_rule = Directory(@declared.rule_names).first_repeat
  refuse_first([
    @other_flaw,
    @first_flaw(pieces),
    repeated_change.map(id => @change_flaw(id, :declared_twice(@declared.changes.text(id)))),
    repeated_rule.map(id => @rule_flaw(id, :declared_twice(@declared.rule_names.text(id)))),
    @declared.repeated_setting().map(at => @setting_flaw(at)),
  ])

  plan = assemble(replace(edit @declared, Declarations {}), pieces)
  refuse_first([
    plan.first_stand_in().map(id => @service_flaw(id, :own_alternative(plan.services.text(id)))),
  ])

  // An export that failed and left nothing mustn't look like a safe plan.
  if plan.services.count() == 0 { fail BadPlan.no_services }

  // Nor must one that was cut short, whose last line may still read as a whole one.
  if ended_mid_line {
    fail BadPlan.on_line(@lines_in(@lists.size), :unfinished_line)
  }

  plan
}

// Returns the first flaw among them.
fn Draft.first_flaw(self, pieces: [Mentions]) -> Flaw? {
  piece = try pieces.find_where(found => found.flaw is not none)
  @locate(piece, pieces[piece].flaw)
}

fn assemble(take declared: Declarations, pieces: [Mentions]) -> Plan {
  Declarations { services, changes, windows, rule_names, rules, settings } = take declared
  var plan = Plan { services, changes, windows, rule_names, rules }
  for setting in settings {
    match setting {
      :margin(margin) => plan.margin = margin
      :rounding(rounding) => plan.rounding = rounding
    }
  }

  plan.first_needs.reserve_exact(plan.services.count())
  plan.needs.reserve(
    pieces.sum(found => found.needs.count()),
    pieces.sum(found => found.needs.providers().size),
  )
  plan.stops.reserve(plan.changes.count(), pieces.sum(found => found.stops.items.size))
  for found in pieces {
    for end in found.need_ends { plan.first_needs.push(u32(plan.needs.count()) + end) }
    plan.needs.extend(found.needs)
    plan.stops.extend(found.stops)
    plan.scopes.extend(found.scopes)
  }

  plan
}

fn refuse_first(flaws: [Flaw?]) {
  if flaws.filter_map(flaw => flaw).min_by(flaw => flaw.line) is some(first) {
    fail BadPlan.on_line(first.line, first.mistake)
  }
}

// Counts a flaw's line from the top of the plan, and not of its piece.
fn Draft.locate(self, piece: Size, flaw: Flaw?) -> Flaw? {
  found = try flaw
  Flaw { ..found, line: found.line + @lines_in(piece) }
}

// Counts the lines in this many pieces, from the first.
fn Draft.lines_in(self, piece_count: Size) -> Int {
  @lists[..piece_count].sum(lists => lists.count(byte => byte == '\n'))
}

fn Draft.service_flaw(self, id: ServiceId, take mistake: Mistake) -> Flaw {
  Flaw { line: @line_of([bare_service, service_with_needs], id), mistake }
}

fn Draft.change_flaw(self, id: ChangeId, take mistake: Mistake) -> Flaw {
  Flaw { line: @line_of([change_with_stops], id), mistake }
}

fn Draft.rule_flaw(self, id: RuleId, take mistake: Mistake) -> Flaw {
  Flaw { line: @line_of([bare_rule, rule_with_scope], id), mistake }
}

fn Draft.setting_flaw(self, at: Size) -> Flaw {
  Flaw { line: @line_of([setting_line], at), mistake: @declared.settings[at].mistake_if_repeated() }
}

// Finds the line of a declaration, given its position among those that have these tags.
fn Draft.line_of(self, tags: [u8], id: Size) -> Int {
  lists = @lists.flatten()
  var left = Int(id)
  line = lists.split('\n').list().find_where(list => {
    if list.first() is some(tag) and tags.has(tag) { left -= 1 }
    left < 0
  })

  1 + (line else panic("it was declared"))
}
