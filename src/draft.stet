// Joins the outlines of a plan's pieces, and makes the plan from them or refuses it.
import parallel
import ./declarations { Declarations }
import ./directory { Directory }
import ./flaws { Flaws }
import ./mentions { Mentions, look_up }
import ./mistakes { BadPlan, Mistake }
import ./names { Names }
import ./outline { Outline, change_tags, rule_tags, service_tags, setting_line }
import ./plan { Plan }

pub type Draft {
  declared: Declarations,
  flaws: Flaws = Flaws(),
  pieces: List<PieceLists> = [],
  line_count: Size = 0,
}

// The lists that one piece's outline has put aside.
type PieceLists { lists: List<u8>, lines_before: Size }

pub fn Draft.new(text_size: Size) -> Draft { Draft { declared: Declarations.with_room(text_size) } }

pub fn Draft.add(edit self, take outline: Outline) {
  @declared.extend(take outline.declared)
  @flaws.add_piece(outline.flaws, @line_count)
  @pieces.push(PieceLists { lists: take outline.lists, lines_before: @line_count })
  @line_count += outline.line_count
}

// src/flaws.stet says which mistake a plan is refused for. This stops as soon as that's known.
pub fn Draft.finish(take self) -> Plan {
  claim if succeeds { not result.has_stand_in() }

  @flaws.refuse_before(:service_name)
  mentions = @look_up_names()
  @flaws.refuse_before(:stand_in)

  plan = assemble(take @declared, mentions)
  if plan.first_stand_in() is some(id) {
    mistake = Mistake.own_alternative(plan.services.text(id))
    @flaws.add(:stand_in, at_declaration(@pieces, service_tags, id, mistake))
  }

  if plan.services.count() == 0 { @flaws.add(:no_services, :no_services) }
  @flaws.refuse()
  plan
}

// Returns the services that each piece lists. It adds the flaws of those lists, and of whatever is
// declared twice.
fn Draft.look_up_names(edit self) -> List<Mentions> {
  ((repeated_service, mentions), repeated_change) = parallel.both_complete(
    () => {
      directory = Directory(@declared.services)
      (
        directory.first_repeat,
        parallel.map(@pieces, piece => look_up(piece.lists, @declared.services, directory)),
      )
    },
    () => Directory(@declared.changes).first_repeat,
  )

  if repeated_service is some(id) {
    @flaws.add(:service_name, declared_twice(@pieces, service_tags, @declared.services, id))
  }

  for at, found in mentions { @flaws.add_piece(found.flaws, @pieces[at].lines_before) }
  if repeated_change is some(id) {
    @flaws.add(:statement, declared_twice(@pieces, change_tags, @declared.changes, id))
  }

  if Directory(@declared.rule_names).first_repeat is some(id) {
    @flaws.add(:statement, declared_twice(@pieces, rule_tags, @declared.rule_names, id))
  }

  if @declared.repeated_setting() is some(at) {
    mistake = @declared.settings[at].mistake_if_repeated()
    @flaws.add(:statement, at_declaration(@pieces, [setting_line], at, mistake))
  }

  mentions
}

fn declared_twice(pieces: [PieceLists], tags: [u8], names: Names, id: Size) -> BadPlan {
  at_declaration(pieces, tags, id, :declared_twice(names.text(id)))
}

// Puts a mistake on the line of a declaration, given its position among those that have these tags.
fn at_declaration(pieces: [PieceLists], tags: [u8], id: Size, take mistake: Mistake) -> BadPlan {
  var passed = 0
  for piece in pieces {
    for at, list in piece.lists.split('\n').list() {
      if not (list.first() is some(tag) and tags.has(tag)) { continue }
      if passed == id { return :on_line(piece.lines_before + at + 1, mistake) }
      passed += 1
    }
  }

  panic("it was declared")
}

fn assemble(take declared: Declarations, mentions: [Mentions]) -> Plan {
  Declarations { services, changes, windows, rule_names, rules, settings } = take declared
  var plan = Plan { services, changes, windows, rule_names, rules }
  for setting in settings {
    match setting {
      :margin(margin) => plan.margin = margin
      :rounding(rounding) => plan.rounding = rounding
    }
  }

  plan.first_needs.reserve_exact(plan.services.count())
  plan.needs.reserve(
    mentions.sum(found => found.needs.count()),
    mentions.sum(found => found.needs.providers().size),
  )
  plan.stops.reserve(plan.changes.count(), mentions.sum(found => found.stops.items.size))
  for found in mentions {
    for end in found.need_ends { plan.first_needs.push(u32(plan.needs.count()) + end) }
    plan.needs.extend(found.needs)
    plan.stops.extend(found.stops)
    plan.scopes.extend(found.scopes)
  }

  plan
}
