// Takes the changes that have to move in turn, each with what's known to be in its way.
import ./breaches { Binding, are_bindings }
import ./chains { Collision }
import ./dangers { collisions_to_avoid, cover_collisions }
import ./plan { ChangeId, Plan }
import ./risks { Risks }
import ./rows { lanes }
import ./window { Window }

pub data Mover { change: ChangeId, bindings: List<Binding>, dangers: List<Window> }

pub spec fn Mover.is_briefed(self, plan: Plan, collisions: [Collision]) -> Bool {
  cover_collisions(@dangers, plan, @change, collisions)
    and are_bindings(@bindings, plan, @change, plan.rules.size)
}

pub type Movers {
  pub readonly changes: [ChangeId],
  pub readonly collisions: [Collision],
  pub readonly done: Size = 0,

  // Matrix products give these for a whole strip of changes at once, by their lanes.
  bindings: List<List<Binding>> = [],
  dangers: List<List<Window>> = [],
}

pub fn Movers.new(changes: [ChangeId], collisions: [Collision]) -> Movers {
  claim result.changes == changes and result.collisions == collisions and result.done == 0

  Movers { changes, collisions }
}

// A strip that's been begun has what's in the way of the rest of its changes.
pub spec fn Movers.are_ready(self, plan: Plan) -> Bool {
  first = @done - @done % lanes
  @done == first or every at in @done..min(first + lanes, @changes.size) {
    @dangers.get(at - first) is some(windows)
      and cover_collisions(windows, plan, @changes[at], @collisions)
      and @bindings.get(at - first) is some(list)
      and are_bindings(list, plan, @changes[at], plan.rules.size)
  }
}

pub inline fn Movers.next(edit self, risks: Risks) -> Mover {
  require @done < @changes.size
  proved require @are_ready(risks.plan)
  claim @changes == old @changes and @collisions == old @collisions and @done == old @done + 1
  claim result.change == @changes[old @done] and result.is_briefed(risks.plan, @collisions)
  claim @are_ready(risks.plan)

  (change, lane) = (@changes[@done], @done % lanes)
  if lane == 0 {
    strip = @changes[@done..].first_items(lanes)
    @dangers = collisions_to_avoid(risks, strip, @collisions)
    @bindings = risks.bindings(strip)
  }

  @done += 1
  Mover { change, bindings: @bindings[lane].take(), dangers: @dangers[lane].take() }
}
