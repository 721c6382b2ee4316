// What a change's slot has to keep clear of, as far as that's known before the search.
import ./breaches { Binding }
import ./plan { Plan, RuleId }
import ./window { Window }

pub type Obstacles {
  windows: List<Window>,  // Freezes, and dangers with their margins, in order of their starts.
  passed: Size = 0,       // This many of those are over by the start of the last slot tried.
  hours: List<RuleId>,
}

pub fn Obstacles.new(plan: Plan, bindings: [Binding], dangers: [Window]) -> Obstacles {
  var windows = dangers.map(danger => danger.widened(plan.margin)), hours = List<RuleId>()
  for binding in bindings {
    match plan.rules[binding.rule] {
      :freeze(frozen) => windows.push(frozen)
      :hours(_) => hours.push(binding.rule)
    }
  }

  windows.sort_by(window => window.start)
  Obstacles { windows, hours }
}

// Returns one that overlaps the slot, which mustn't be earlier than the last that was tried.
pub fn Obstacles.in_way_of(edit self, plan: Plan, slot: Window) -> Window? {
  while @windows.get(@passed) is some(next) and next.start < slot.end {
    if next.end > slot.start { return next }
    @passed += 1
  }

  for rule in @hours {
    if plan.rules[rule].barrier_to(slot) is some(gap) { return gap }
  }

  none
}
