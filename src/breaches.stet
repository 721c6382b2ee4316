// Finds the rules that bind each change, and those that its planned window breaks.
import parallel
import ./closure { dependents_of }
import ./factors { Product }
import ./plan { ChangeId, Plan, RuleId, ServiceId }
import ./rows { Row, empty_row, lanes }

// `through` is the first of the rule's services that depends on something the change stops. It's
// none if the rule lists no services, and so binds every change.
pub data Binding { rule: RuleId, through: ServiceId? }

pub data Breach { change: ChangeId, binding: Binding }

pub fn has_hours(plan: Plan, bindings: [Binding]) -> Bool {
  bindings.any(binding => plan.rules[binding.rule] is :hours(_))
}

// Returns the bindings of each change, in the order of the rules. The changes have to fit in a
// strip.
pub fn find_bindings(plan: Plan, closure: Product, changes: [ChangeId]) -> List<List<Binding>> {
  var bindings = List.filled(changes.size, List<Binding>())
  if plan.rules.is_empty() { return bindings }

  strip = dependents_of(closure, plan, changes)
  for rule in 0..RuleId(plan.rules.size) {
    scope = plan.scopes.at(rule)
    if scope.is_empty() {
      for edit list in bindings { list.push(Binding { rule, through: none }) }
    }

    var bound = empty_row
    for service in scope {
      bind(edit bindings, strip[service].difference(bound), Binding { rule, through: service })
      bound = bound.union(strip[service])
    }
  }

  bindings
}

inline fn bind(edit bindings: List<List<Binding>>, row: Row, binding: Binding) {
  var left = row
  while left.pop() is some(lane) { bindings[lane].push(binding) }
}

// They're in the order of the changes, and then of the rules.
pub fn find_breaches(plan: Plan, closure: Product) -> List<Breach> {
  if plan.rules.is_empty() { return [] }
  strips = List.filled_by(plan.changes.count().ceil_div(lanes), strip => strip * lanes)
  parallel.map(strips, first => breaches_from(plan, closure, first)).flatten()
}

// Returns the breaches of one strip of changes.
fn breaches_from(plan: Plan, closure: Product, first: Size) -> List<Breach> {
  changes = List.filled_by(min(lanes, plan.changes.count() - first), lane => ChangeId(first + lane))
  var found = List<Breach>()
  for lane, bindings in find_bindings(plan, closure, changes) {
    change = changes[lane]
    for binding in bindings {
      if plan.rules[binding.rule].is_broken_by(plan.windows[change]) {
        found.push(Breach { change, binding })
      }
    }
  }

  found
}
